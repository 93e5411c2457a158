// Shuffles until it finds a deal that it can win.
import ./rules { Game }
import ./search { Solver }
import ./win { Win }

// A win takes at least 50 positions to find, and with not many more the dealer might never stop.
pub type Budget = Int where it >= 1000

pub const default_budget = 8_000_000

pub type Deal { pub readonly seed: u64, pub readonly win: Win, pub readonly examined: Size }
  claim @win.game == Game.shuffled(@seed)

pub data PassedOver { seed: u64, reason: Reason, examined: Size }

pub type Reason = dead_end | cut_short

// Returns the first shuffle, from this seed on, in which the search finds a win.
pub fn deal(edit solver: Solver, first_seed: u64, budget: Budget, tell: fn(PassedOver)) -> Deal {
  // No shuffle's search sees a dead end from an earlier one, and each has the whole budget.
  claim before Solver.solve(searcher, _, allowed) {
    searcher.remembers_nothing() and allowed == budget
  }

  var seed = first_seed
  loop {
    // Entries from other shuffles would change how far the budget goes, and so what's offered.
    solver.forget()
    reason: Reason = match solver.solve(Game.shuffled(seed), budget) {
      :won(win) => return Deal { seed, win, examined: solver.examined }
      :dead_end => :dead_end
      :cut_short => :cut_short
    }

    tell(PassedOver { seed, reason, examined: solver.examined })
    seed = seed +% 1  // The last seed is followed by 0.
  }
}
