// Finds a winning move for the player, or else a point to go back to.
import ./rules { Game, Move, after_move, is_legal }
import ./search { Solver, Verdict, was_misled }
import ./win { Win }
import ./winning

pub type Hint =
  | play(Move)
  // Each of these holds how many moves to undo to reach a game that can be won.
  | lost(Int)
  | unsure(Int)

// The solver keeps its dead ends from one hint to the next, so asking again searches further.
pub type Adviser { solver: Solver, pub readonly budget: Int, dealt: Win, latest: Win }
  where budget >= 0

pub fn Adviser.new(dealt: Win, take solver: Solver, budget: Int) -> Adviser {
  require budget >= 0

  Adviser { solver, budget, dealt, latest: dealt }
}

// `history` has the game before each move that led here, starting with the deal.
pub fn Adviser.hint(edit self, history: [Game], game: Game) -> Hint {
  require not game.is_won()
  claim if result is :play(move) {
    is_legal(game, move) and winning.can_be_won(after_move(game, move))
  }

  // Undoing one move fewer wouldn't be enough.
  claim if result is :lost(back) {
    was_misled() or not winning.can_be_won(history.get(history.size - back + 1) else game)
  }

  match @judge(game) {
    :won(win) => {
      proof winning.a_win_shows_it(after_move(game, win.moves[0]), win.moves[1..])
      :play(win.moves[0])
    }
    :dead_end => :lost(@moves_to_undo(history))
    :cut_short => :unsure(@moves_to_undo(history))
  }
}

// A game that's lost stays lost, so a few searches can bisect the history.
fn Adviser.moves_to_undo(edit self, history: [Game]) -> Int {
  var winnable = 0, beyond = history.size
  while beyond - winnable > 1 {
    middle = (winnable + beyond) / 2
    if @judge(history[middle]) is :won(_) { winnable = middle } else { beyond = middle }
  }

  history.size - winnable
}

// A win that's already known comes first, so a player who follows the hints is never let down by
// the budget or by a collision.
fn Adviser.judge(edit self, game: Game) -> Verdict {
  claim if result is :won(win) { win.game == game }
  claim if result is :dead_end { was_misled() or not winning.can_be_won(game) }

  if (@latest.resumed_at(game) else @dealt.resumed_at(game)) is some(win) { return :won(win) }
  verdict = @solver.solve(game, @budget)
  if verdict is :won(win) { @latest = win }
  verdict
}
