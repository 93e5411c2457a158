// Finds a winning move for the player, or else a point to go back to.
import ./rules { Game, Move, SeatCount, after_move, is_legal }
import ./search { Solver, Verdict, was_misled }
import ./win { Win }
import ./winning

pub type Hint =
  | play(Move)
  // Each of these holds how many moves to undo to reach a game that can be won.
  | lost(Int)
  | lost_within(Int)  // The budget ran out on an earlier game, so fewer may do.
  | unsure(Int)       // It ran out on this one.

// The solver keeps its dead ends from one hint to the next, so asking again searches further.
pub type Adviser { solver: Solver, pub readonly budget: Int, dealt: Win, latest: Win }
  where budget >= 0

pub fn Adviser.new(dealt: Win, take solver: Solver, budget: Int) -> Adviser {
  require budget >= 0

  Adviser { solver, budget, dealt, latest: dealt }
}

// `history` has the game before each move that led here, starting with the deal. Each has the boat
// that it had then, but is judged with one of this game's size.
pub fn Adviser.hint(edit self, history: [Game], game: Game) -> Hint {
  require not game.is_won()
  claim if result is :play(move) {
    is_legal(game, move) and winning.can_be_won(after_move(game, move))
  }

  // Undoing one move fewer wouldn't be enough.
  claim if result is :lost(back) {
    was_misled() or not winning.can_be_won(history.get(history.size - back + 1) else game)
  }

  match @judge(game) {
    :won(win) => {
      proof winning.a_win_shows_it(after_move(game, win.moves[0]), win.moves[1..])
      :play(win.moves[0])
    }
    :dead_end => {
      way = @way_back(history, game.boat.size)
      if way.is_shortest { :lost(way.moves) } else { :lost_within(way.moves) }
    }
    :cut_short => :unsure(@way_back(history, game.boat.size).moves)
  }
}

// It's known to be the shortest only if dead ends rule out every later game in the history.
data WayBack { moves: Int, is_shortest: Bool }

fn Adviser.way_back(edit self, history: [Game], seats: SeatCount) -> WayBack {
  // Before the last known win, a search that was cut short would send the player back for nothing.
  var winnable = history.find_last_where(game => {
    game.fewest_seats() <= seats and @known_win(game.with_seats(seats)) is not none
  }) else panic("the history starts with the deal")

  // Games that need a larger boat are gaps in the history. The moves across one may have saved a
  // lost game, so each stretch that follows a gap is judged by its first game, latest first.
  var beyond = history.size, is_rest_lost = true
  for gap in reverse winnable + 1..history.size {
    if history[gap].fewest_seats() <= seats { continue }
    if gap + 1 < beyond {
      verdict = @judge(history[gap + 1].with_seats(seats))
      if verdict is :won(_) {
        winnable = gap + 1
        break
      }

      if verdict is :cut_short { is_rest_lost = false }
    }

    beyond = gap
  }

  // Within a stretch, a game that's lost stays lost, so a few searches can bisect it.
  var is_shortest = true
  while beyond - winnable > 1 {
    invariant if is_shortest and history.get(beyond) is some(next) {
      was_misled() or not winning.can_be_won(next)
    }

    middle = (winnable + beyond) / 2
    verdict = @judge(history[middle].with_seats(seats))
    if verdict is :won(_) {
      winnable = middle
    } else {
      beyond = middle
      is_shortest = verdict is :dead_end
    }
  }

  WayBack { moves: history.size - winnable, is_shortest: is_shortest and is_rest_lost }
}

// A win that's already known comes first, so a player who follows the hints is never let down by
// the budget or by a collision.
fn Adviser.judge(edit self, game: Game) -> Verdict {
  claim if result is :won(win) { win.game == game }
  claim if result is :dead_end { was_misled() or not winning.can_be_won(game) }

  if @known_win(game) is some(win) { return :won(win) }
  verdict = @solver.solve(game, @budget)
  if verdict is :won(win) { @latest = win }
  verdict
}

fn Adviser.known_win(self, game: Game) -> Win? {
  @latest.resumed_at(game) else @dealt.resumed_at(game)
}
