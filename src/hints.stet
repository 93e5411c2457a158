// Finds a winning move for the player, or else a point to go back to.
import ./rules { Game, Move, SeatCount, after_move, is_legal, is_line_of_play }
import ./search { Solver, Verdict, was_misled }
import ./win { Win }
import ./proofs/winnability { can_be_won_with }

pub type Hint =
  | play(Move)
  // Each of these holds how many moves to undo to reach a game that can be won.
  | lost(Int)
  | lost_within(Int)  // The budget ran out on an earlier game, so fewer may do.
  | unsure(Int)       // It ran out on this one.

// The solver keeps its dead ends from one hint to the next, so asking again searches further.
pub type Adviser {
  solver: Solver,
  pub readonly budget: Int,
  dealt: Win,
  // The latest win that a search found.
  found: Win,
  // The latest win that a hint had, from the deal on: the player's moves, and then the hint's.
  advised: Win,
  // The latest games in which no smaller boat found a win. Trying those boats again would find
  // none either, and would empty the table.
  tried_smaller: List<Game> = [],
} where budget >= 0
  claim @tried_smaller.size <= max_tried_smaller

// This keeps memory from growing, and is enough for every game in the longest line of play.
const max_tried_smaller = 2 * rules.column_count * rules.column_height

pub fn Adviser.new(dealt: Win, take solver: Solver, budget: Int) -> Adviser {
  require budget >= 0

  Adviser { solver, budget, dealt, found: dealt, advised: dealt }
}

// `history` has the game before each move that led here, starting with the deal. Each has the boat
// that it had then, but is judged with one of this game's size.
pub fn Adviser.hint(edit self, history: [Game], game: Game) -> Hint {
  require not game.is_won()
  proved require is_line_of_play(history)
  claim if result is :play(move) {
    is_legal(game, move) and winnability.can_be_won(after_move(game, move))
  }

  // Undoing that many moves is possible with this boat, and enough.
  claim if result is :lost(back) | :lost_within(back) | :unsure(back) {
    1 <= back <= history.size and can_be_won_with(history[history.size - back], game.boat.size)
  }

  // Undoing fewer wouldn't be.
  claim if result is :lost(_) | :lost_within(_) { was_misled() or not winnability.can_be_won(game) }
  claim if result is :lost(back) {
    was_misled() or are_lost(history[history.size - back + 1..], game.boat.size)
  }

  match @judge_with_smaller_boats(game) {
    :won(win) => {
      proof winnability.a_win_shows_it(after_move(game, win.moves[0]), win.moves[1..])
      @advised = win.reached_through(history)
      :play(win.moves[0])
    }
    :dead_end => {
      way = @way_back(history, game.boat.size)
      if way.is_shortest { :lost(way.moves) } else { :lost_within(way.moves) }
    }
    :cut_short => :unsure(@way_back(history, game.boat.size).moves)
  }
}

// A smaller boat has far fewer positions to search. Its win is a win with this boat too, but its
// dead end shows nothing.
fn Adviser.judge_with_smaller_boats(edit self, game: Game) -> Verdict {
  claim if result is :won(win) { win.game == game }
  claim if result is :dead_end { was_misled() or not winnability.can_be_won(game) }

  verdict = @judge(game)
  has_spare_seat = game.fewest_seats() < game.boat.size
  if verdict is not :cut_short or not has_spare_seat or @tried_smaller.has(game) { return verdict }
  for seats in game.fewest_seats()..game.boat.size {
    if @judge(game.with_seats(seats)) is :won(win) { return :won(win.with_seats(game.boat.size)) }
  }

  if @tried_smaller.size == max_tried_smaller { _ = @tried_smaller.remove(0) }
  @tried_smaller.push(game)

  // Those searches emptied the table. This one fills it again, for the way back and the next hint.
  @judge(game)
}

// It's known to be the shortest only if dead ends rule out every later game in the history.
data WayBack { moves: Int, is_shortest: Bool }

spec fn are_lost(games: [Game], seats: SeatCount) -> Bool {
  every game in games { not can_be_won_with(game, seats) }
}

fn Adviser.way_back(edit self, history: [Game], seats: SeatCount) -> WayBack {
  proved require is_line_of_play(history)
  claim 1 <= result.moves <= history.size
  claim can_be_won_with(history[history.size - result.moves], seats)
  claim if result.is_shortest {
    was_misled() or are_lost(history[history.size - result.moves + 1..], seats)
  }

  // Before the last known win, a search that was cut short would send the player back for nothing.
  var winnable = history.find_last_where(game => {
    game.fewest_seats() <= seats and @known_win(game.with_seats(seats)) is not none
  }) else panic("the history starts with the deal")

  // Games that need a larger boat are gaps in the history. The moves across one may have saved a
  // lost game, so each stretch that follows a gap is judged by its first game, latest first.
  var beyond = history.size, is_rest_lost = true
  for gap in reverse winnable + 1..history.size {
    invariant winnable < gap <= beyond <= history.size and can_be_won_with(history[winnable], seats)
    invariant every at in gap..beyond { rules.fits(history[at], seats) }
    invariant if is_rest_lost { was_misled() or are_lost(history[beyond..], seats) }

    if history[gap].fewest_seats() <= seats { continue }
    if gap + 1 < beyond {
      verdict = @judge(history[gap + 1].with_seats(seats))
      if verdict is :won(_) {
        winnable = gap + 1
        break
      }

      if verdict is :cut_short { is_rest_lost = false }
      proof if is_rest_lost and not was_misled() {
        winnability.lost_stays_lost(history[gap + 1..beyond], seats)
      }
    }

    beyond = gap
  }

  // Within a stretch, a game that's lost stays lost, so a few searches can bisect it.
  var is_shortest = true
  spec end = beyond
  while beyond - winnable > 1 {
    invariant 0 <= winnable < beyond <= end and can_be_won_with(history[winnable], seats)
    invariant every at in winnable..end { rules.fits(history[at], seats) }
    invariant if is_shortest and beyond < end {
      was_misled() or not can_be_won_with(history[beyond], seats)
    }

    middle = (winnable + beyond) / 2
    verdict = @judge(history[middle].with_seats(seats))
    if verdict is :won(_) {
      winnable = middle
    } else {
      beyond = middle
      is_shortest = verdict is :dead_end
    }
  }

  proof if is_shortest and not was_misled() {
    winnability.lost_stays_lost(history[beyond..end], seats)
  }

  // The solution is always kept, so going back along it is no reason to give up another win.
  win = @known_win(history[winnable].with_seats(seats)) else panic("its win is still known")
  whole = win.reached_through(history[..winnable])
  if whole.moves != @dealt.moves { @advised = whole }
  WayBack { moves: history.size - winnable, is_shortest: is_shortest and is_rest_lost }
}

// A win that's already known comes first, so a player who follows the hints is never let down by
// the budget or by a collision.
fn Adviser.judge(edit self, game: Game) -> Verdict {
  claim if result is :won(win) { win.game == game and winnability.can_be_won(game) }
  claim if result is :dead_end { was_misled() or not winnability.can_be_won(game) }

  if @known_win(game) is some(win) { return :won(win) }
  verdict = @solver.solve(game, @budget)
  proof if verdict is :won(win) { winnability.a_win_shows_it(game, win.moves) }
  if verdict is :won(win) { @found = win }
  verdict
}

fn Adviser.known_win(self, game: Game) -> Win? {
  claim if result is some(win) { win.game == game and winnability.can_be_won(game) }

  known = @advised.resumed_at(game) else @found.resumed_at(game) else @dealt.resumed_at(game)
  proof if known is some(win) { winnability.a_win_shows_it(game, win.moves) }
  known
}
