// Finds a winning move for the player, or else a point to go back to.
import ./known_wins { KnownWins }
import ./playthrough { Playthrough }
import ./rules { Game, Move, SeatCount, Turn, after_move, is_legal }
import ./search { Solver, Verdict, was_misled }
import ./win { Win }
import ./proofs/winnability { can_be_won_with }

pub type Hint =
  | play(Move)
  // Each of these holds how many moves to undo to reach a game that can be won.
  | lost(Int)
  | lost_within(Int)  // The budget ran out on an earlier game, so fewer may do.
  | unsure(Int)       // It ran out on this one.

// The solver keeps its dead ends from one hint to the next, so asking again searches further.
pub type Adviser {
  solver: Solver,
  pub readonly budget: Int,
  pub readonly wins: KnownWins,
  // The latest games in which no smaller boat found a win. Trying those boats again would find
  // none either, and would empty the table.
  tried_smaller: List<Game> = [],
} where budget >= 0
  claim @tried_smaller.size <= max_tried_smaller

// This keeps memory from growing, and is enough for every game in the longest line of play.
const max_tried_smaller = 2 * rules.column_count * rules.column_height

pub fn Adviser.new(dealt: Win, take solver: Solver, budget: Int) -> Adviser {
  require budget >= 0

  Adviser { solver, budget, wins: KnownWins.new(dealt) }
}

// Earlier games are judged with the boat that the player has now.
pub fn Adviser.hint(edit self, playthrough: Playthrough) -> Hint {
  spec game = playthrough.game
  spec turns = playthrough.turns

  require not playthrough.game.is_won()
  proved require playthrough.deal() == @wins.solution.game
  claim @wins.solution == old @wins.solution
  claim if result is :play(move) {
    is_legal(game, move) and winnability.can_be_won(after_move(game, move))
  }

  // Undoing that many moves is possible with this boat, and enough.
  claim if result is :lost(back) | :lost_within(back) | :unsure(back) {
    1 <= back <= turns.size and can_be_won_with(turns[turns.size - back].game, game.boat.size)
  }

  // Undoing fewer wouldn't be.
  claim if result is :lost(_) | :lost_within(_) { was_misled() or not winnability.can_be_won(game) }
  claim if result is :lost(back) {
    was_misled() or are_lost(turns[turns.size - back + 1..], game.boat.size)
  }

  verdict = @judge_with_smaller_boats(playthrough.game)
  if verdict is :won(win) {
    proof winnability.a_win_shows_it(after_move(game, win.moves[0]), win.moves[1..])
    @wins.keep_advised(playthrough, playthrough.turns.size, win)
    return :play(win.moves[0])
  }

  way = @way_back(playthrough)
  @wins.keep_advised(playthrough, playthrough.turns.size - way.moves, way.win)
  if verdict is :cut_short { return :unsure(way.moves) }
  if way.is_shortest { :lost(way.moves) } else { :lost_within(way.moves) }
}

// A smaller boat has far fewer positions to search. Its win is a win with this boat too, but its
// dead end shows nothing.
fn Adviser.judge_with_smaller_boats(edit self, game: Game) -> Verdict {
  claim if result is :won(win) { win.game == game }
  claim if result is :dead_end { was_misled() or not winnability.can_be_won(game) }

  verdict = @judge(game)
  has_spare_seat = game.fewest_seats() < game.boat.size
  if verdict is not :cut_short or not has_spare_seat or @tried_smaller.has(game) { return verdict }
  for seats in game.fewest_seats()..game.boat.size {
    if @judge(game.with_seats(seats)) is :won(win) { return :won(win.with_seats(game.boat.size)) }
  }

  if @tried_smaller.size == max_tried_smaller { _ = @tried_smaller.remove(0) }
  @tried_smaller.push(game)

  // Those searches emptied the table. This one fills it again, for the way back and the next hint.
  @judge(game)
}

// It's known to be the shortest only if dead ends rule out every later game in the history.
data WayBack { moves: Int, win: Win, is_shortest: Bool }

spec fn are_lost(turns: [Turn], seats: SeatCount) -> Bool {
  every turn in turns { not can_be_won_with(turn.game, seats) }
}

fn Adviser.way_back(edit self, playthrough: Playthrough) -> WayBack {
  claim 1 <= result.moves <= playthrough.turns.size
  claim can_be_won_with(
    playthrough.turns[playthrough.turns.size - result.moves].game,
    playthrough.game.boat.size,
  )
  claim if result.is_shortest {
    was_misled()
      or are_lost(
        playthrough.turns[playthrough.turns.size - result.moves + 1..],
        playthrough.game.boat.size,
      )
  }

  turns = playthrough.turns
  seats = playthrough.game.boat.size

  // Before the last known win, a search that was cut short would send the player back for nothing.
  var winnable = turns.find_last_where(turn => {
    turn.game.fewest_seats() <= seats and @wins.resumed_at(turn.game.with_seats(seats)) is not none
  }) else panic("the history starts with the deal")

  // Games that need a larger boat are gaps in the history. The moves across one may have saved a
  // lost game, so each stretch that follows a gap is judged by its first game, latest first.
  var beyond = turns.size, is_rest_lost = true
  for gap in reverse winnable + 1..turns.size {
    invariant winnable < gap <= beyond <= turns.size
      and can_be_won_with(turns[winnable].game, seats)
    invariant every at in gap..beyond { rules.fits(turns[at].game, seats) }
    invariant if is_rest_lost { was_misled() or are_lost(turns[beyond..], seats) }

    if playthrough.can_go_back_to(gap) { continue }
    if gap + 1 < beyond {
      verdict = @judge(playthrough.game_at(gap + 1))
      if verdict is :won(_) {
        winnable = gap + 1
        break
      }

      if verdict is :cut_short { is_rest_lost = false }
      proof if is_rest_lost and not was_misled() {
        winnability.lost_stays_lost(turns[gap + 1..beyond], seats)
      }
    }

    beyond = gap
  }

  // Within a stretch, a game that's lost stays lost, so a few searches can bisect it.
  var is_shortest = true
  spec end = beyond
  while beyond - winnable > 1 {
    invariant 0 <= winnable < beyond <= end and can_be_won_with(turns[winnable].game, seats)
    invariant every at in winnable..end { rules.fits(turns[at].game, seats) }
    invariant if is_shortest and beyond < end {
      was_misled() or not can_be_won_with(turns[beyond].game, seats)
    }

    middle = (winnable + beyond) / 2
    verdict = @judge(playthrough.game_at(middle))
    if verdict is :won(_) {
      winnable = middle
    } else {
      beyond = middle
      is_shortest = verdict is :dead_end
    }
  }

  proof if is_shortest and not was_misled() {
    winnability.lost_stays_lost(turns[beyond..end], seats)
  }

  win = @wins.resumed_at(playthrough.game_at(winnable)) else panic("its win is still known")
  WayBack { moves: turns.size - winnable, win, is_shortest: is_shortest and is_rest_lost }
}

// A win that's already known comes first, so a player who follows the hints is never let down by
// the budget or by a collision.
fn Adviser.judge(edit self, game: Game) -> Verdict {
  claim if result is :won(win) { win.game == game and winnability.can_be_won(game) }
  claim if result is :dead_end { was_misled() or not winnability.can_be_won(game) }

  if @wins.resumed_at(game) is some(win) { return :won(win) }
  verdict = @solver.solve(game, @budget)
  proof if verdict is :won(win) { winnability.a_win_shows_it(game, win.moves) }
  if verdict is :won(win) { @wins.keep_found(win) }
  verdict
}
