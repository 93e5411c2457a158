// Finds a winning move for the player, or else a point to go back to.
import ./known_wins { KnownWins, WinnablePoint }
import ./playthrough { Playthrough }
import ./rules { Game, Move, SeatCount, Turn, after_move, is_legal }
import ./search { Solver, Verdict, was_misled }
import ./win { Win }
import ./proofs/winnability { can_be_won_with }

pub type Hint =
  | play(Move)
  // Each of these holds how many moves to undo to reach a game that can be won.
  | lost(Int)
  | lost_within(Int)  // The budget ran out on an earlier game, so fewer may do.
  | unsure(Int)       // It ran out on this one.

// The solver keeps its dead ends from one hint to the next, so asking again searches further.
pub type Adviser {
  solver: Solver,
  pub readonly budget: Int,
  pub readonly wins: KnownWins,
  // The latest games in which no smaller boat found a win. Trying those boats again would find
  // none either, and would empty the table.
  tried_smaller: RecentGames = RecentGames {},
} where budget >= 0

type RecentGames { games: List<Game> = [] }
  claim @games.size <= max_recent_games

// This keeps memory from growing, and is enough for every game in the longest line of play.
const max_recent_games = 2 * rules.column_count * rules.column_height

fn RecentGames.has(self, game: Game) -> Bool { @games.has(game) }

fn RecentGames.add(edit self, game: Game) {
  if @games.size == max_recent_games { _ = @games.remove(0) }
  @games.push(game)
}

pub fn Adviser.new(dealt: Win, take solver: Solver, budget: Int) -> Adviser {
  require budget >= 0

  Adviser { solver, budget, wins: KnownWins.new(dealt) }
}

// Earlier games are judged with the boat that the player has now.
pub fn Adviser.hint(edit self, playthrough: Playthrough) -> Hint {
  spec game = playthrough.game
  spec turns = playthrough.turns

  require not playthrough.game.is_won()
  proved require playthrough.deal() == @wins.solution.game
  claim @wins.solution == old @wins.solution
  claim if result is :play(move) {
    is_legal(game, move) and winnability.can_be_won(after_move(game, move))
  }

  // Undoing that many moves is possible with this boat, and enough.
  claim if result is :lost(back) | :lost_within(back) | :unsure(back) {
    1 <= back <= turns.size and can_be_won_with(turns[turns.size - back].game, game.boat.size)
  }

  // Undoing fewer wouldn't be.
  claim if result is :lost(_) | :lost_within(_) { was_misled() or not winnability.can_be_won(game) }
  claim if result is :lost(back) {
    was_misled() or are_lost(turns[turns.size - back + 1..], game.boat.size)
  }

  verdict = @judge_thoroughly(playthrough.game)
  if verdict is :won(win) {
    proof winnability.a_win_shows_it(after_move(game, win.moves[0]), win.moves[1..])
    @wins.keep_advised(playthrough, WinnablePoint { moves_made: playthrough.turns.size, win })
    return :play(win.moves[0])
  }

  way = @search_back(playthrough)
  @wins.keep_advised(playthrough, way.to)
  back = playthrough.turns.size - way.to.moves_made
  if verdict is :cut_short { return :unsure(back) }
  if way.is_shortest { :lost(back) } else { :lost_within(back) }
}

// Judges a game with its own boat, and if the budget runs out, looks for a smaller boat's win.
fn Adviser.judge_thoroughly(edit self, game: Game) -> Verdict {
  claim @wins.solution == old @wins.solution
  claim if result is :won(win) { win.game == game }
  claim if result is :dead_end { was_misled() or not winnability.can_be_won(game) }

  verdict = @judge(game)
  if verdict is not :cut_short or not @has_untried_boats(game) { return verdict }
  if @search_smaller_boats(game) is some(win) { return :won(win) }
  @tried_smaller.add(game)

  // Those searches emptied the table. This one fills it again, for the way back and the next hint.
  @judge(game)
}

fn Adviser.has_untried_boats(self, game: Game) -> Bool {
  game.fewest_seats() < game.boat.size and not @tried_smaller.has(game)
}

// A smaller boat has far fewer positions to search. Its win is a win with this boat too, but its
// dead end shows nothing.
fn Adviser.search_smaller_boats(edit self, game: Game) -> Win? {
  claim @wins.solution == old @wins.solution
  claim if result is some(win) { win.game == game }

  for seats in game.fewest_seats()..game.boat.size {
    if @judge(game.with_seats(seats)) is :won(win) { return win.with_seats(game.boat.size) }
  }

  none
}

// It's known to be the shortest only if dead ends rule out every later point.
data WayBack { to: WinnablePoint, is_shortest: Bool }

// Searches for the latest point that the player can go back to and still win.
fn Adviser.search_back(edit self, playthrough: Playthrough) -> WayBack {
  spec turns = playthrough.turns
  spec seats = playthrough.game.boat.size

  claim @wins.solution == old @wins.solution
  claim result.to.is_earlier_in(playthrough)
  claim can_be_won_with(turns[result.to.moves_made].game, seats)
  claim if result.is_shortest {
    was_misled() or are_lost(turns[result.to.moves_made + 1..], seats)
  }

  // Before the last known win, a search that was cut short would send the player back for nothing.
  known = @wins.latest_point(playthrough)
  stretch = @search_stretches(playthrough, known)
  way = @bisect(playthrough, stretch)
  proof winnability.a_win_shows_it(way.to.win.game, way.to.win.moves)
  WayBack { to: way.to, is_shortest: way.is_shortest and stretch.is_rest_lost }
}

// Games that need a larger boat are gaps in the playthrough, and a stretch has none. It runs up to
// `end`, and `is_rest_lost` says whether dead ends rule out every game from there on.
data Stretch { start: WinnablePoint, end: Size, is_rest_lost: Bool }

spec fn Stretch.is_in(self, playthrough: Playthrough) -> Bool {
  @start.is_earlier_in(playthrough)
    and @start.moves_made < @end <= playthrough.turns.size
    and every at in @start.moves_made..@end {
      rules.fits(playthrough.turns[at].game, playthrough.game.boat.size)
    }
}

spec fn are_lost(turns: [Turn], seats: SeatCount) -> Bool {
  every turn in turns { not can_be_won_with(turn.game, seats) }
}

// Returns the latest stretch whose first game is found to be winnable, or else the one that starts
// at `known`. The moves across a gap may have saved a lost game, so each stretch has to be judged.
fn Adviser.search_stretches(
  edit self,
  playthrough: Playthrough,
  take known: WinnablePoint,
) -> Stretch {
  spec turns = playthrough.turns
  spec seats = playthrough.game.boat.size

  proved require known.is_earlier_in(playthrough)
  claim @wins.solution == old @wins.solution
  claim result.is_in(playthrough)
  claim if result.is_rest_lost { was_misled() or are_lost(turns[result.end..], seats) }

  var end = playthrough.turns.size, is_rest_lost = true
  for gap in reverse known.moves_made + 1..playthrough.turns.size {
    if playthrough.can_go_back_to(gap) { continue }
    first = gap + 1
    if first < end {
      verdict = @judge(playthrough.game_at(first))
      if verdict is :won(win) {
        return Stretch { start: WinnablePoint { moves_made: first, win }, end, is_rest_lost }
      }

      if verdict is :cut_short { is_rest_lost = false }
      proof if is_rest_lost and not was_misled() {
        winnability.lost_stays_lost(turns[first..end], seats)
      }
    }

    end = gap
  }

  Stretch { start: known, end, is_rest_lost }
}

// Within a stretch, a game that's lost stays lost, so a few searches find the last that's winnable.
fn Adviser.bisect(edit self, playthrough: Playthrough, stretch: Stretch) -> WayBack {
  spec turns = playthrough.turns
  spec seats = playthrough.game.boat.size

  proved require stretch.is_in(playthrough)
  claim @wins.solution == old @wins.solution
  claim result.to.is_earlier_in(playthrough) and result.to.moves_made < stretch.end
  claim if result.is_shortest {
    was_misled() or are_lost(turns[result.to.moves_made + 1..stretch.end], seats)
  }

  var winnable = stretch.start, beyond = stretch.end, is_shortest = true
  while beyond - winnable.moves_made > 1 {
    invariant stretch.start.moves_made <= winnable.moves_made < beyond <= stretch.end
    invariant if is_shortest and beyond < stretch.end {
      was_misled() or not can_be_won_with(turns[beyond].game, seats)
    }

    middle = (winnable.moves_made + beyond) / 2
    verdict = @judge(playthrough.game_at(middle))
    if verdict is :won(win) {
      winnable = WinnablePoint { moves_made: middle, win }
    } else {
      beyond = middle
      is_shortest = verdict is :dead_end
    }
  }

  proof if is_shortest and not was_misled() {
    winnability.lost_stays_lost(turns[beyond..stretch.end], seats)
  }

  WayBack { to: winnable, is_shortest }
}

// A win that's already known comes first, so a player who follows the hints is never let down by
// the budget or by a collision.
fn Adviser.judge(edit self, game: Game) -> Verdict {
  claim @wins.solution == old @wins.solution
  claim if result is :won(win) { win.game == game and winnability.can_be_won(game) }
  claim if result is :dead_end { was_misled() or not winnability.can_be_won(game) }

  if @wins.resumed_at(game) is some(win) { return :won(win) }
  verdict = @solver.solve(game, @budget)
  proof if verdict is :won(win) { winnability.a_win_shows_it(game, win.moves) }
  if verdict is :won(win) { @wins.keep_found(win) }
  verdict
}
