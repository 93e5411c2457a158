// The wins that hints can give without a search, and the rule for which of them are kept.
import ./playthrough { Playthrough }
import ./proofs/winnability
import ./rules { Game, max_seats }
import ./win { Win }

pub type KnownWins {
  // The dealer's win, which is always kept.
  pub readonly solution: Win,
  // The latest win that a hint had: the player's moves, and then the hint's.
  advised: Win? = none,
  // The latest win that a search found. It alone starts where the search did, and not at the deal.
  found: Win? = none,
}
  // Each is kept with the largest boat, and fitted to the player's when it's used.
  claim @solution.game.boat.size == max_seats
  claim if @advised is some(win) { win.game == @solution.game }
  claim if @found is some(win) { win.game.boat.size == max_seats }

// A point in a playthrough, and a win from there with the boat that the player has now.
pub data WinnablePoint { moves_made: Size, win: Win }

// The player can go back to this point, and would then have the win's game.
pub spec fn WinnablePoint.is_earlier_in(self, playthrough: Playthrough) -> Bool {
  turn = playthrough.turns.get(@moves_made) else return false
  seats = playthrough.game.boat.size
  rules.fits(turn.game, seats) and @win.game == rules.resized(turn.game, seats)
}

pub fn KnownWins.new(dealt: Win) -> KnownWins {
  claim result.solution.moves == dealt.moves

  KnownWins { solution: dealt.with_seats(max_seats) }
}

// Returns the rest of the first win that passes through that game, and that its boat has room for.
pub fn KnownWins.resumed_at(self, game: Game) -> Win? {
  claim if result is some(win) { win.game == game and winnability.can_be_won(game) }

  known = @advised?.resumed_at(game) else @found?.resumed_at(game) else @solution.resumed_at(game)
  proof if known is some(win) { winnability.a_win_shows_it(game, win.moves) }
  known
}

// Returns the latest point on one of these wins that the player can go back to.
pub fn KnownWins.latest_point(self, playthrough: Playthrough) -> WinnablePoint {
  claim result.is_earlier_in(playthrough)

  for moves_made in reverse 0..playthrough.turns.size {
    if not playthrough.can_go_back_to(moves_made) { continue }
    if @resumed_at(playthrough.game_at(moves_made)) is some(win) {
      return WinnablePoint { moves_made, win }
    }
  }

  panic("the solution passes through the deal")
}

pub fn KnownWins.keep_found(edit self, win: Win) { @found = win.with_seats(max_seats) }

// The point is the present game if the hint gives a move, and an earlier one if it says to undo.
pub fn KnownWins.keep_advised(edit self, playthrough: Playthrough, point: WinnablePoint) {
  proved require playthrough.deal() == @solution.game
  proved require playthrough.has_reached(point.moves_made, point.win.game)

  whole = playthrough.whole_win(point.moves_made, point.win)
  is_sent_back = point.moves_made < playthrough.turns.size

  // The solution is always kept, so going back along it is no reason to give up another win.
  if not (is_sent_back and whole == @solution) { @advised = whole }
}
