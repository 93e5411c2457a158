// The wins that hints can give without a search, and the rule for which of them are kept.
import ./playthrough { Playthrough }
import ./proofs/winnability
import ./rules { Game, max_seats }
import ./win { Win }

pub type KnownWins {
  // The dealer's win, which is always kept.
  pub readonly solution: Win,
  // The latest win that a hint had: the player's moves, and then the hint's.
  advised: Win? = none,
  // The latest win that a search found. It alone starts where the search did, and not at the deal.
  found: Win? = none,
}
  // Each is kept with the largest boat, and fitted to the player's when it's used.
  claim @solution.game.boat.size == max_seats
  claim if @advised is some(win) { win.game == @solution.game }
  claim if @found is some(win) { win.game.boat.size == max_seats }

pub fn KnownWins.new(dealt: Win) -> KnownWins {
  KnownWins { solution: dealt.with_seats(max_seats) }
}

// Returns the rest of the first win that passes through that game, and that its boat has room for.
pub fn KnownWins.resumed_at(self, game: Game) -> Win? {
  claim if result is some(win) { win.game == game and winnability.can_be_won(game) }

  known = @advised?.resumed_at(game) else @found?.resumed_at(game) else @solution.resumed_at(game)
  proof if known is some(win) { winnability.a_win_shows_it(game, win.moves) }
  known
}

pub fn KnownWins.keep_found(edit self, win: Win) { @found = win.with_seats(max_seats) }

// A hint has a win from the game that was reached after that many moves. That's the present game if
// it gives a move, and an earlier one if it sends the player back.
pub fn KnownWins.keep_advised(edit self, playthrough: Playthrough, moves_made: Size, win: Win) {
  proved require playthrough.deal() == @solution.game
  proved require playthrough.has_reached(moves_made, win.game)

  whole = playthrough.whole_win(moves_made, win)
  is_sent_back = moves_made < playthrough.turns.size

  // The solution is always kept, so going back along it is no reason to give up another win.
  if not (is_sent_back and whole == @solution) { @advised = whole }
}
