// A game together with moves that win it. The only way to get one is to pass the replay.
import ./proofs/more_seats { more_seats_lose_no_win }
import ./rules { Game, Move, SeatCount, wins }

pub type Win { pub readonly game: Game, pub readonly moves: List<Move> }
  claim wins(@game, @moves)

// Returns none unless the moves win the game.
pub fn Win.of(game: Game, moves: [Move]) -> Win? {
  claim (result is not none) == wins(game, moves)
  claim if result is some(win) { win.game == game and win.moves == moves }

  if is_winning(game, moves) { Win { game, moves } } else { none }
}

fn is_winning(game: Game, moves: [Move]) -> Bool {
  claim result == wins(game, moves)

  var replayed = game
  for at, move in moves {
    // What's left to replay decides the whole.
    invariant wins(replayed, moves[at..]) == wins(game, moves)

    replayed.play(move) catch _ { return false }
  }

  replayed.is_won()
}

// A win is also a win with more seats, by the very same moves.
pub fn Win.with_seats(self, seats: SeatCount) -> Win {
  require seats >= @game.boat.size
  claim result.game == @game.with_seats(seats) and result.moves == @moves
  claim Win.of never returned none

  proof more_seats_lose_no_win(@game, seats, @moves)
  Win.of(@game.with_seats(seats), @moves) else panic("more seats lose no win")
}

// Returns the rest of this win, if its moves pass through that game, or through one that only has
// its cards in other seats or another size of boat. A smaller boat may have no room for the rest.
pub fn Win.resumed_at(self, game: Game) -> Win? {
  claim if result is some(rest) { rest.game == game }

  var reached = copy @game
  for at, move in @moves {
    if is_same_but_for_seats(reached, game) {
      return Win.of(game, try reseated(@moves[at..], reached, game))
    }

    reached.play(move) catch _ { panic("a win's moves are legal") }
  }

  Win.of(game, [])
}

fn is_same_but_for_seats(one: Game, other: Game) -> Bool {
  (one.flood, one.ebb) == (other.flood, other.ebb)
    and one.columns == other.columns
    and one.cards_aboard() == other.cards_aboard()
    and one.boat.all(card => {
      card is none or one.boat.count(each => each == card) == other.boat.count(each => each == card)
    })
}

// Returns moves that play the same cards in `game` as these do in `model`, if its boat has room.
fn reseated(moves: [Move], model: Game, game: Game) -> List<Move>? {
  var leader = copy model, follower = copy game, followed = List<Move>()
  for move in moves {
    from: rules.Source = match move.from {
      :column(index) => :column(index)
      :seat(seat) => :seat(follower.boat.find(leader.boat[seat]) else panic("both have the card"))
    }

    if move.to == :boat and not follower.boat.has(none) { return none }
    followed.push(Move { from, to: move.to })
    leader.play(move) catch _ { panic("a win's moves are legal") }
    follower.play(Move { from, to: move.to }) catch _ { panic("seats make no move illegal") }
  }

  followed
}
