// A game together with moves that win it. The only way to get one is to pass the replay.
import ./rules { Game, Move, wins }

pub type Win { pub readonly game: Game, pub readonly moves: List<Move> }
  claim wins(@game, @moves)

// Returns none unless the moves win the game.
pub fn Win.of(game: Game, moves: [Move]) -> Win? {
  claim (result is not none) == wins(game, moves)
  claim if result is some(win) { win.game == game and win.moves == moves }

  if is_winning(game, moves) { Win { game, moves } } else { none }
}

pub fn is_winning(game: Game, moves: [Move]) -> Bool {
  claim result == wins(game, moves)

  var replayed = game
  for at, move in moves {
    // What's left to replay decides the whole.
    invariant wins(replayed, moves[at..]) == wins(game, moves)

    replayed.play(move) catch _ { return false }
  }

  replayed.is_won()
}

// Returns the rest of this win, if its moves pass through that game.
pub fn Win.resumed_at(self, game: Game) -> Win? {
  claim if result is some(rest) { rest.game == game }

  var reached = copy @game
  for at, move in @moves {
    if reached == game { return Win.of(game, @moves[at..]) }
    reached.play(move) catch _ { panic("a win's moves are legal") }
  }

  Win.of(game, [])
}
