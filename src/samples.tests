// Small games for the tests of several modules.
import random
import ./cards { Card, Rank }
import ./rules { Game, Move, SeatIndex, Target }

pub fn spade(rank: Rank) -> Card { Card { rank, suit: :spades } }

// Builds a game of spades. Each column is a string of ranks such as "A9TK", whose last is free.
pub fn game_of(flood: Rank, ebb: Rank, columns: [Str]) -> Game {
  var game = Game { columns: [[]; 10], flood: spade(flood), ebb: spade(ebb), boat: [none] }
  for index, column in columns {
    for letter in column.bytes {
      game.columns[index].push(spade(1 + ("A23456789TJQK".find(letter) else panic("not a rank"))))
    }
  }

  game
}

// Columns are counted from 1 here, as they are for the player.
pub fn from_column(number: Int, to: Target) -> Move { Move { from: :column(number - 1), to } }

pub fn from_boat(to: Target, seat: SeatIndex = 0) -> Move { Move { from: :seat(seat), to } }

// Returns four columns of cards from six ranks, so that there are many moves but a plain search is
// quick.
pub fn small_game(seed: u64, card_count: Int = 16) -> Game {
  var generator = random.new(seed), ranks = [12, 13, 1, 2, 3, 4]
  var game = game_of(ranks[generator.below(3)], ranks[3 + generator.below(3)], [])
  var columns = List.filled_by(10, index => index)
  generator.shuffle(edit columns)
  for at in 0..card_count {
    game.columns[columns[at % 4]].push(spade(ranks[generator.below(6)]))
  }

  game
}

// Returns ten cards in two or three columns, which often need a larger boat to be won.
pub fn tight_game(seed: u64) -> Game {
  var generator = random.new(seed), game = game_of(2, 8, [])
  columns = 2 + generator.below(2)
  for at in 0..10 {
    game.columns[9 - at % columns].push(spade(2 + generator.below(7)))
  }

  game
}

// A plain search, which tries every legal move and remembers whole games.
pub fn can_be_won(game: Game, edit known: Map<Game, Bool>) -> Bool {
  if known.get(game) is some(answer) { return answer }
  answer =
    game.is_won() or game.legal_moves().any(move => can_be_won(played(game, [move]), edit known))
  known[game] = answer
  answer
}

pub fn played(game: Game, moves: [Move]) -> Game {
  var later = game
  for move in moves {
    later.play(move) catch e { panic("an illegal move: {e}") }
  }

  later
}
