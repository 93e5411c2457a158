// Small games for the tests of several modules.
import ./cards { Card, Rank }
import ./rules { Game, Move, Target }

pub fn spade(rank: Rank) -> Card { Card { rank, suit: :spades } }

// Builds a game of spades. Each column is a string of ranks such as "A9TK", whose last is free.
pub fn game_of(flood: Rank, ebb: Rank, columns: [Str]) -> Game {
  var game = Game { columns: [[]; 10], flood: spade(flood), ebb: spade(ebb), boat: none }
  for index, column in columns {
    for letter in column.bytes {
      game.columns[index].push(spade(1 + ("A23456789TJQK".find(letter) else panic("not a rank"))))
    }
  }

  game
}

// Columns are counted from 1 here, as they are for the player.
pub fn from_column(number: Int, to: Target) -> Move { Move { from: :column(number - 1), to } }

pub fn from_boat(to: Target) -> Move { Move { from: :boat, to } }
