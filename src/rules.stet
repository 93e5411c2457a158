// The rules of Ebb and Flood, written plainly. They judge both the player and the solver.
//
// Fifty cards lie face up in ten columns, and the other two start the flood and the ebb. The last
// card of a column, or the card in the boat, may go on the flood if it has the rank of the card
// there or the one above, and on the ebb if it has that card's rank or the one below. An empty boat
// takes the last card of any column. The game is won when the columns and the boat are empty.
import ./cards { Card, Rank }

pub const column_count = 10
pub const column_height = 5

pub type ColumnIndex = Int where 0 <= it < column_count
pub type Column = List<Card> where it.size <= column_height
pub type Source = column(ColumnIndex) | boat
pub type Target = flood | ebb | boat
pub data Move { from: Source, to: Target }
pub type Refusal = no_card | wrong_rank | boat_is_full

// A card that's covered on the flood or the ebb is out of the game, so only the top ones are kept.
pub data Game { columns: [Column; column_count], flood: Card, ebb: Card, boat: Card? }

pub fn Game.shuffled(seed: u64) -> Game {
  pack = cards.shuffled_pack(seed)
  var game = Game { columns: [[]; column_count], flood: pack[0], ebb: pack[1], boat: none }
  for at, card in pack[2..] { game.columns[at % column_count].push(card) }
  game
}

// Returns the card that a move from there would take.
pub fn Game.card_at(self, source: Source) -> Card? {
  match source {
    :column(index) => @columns[index].last()
    :boat => @boat
  }
}

pub fn Game.flood_ranks(self) -> [Rank; 2] { [@flood.rank, cards.rank_above(@flood.rank)] }

pub fn Game.ebb_ranks(self) -> [Rank; 2] { [@ebb.rank, cards.rank_below(@ebb.rank)] }

// Returns none if the move is legal.
pub fn Game.refusal(self, move: Move) -> Refusal? {
  claim (result is none) == is_legal(self, move)

  card = @card_at(move.from) else return :no_card
  match move.to {
    :flood if not @flood_ranks().has(card.rank) => :wrong_rank
    :ebb if not @ebb_ranks().has(card.rank) => :wrong_rank
    :boat if @boat is not none => :boat_is_full
    else => none
  }
}

pub fn Game.play(edit self, move: Move) {
  claim succeeds == is_legal(old self, move)
  claim if fails { self == old self }
  claim if succeeds { is_result_of(old self, move, self) }
  claim if succeeds { self == after_move(old self, move) }

  // A card leaves the columns and the boat only by going on a pile, and none comes back.
  claim if succeeds {
    @cards_left() == (old self).cards_left() - Int(move.to != :boat)
  }

  if @refusal(move) is some(reason) { fail reason }
  taken = match move.from {
    :column(index) => @columns[index].pop()
    :boat => @boat.take()
  }

  card = taken else panic("a legal move has a card")
  match move.to {
    :flood => @flood = card
    :ebb => @ebb = card
    :boat => @boat = card
  }
}

pub fn Game.cards_left(self) -> Int { @columns.sum(column => column.size) + Int(@boat is not none) }

pub fn Game.is_won(self) -> Bool {
  claim result == is_cleared(self)

  @cards_left() == 0
}

pub fn Game.legal_moves(self) -> List<Move> {
  var moves = List<Move>()
  for from in List.filled_by(column_count, index => Source.column(index)) + [Source.boat] {
    for to in Target.all {
      if @refusal(Move { from, to }) is none { moves.push(Move { from, to }) }
    }
  }

  moves
}

// The rules again, for the claims. They share no helper with the code above.
pub spec fn moved_card(game: Game, move: Move) -> Card? {
  :column(index) = move.from else return game.boat
  game.columns[index].get(game.columns[index].size - 1)
}

pub spec fn is_legal(game: Game, move: Move) -> Bool {
  card = moved_card(game, move) else return false
  match move.to {
    :flood => (card.rank - game.flood.rank).floor_mod(13) <= 1
    :ebb => (game.ebb.rank - card.rank).floor_mod(13) <= 1
    :boat => game.boat is none
  }
}

pub spec fn is_cleared(game: Game) -> Bool {
  game.boat is none and every column in game.columns { column.is_empty() }
}

// Each move is legal in its turn, and they leave no card.
pub spec fn wins(game: Game, moves: [Move]) -> Bool {
  decreases moves.size

  if moves.is_empty() { return is_cleared(game) }
  is_legal(game, moves[0]) and wins(after_move(game, moves[0]), moves[1..])
}

pub spec fn after_move(game: Game, move: Move) -> Game {
  card = moved_card(game, move) else return game
  var later = game
  match move.from {
    :column(index) => later.columns[index] = game.columns[index][..game.columns[index].size - 1]
    :boat => later.boat = none
  }

  match move.to {
    :flood => later.flood = card
    :ebb => later.ebb = card
    :boat => later.boat = card
  }

  later
}

// The card has gone from its source to its target, and nothing else has changed.
spec fn is_result_of(earlier: Game, move: Move, later: Game) -> Bool {
  card = moved_card(earlier, move) else return false
  later.flood == (if move.to == :flood { card } else { earlier.flood })
    and later.ebb == (if move.to == :ebb { card } else { earlier.ebb })
    and (if move.to == :boat {
      later.boat == card
    } else if move.from == :boat {
      later.boat is none
    } else {
      later.boat == earlier.boat
    })
    and every index in 0..column_count {
      if move.from == :column(index) {
        later.columns[index] + [card] == earlier.columns[index]
      } else {
        later.columns[index] == earlier.columns[index]
      }
    }
}
