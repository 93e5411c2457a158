// The rules of Ebb and Flood, written plainly. They judge both the player and the solver.
//
// Fifty cards lie face up in ten columns, and the other two start the flood and the ebb. The last
// card of a column, or any card in the boat, may go on the flood if it has the rank of the card
// there or the one above, and on the ebb if it has that card's rank or the one below. The boat's
// first empty seat takes the last card of any column. The game is won when the columns and the boat
// are empty.
import ./cards { Card, Rank }

pub const column_count = 10
pub const column_height = 5
pub const max_seats = 4

pub type ColumnIndex = Int where 0 <= it < column_count
pub type Column = List<Card> where it.size <= column_height
pub type SeatCount = Int where 1 <= it <= max_seats
pub type SeatIndex = Int where 0 <= it < max_seats
pub type Boat = List<Card?> where 1 <= it.size <= max_seats
pub type Source = column(ColumnIndex) | seat(SeatIndex)
pub type Target = flood | ebb | boat
pub data Move { from: Source, to: Target }
pub type Refusal = no_card | wrong_rank | boat_is_full | already_aboard

// A card that's covered on the flood or the ebb is out of the game, so only the top ones are kept.
pub data Game { columns: [Column; column_count], flood: Card, ebb: Card, boat: Boat }

// A move that was made, and the game before it, with the boat that it had then.
pub data Turn { game: Game, move: Move }

// The dealer solves each shuffle with one seat.
pub fn Game.shuffled(seed: u64) -> Game {
  pack = cards.shuffled_pack(seed)
  var game = Game { columns: [[]; column_count], flood: pack[0], ebb: pack[1], boat: [none] }
  for at, card in pack[2..] { game.columns[at % column_count].push(card) }
  game
}

// A card never changes seats, so the boat needs every seat up to the last one that's taken.
pub fn Game.fewest_seats(self) -> SeatCount {
  claim every seats: SeatCount { (seats >= result) == fits(self, seats) }

  1 + (@boat.find_last_where(card => card is not none) else 0)
}

// Returns the same game, with empty seats added to the end of its boat or removed from it.
pub fn Game.with_seats(self, seats: SeatCount) -> Game {
  require seats >= @fewest_seats()
  claim result == resized(self, seats)
  claim result.boat.size == seats and Game { ..result, boat: @boat } == self
  claim every seat, card in result.boat {
    card == if seat < @boat.size { @boat[seat] } else { none }
  }

  // No card is left behind.
  claim every seat, card in @boat { card is none or result.boat.get(seat) == some(card) }

  Game { ..copy self, boat: List.filled_by(seats, seat => @card_at(:seat(seat))) }
}

// Returns the card that a move from there would take.
pub fn Game.card_at(self, source: Source) -> Card? {
  match source {
    :column(index) => @columns[index].last()
    :seat(seat) => try @boat.get(seat)
  }
}

pub fn Game.flood_ranks(self) -> [Rank; 2] { [@flood.rank, cards.rank_above(@flood.rank)] }

pub fn Game.ebb_ranks(self) -> [Rank; 2] { [@ebb.rank, cards.rank_below(@ebb.rank)] }

// Returns none if the move is legal.
pub fn Game.refusal(self, move: Move) -> Refusal? {
  claim (result is none) == is_legal(self, move)

  card = @card_at(move.from) else return :no_card
  match move.to {
    :flood if not @flood_ranks().has(card.rank) => :wrong_rank
    :ebb if not @ebb_ranks().has(card.rank) => :wrong_rank
    :boat if move.from is :seat(_) => :already_aboard
    :boat if not @boat.has(none) => :boat_is_full
    else => none
  }
}

pub fn Game.play(edit self, move: Move) {
  claim succeeds == is_legal(old self, move)
  claim if fails { self == old self }
  claim if succeeds { is_result_of(old self, move, self) }
  claim if succeeds { self == after_move(old self, move) }

  // A card leaves the columns and the boat only by going on a pile, and none comes back.
  claim if succeeds {
    @cards_left() == (old self).cards_left() - Int(move.to != :boat)
  }

  if @refusal(move) is some(reason) { fail reason }
  taken = match move.from {
    :column(index) => @columns[index].pop()
    :seat(seat) => @boat[seat].take()
  }

  card = taken else panic("a legal move has a card")
  match move.to {
    :flood => @flood = card
    :ebb => @ebb = card
    :boat => @boat[@boat.find(none) else panic("the boat has room")] = card
  }
}

pub fn Game.cards_aboard(self) -> Int { @boat.count(card => card is not none) }

pub fn Game.cards_left(self) -> Int { @columns.sum(column => column.size) + @cards_aboard() }

pub fn Game.is_won(self) -> Bool {
  claim result == is_cleared(self)

  @cards_left() == 0
}

pub fn Game.legal_moves(self) -> List<Move> {
  var moves = List<Move>()
  columns = List.filled_by(column_count, index => Source.column(index))
  for from in columns + List.filled_by(@boat.size, seat => Source.seat(seat)) {
    for to in Target.all {
      if @refusal(Move { from, to }) is none { moves.push(Move { from, to }) }
    }
  }

  moves
}

// The rules again, for the claims. They share no helper with the code above.
pub spec fn moved_card(game: Game, move: Move) -> Card? {
  match move.from {
    :column(index) => game.columns[index].get(game.columns[index].size - 1)
    :seat(seat) => if seat < game.boat.size { game.boat[seat] } else { none }
  }
}

pub spec fn is_legal(game: Game, move: Move) -> Bool {
  card = moved_card(game, move) else return false
  match move.to {
    :flood => (card.rank - game.flood.rank).floor_mod(13) <= 1
    :ebb => (game.ebb.rank - card.rank).floor_mod(13) <= 1
    :boat => move.from is :column(_) and first_empty_seat(game) is not none
  }
}

// A boat of that size has every seat that holds a card.
pub spec fn fits(game: Game, seats: Int) -> Bool {
  every seat, card in game.boat { card is none or seat < seats }
}

pub spec fn resized(game: Game, seats: SeatCount) -> Game {
  boat = List.filled_by(seats, seat => if seat < game.boat.size { game.boat[seat] } else { none })
  Game { ..game, boat }
}

// The turn's move is legal, and leads to the later game, whose boat may then have changed size.
pub spec fn leads_to(turn: Turn, later: Game) -> Bool {
  is_legal(turn.game, turn.move)
    and resized(after_move(turn.game, turn.move), max_seats) == resized(later, max_seats)
}

pub spec fn is_line_of_play(turns: [Turn]) -> Bool {
  every at in 1..turns.size { leads_to(turns[at - 1], turns[at].game) }
}

pub spec fn first_empty_seat(game: Game) -> Int? { game.boat.find_where(card => card is none) }

// How many seats have a card of that rank, or with none, how many are empty.
pub spec fn seats_with(game: Game, rank: Rank?) -> Int {
  game.boat.count(card => card?.rank == rank)
}

pub spec fn is_cleared(game: Game) -> Bool {
  (every card in game.boat { card is none }) and every column in game.columns { column.is_empty() }
}

// Each move is legal in its turn, and they leave no card.
pub spec fn wins(game: Game, moves: [Move]) -> Bool {
  decreases moves.size

  if moves.is_empty() { return is_cleared(game) }
  is_legal(game, moves[0]) and wins(after_move(game, moves[0]), moves[1..])
}

pub spec fn after_move(game: Game, move: Move) -> Game {
  card = moved_card(game, move) else return game
  var later = game
  match move.from {
    :column(index) => later.columns[index] = game.columns[index][..game.columns[index].size - 1]
    :seat(seat) => later.boat[seat] = none
  }

  match move.to {
    :flood => later.flood = card
    :ebb => later.ebb = card
    :boat => if first_empty_seat(game) is some(seat) { later.boat[seat] = card }
  }

  later
}

// The card has gone from its source to its target, and nothing else has changed.
spec fn is_result_of(earlier: Game, move: Move, later: Game) -> Bool {
  card = moved_card(earlier, move) else return false
  later.flood == (if move.to == :flood { card } else { earlier.flood })
    and later.ebb == (if move.to == :ebb { card } else { earlier.ebb })
    and later.boat.size == earlier.boat.size
    and (every seat in 0..earlier.boat.size {
      if move.to == :boat and first_empty_seat(earlier) == seat {
        earlier.boat[seat] is none and later.boat[seat] == card
      } else if move.from == :seat(seat) {
        later.boat[seat] is none
      } else {
        later.boat[seat] == earlier.boat[seat]
      }
    })
    and every index in 0..column_count {
      if move.from == :column(index) {
        later.columns[index] + [card] == earlier.columns[index]
      } else {
        later.columns[index] == earlier.columns[index]
      }
    }
}
