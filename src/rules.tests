import random
import ./samples { from_boat, from_column, game_of, spade }

fn ranks_taken(top: Rank, to: Target) -> List<Int> {
  List.filled_by(13, at => at + 1).filter(rank => {
    var game = game_of(top, top, [])
    game.boat[0] = spade(rank)
    game.refusal(from_boat(to)) is none
  })
}

test "the flood stays level or rises, and the ebb stays level or falls" {
  expect ranks_taken(7, :flood) == [7, 8] and ranks_taken(13, :flood) == [1, 13]
  expect ranks_taken(7, :ebb) == [6, 7] and ranks_taken(1, :ebb) == [1, 13]
}

test "the boat holds one card, which has to be played to win" {
  var game = game_of(5, 12, ["67", "J"])
  expect game.play(from_column(1, :flood)) fails :wrong_rank
  expect game.play(from_boat(:flood)) fails :no_card
  game.play(from_column(1, :boat))
  expect game.play(from_column(2, :boat)) fails :boat_is_full
  expect game.play(from_boat(:boat)) fails :already_aboard
  expect game.legal_moves() == [from_column(1, :flood), from_column(2, :ebb)]
  game.play(from_column(1, :flood))
  game.play(from_column(2, :ebb))
  expect game.play(from_column(2, :ebb)) fails :no_card
  expect not game.is_won() and game.legal_moves() == [from_boat(:flood)]
  game.play(from_boat(:flood))
  expect game.is_won() and game == game_of(7, 11, [])
}

test "a card takes the first empty seat, and stays there until a pile takes it" {
  var game = game_of(5, 12, ["J876", "9"]).with_seats(3)
  for _ in 0..3 { game.play(from_column(1, :boat)) }
  expect game.boat == [spade(6), spade(7), spade(8)] and game.cards_left() == 5
  expect game.play(from_column(2, :boat)) fails :boat_is_full
  expect game.play(from_boat(:flood, seat: 1)) fails :wrong_rank
  expect game.play(from_boat(:flood, seat: 3)) fails :no_card
  game.play(from_boat(:flood, seat: 0))
  game.play(from_boat(:flood, seat: 1))
  expect game.boat == [none, none, spade(8)]
  expect game.play(from_boat(:boat, seat: 2)) fails :already_aboard
  game.play(from_column(2, :boat))
  expect game.boat == [spade(9), none, spade(8)]
  expect game.legal_moves()
    == [from_column(1, :ebb), from_column(1, :boat), from_boat(:flood, seat: 2)]
}

test "a boat can lose only the empty seats at its end" {
  var game = game_of(5, 12, ["876"]).with_seats(4)
  expect game.fewest_seats() == 1 and game.with_seats(1) == game_of(5, 12, ["876"])
  for _ in 0..3 { game.play(from_column(1, :boat)) }
  game.play(from_boat(:flood, seat: 0))
  expect game.fewest_seats() == 3 and game.with_seats(3).boat == [none, spade(7), spade(8)]
  expect game.with_seats(3).with_seats(4) == game
}

test "no card is lost, copied or moved to another seat" (seed: u64, seats: SeatCount) {
  var game = Game.shuffled(seed).with_seats(seats), generator = random.new(seed)
  var covered = List<Card>()
  while generator.choice(game.legal_moves()) is some(move) {
    if move.to == :flood { covered.push(game.flood) }
    if move.to == :ebb { covered.push(game.ebb) }
    earlier = game
    game.play(move)
    var pack = covered + [game.flood, game.ebb] + game.boat.filter_map(card => card)
    for column in game.columns { pack.extend(column) }
    expect pack.size == 52 and Set.of(pack).size == 52 and game.boat.size == seats
    for seat, card in earlier.boat {
      if card is not none and move.from != :seat(seat) { expect game.boat[seat] == card }
    }
  }
}

test "a deal lays out the whole pack" (seed: u64) {
  game = Game.shuffled(seed)
  expect game.columns.all(column => column.size == 5) and game.boat == [none]
  var names = Set.of([game.flood.name(), game.ebb.name()])
  for column in game.columns { names.extend(column.map(card => card.name())) }
  expect names.size == 52
}
