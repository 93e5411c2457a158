import ./samples { from_boat, from_column, game_of, spade }

fn ranks_taken(top: Rank, to: Target) -> List<Int> {
  List.filled_by(13, at => at + 1).filter(rank => {
    var game = game_of(top, top, [])
    game.boat = spade(rank)
    game.refusal(from_boat(to)) is none
  })
}

test "the flood stays level or rises, and the ebb stays level or falls" {
  expect ranks_taken(7, :flood) == [7, 8] and ranks_taken(13, :flood) == [1, 13]
  expect ranks_taken(7, :ebb) == [6, 7] and ranks_taken(1, :ebb) == [1, 13]
}

test "the boat holds one card, which has to be played to win" {
  var game = game_of(5, 12, ["67", "J"])
  expect game.play(from_column(1, :flood)) fails :wrong_rank
  expect game.play(from_boat(:flood)) fails :no_card
  game.play(from_column(1, :boat))
  expect game.play(from_column(2, :boat)) fails :boat_is_full
  expect game.play(from_boat(:boat)) fails :boat_is_full
  expect game.legal_moves() == [from_column(1, :flood), from_column(2, :ebb)]
  game.play(from_column(1, :flood))
  game.play(from_column(2, :ebb))
  expect game.play(from_column(2, :ebb)) fails :no_card
  expect not game.is_won() and game.legal_moves() == [from_boat(:flood)]
  game.play(from_boat(:flood))
  expect game.is_won() and game == game_of(7, 11, [])
}

test "a deal lays out the whole pack" (seed: u64) {
  game = Game.shuffled(seed)
  expect game.columns.all(column => column.size == 5) and game.boat is none
  var names = Set.of([game.flood.name(), game.ebb.name()])
  for column in game.columns { names.extend(column.map(card => card.name())) }
  expect names.size == 52
}
