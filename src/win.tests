import ./samples { from_boat, from_column, game_of }
import ./search

test "only legal moves that clear the table are a win" {
  game = game_of(5, 12, ["67"])
  moves = [from_column(1, :boat), from_column(1, :flood), from_boat(:flood)]
  expect Win.of(game, moves)?.moves == moves
  expect Win.of(game, moves[..each(0, 1, 2)]) is none
  expect Win.of(game, moves + [from_boat(:flood)]) is none
  expect Win.of(game, [from_column(1, :flood), from_column(1, :flood)]) is none
  expect Win.of(game_of(4, 12, ["67"]), moves) is none
}

test "a win can be resumed only from a game on its way" {
  game = game_of(5, 12, ["67"])
  moves = [from_column(1, :boat), from_column(1, :flood), from_boat(:flood)]
  whole = Win.of(game, moves) else panic("these win")
  made = each(0..=3)
  expect whole.resumed_at(samples.played(game, moves[..made]))?.moves == moves[made..]
  expect whole.resumed_at(game_of(5, 11, ["67"])) is none
}

test "a win is resumed from whichever seats its cards are in" {
  game = game_of(5, 12, ["678", "J"]).with_seats(2)
  moves = [
    from_column(1, :boat),
    from_column(1, :boat),
    from_column(1, :flood),
    from_boat(:flood, seat: 1),
    from_column(2, :boat),
    from_boat(:flood, seat: 0),
    from_boat(:ebb, seat: 1),
  ]

  whole = Win.of(game, moves) else panic("these win")
  var swapped = samples.played(game, moves[..3])
  swapped.boat.reverse()
  expect whole.resumed_at(swapped)?.moves == [
    from_boat(:flood, seat: 0),
    from_column(2, :boat),
    from_boat(:flood, seat: 1),
    from_boat(:ebb, seat: 0),
  ]

  swapped.boat[0] = swapped.boat[1]
  expect whole.resumed_at(swapped) is none
}

test "a win is resumed with any boat that has room for the rest of it" {
  game = game_of(5, 12, ["678"])
  moves = [
    from_column(1, :boat),
    from_column(1, :boat),
    from_column(1, :flood),
    from_boat(:flood, seat: 1),
    from_boat(:flood, seat: 0),
  ]

  whole = Win.of(game.with_seats(3), moves) else panic("these win")
  expect whole.resumed_at(game.with_seats(each(2, 4)))?.moves == moves
  expect whole.resumed_at(game) is none
  expect whole.resumed_at(samples.played(whole.game, moves[..4]).with_seats(1))?.moves == moves[4..]
}

test "a win with any boat is a win with a larger one, by the same moves" (seed: u64) {
  seats = each(1..=4)
  var solver = search.Solver.new(8)
  :won(win) = solver.solve(samples.tight_game(seed).with_seats(seats), 10_000) else return
  for more in seats..=4 {
    expect win.with_seats(more) == Win.of(win.game.with_seats(more), win.moves)
  }
}

test "the longest win that the rules allow takes every card through the boat" {
  game = game_of(5, 12, List.filled(10, "55555"))
  moves = List
    .filled_by(50, at => at / 5 + 1)
    .flat_map(number => [from_column(number, :boat), from_boat(:flood)])
  expect Win.of(game, moves)?.moves.size == 100
  expect Win.of(game, moves[..99]) is none
}
