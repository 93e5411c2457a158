import ./samples { from_boat, from_column, game_of }

test "only legal moves that clear the table are a win" {
  game = game_of(5, 12, ["67"])
  moves = [from_column(1, :boat), from_column(1, :flood), from_boat(:flood)]
  expect Win.of(game, moves)?.moves == moves
  expect Win.of(game, moves[..each(0, 1, 2)]) is none
  expect Win.of(game, moves + [from_boat(:flood)]) is none
  expect Win.of(game, [from_column(1, :flood), from_column(1, :flood)]) is none
  expect Win.of(game_of(4, 12, ["67"]), moves) is none
}

test "a win can be resumed only from a game on its way" {
  game = game_of(5, 12, ["67"])
  moves = [from_column(1, :boat), from_column(1, :flood), from_boat(:flood)]
  whole = Win.of(game, moves) else panic("these win")
  made = each(0..=3)
  expect whole.resumed_at(samples.played(game, moves[..made]))?.moves == moves[made..]
  expect whole.resumed_at(game_of(5, 11, ["67"])) is none
}
