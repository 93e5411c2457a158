import ./samples { from_boat, from_column, game_of }

test "a solution gives each move to type, and the card that it moves" {
  game = game_of(5, 12, ["67", "", "", "", "", "", "", "", "", "J"])
  moves = [from_column(1, :boat), from_column(1, :flood), from_column(10, :ebb), from_boat(:flood)]
  win = Win.of(game, moves) else panic("these win")
  expect solution(win).lines() == [
    "  1.  1b  7♠ to the boat",
    "  2.  1f  6♠ to the flood",
    "  3. 10e  J♠ to the ebb",
    "  4.  bf  7♠ to the flood",
  ]
}

test "a move reads back as it's written" (move: Move) {
  if move.from is :seat(1..=3) { return }
  expect parse(text(move)) == TypedMove { from: move.from, to: move.to }
}

test "the target may be left out" {
  expect parse("10") == TypedMove { from: :column(9), to: none }
  expect parse("b") == TypedMove { from: :seat(0), to: none }
}

test "other words aren't moves" {
  expect parse(each("", "f", "0f", "11", "-1e", "+1e", "1x", "1ff", "é", "99999999999999999999f"))
    is none
}
