import ./samples { from_boat, from_column, game_of, spade }

test "a solution gives each move to type, and the card that it moves" {
  game = game_of(5, 12, ["67", "", "", "", "", "", "", "", "", "J"])
  moves = [from_column(1, :boat), from_column(1, :flood), from_column(10, :ebb), from_boat(:flood)]
  win = Win.of(game, moves) else panic("these win")
  expect solution(win).lines() == [
    "  1.  1b  7♠ to the boat",
    "  2.  1f  6♠ to the flood",
    "  3. 10e  J♠ to the ebb",
    "  4.  bf  7♠ to the flood",
  ]
}

test "a move reads back as it's written" (move: Move) {
  var game = game_of(1, 1, [])
  game.boat = List.filled(4, spade(1))
  expect parse(text(game, move), 4) == TypedMove { from: :named(move.from), to: move.to }
}

test "the only card aboard is written as b, whichever seat it's in" {
  var game = game_of(1, 1, []).with_seats(4)
  seat = each(0..4)
  game.boat[seat] = spade(1)
  expect text(game, from_boat(:ebb, seat)) == "be"
  game.boat[(seat + 1) % 4] = spade(9)
  expect text(game, from_boat(:ebb, seat)) == ["we", "xe", "ye", "ze"][seat]
}

test "the target may be left out" {
  expect parse("10", 1) == TypedMove { from: :named(:column(9)), to: none }
  expect parse("b", 1) == TypedMove { from: :boat, to: none }
  expect parse("x", 2) == TypedMove { from: :named(:seat(1)), to: none }
}

test "a seat's letter is a move only if the boat has that seat, and more than one" {
  seats = each(1..=4)
  letters = ["w", "x", "y", "z"].filter(letter => parse("{letter}f", seats) is not none)
  expect letters.join("") == ["", "wx", "wxy", "wxyz"][seats - 1]
}

test "other words aren't moves" {
  word = each("", "f", "0f", "11", "-1e", "+1e", "1x", "1ff", "é", "99999999999999999999f", "wx")
  expect parse(word, each(1, 4)) is none
}
