import ./samples { game_of, spade }

test "the board marks the cards that a pile would take" {
  var game = game_of(5, 7, ["K6", "", "T", "A25"])
  game.boat[0] = spade(7)
  expect board(game, :plain).lines() == [
    " Flood    ↑         Ebb     ↓        Boat",
    "   5♠  5 or 6        7♠  7 or 6        7♠     e",
    "",
    "    1     2     3     4     5     6     7     8     9    10",
    "   K♠         10♠    A♠",
    "   6♠                2♠",
    "   fe                5♠",
    "                      f",
  ]
}

test "a larger boat shows each seat's letter and card, and has a line for their marks" {
  var game = game_of(5, 7, ["K"]).with_seats(4)
  expect board(game, :plain).lines()[2..4] == ["", ""]
  game.boat = [spade(6), none, spade(10), spade(7)]
  expect board(game, :plain).lines() == [
    " Flood    ↑         Ebb     ↓  Boat:    w     x     y     z",
    "   5♠  5 or 6        7♠  7 or 6        6♠     ·   10♠    7♠",
    "                                       fe                 e",
    "",
    "    1     2     3     4     5     6     7     8     9    10",
    "   K♠",
  ]
}

test "color changes nothing but the color" (seed: u64) {
  var game = Game.shuffled(seed).with_seats(each(1..=4))
  for seat in 1..game.boat.size { game.play(samples.from_column(seat, :boat)) }
  colored = board(game, :colored)
  expect colored.contains("\u{1b}[31;107m")
  var stripped = colored
  for code in [bold_green, red_on_white, black_on_white, "0"] {
    stripped = stripped.replace("\u{1b}[{code}m", "")
  }

  expect stripped.lines().map(line => line.trim_end()) == board(game, :plain).lines()
}
