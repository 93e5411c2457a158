import ./samples { from_boat, from_column, game_of, played }

test "a win takes in the moves that led to it, whatever boat each was made with" {
  deal = game_of(5, 12, ["678", "J"]).with_seats(4)
  moves = [
    from_column(2, :ebb),
    from_column(1, :boat),
    from_column(1, :boat),
    from_column(1, :flood),
    from_boat(:flood, seat: 1),
    from_boat(:flood, seat: 0),
  ]

  var playthrough = Playthrough.new(deal)
  for at, move in moves {
    playthrough.change_seats([1, 1, 3, 2, 4, 1][at])
    playthrough.play(move)
  }

  made = each(0..=6)
  rest = Win.of(played(deal, moves[..made]).with_seats(2), moves[made..]) else panic("these win")
  expect playthrough.whole_win(made, rest) == Win.of(deal, moves)
}
