import ./samples { from_column, game_of }

fn moves_of(position: Position) -> List<Move> { position.steps().map(step => step.move()) }

// The rules' own account of which moves the search should try.
fn is_worth_trying(game: Game, move: Move) -> Bool {
  if move.to != :boat { return true }
  var later = game
  later.play(move) catch _ { panic("the move is legal") }
  later.legal_moves().any(next => next.from == move.from)
}

test "a position follows the rules, and its running key is the one from scratch" (seed: u64) {
  var game = Game.shuffled(seed), generator = random.new(seed)
  var position = Position.of(game)
  loop {
    expected = game.legal_moves().filter(move => is_worth_trying(game, move))
    expect moves_of(position).size == expected.size
    expect Set.of(moves_of(position)) == Set.of(expected)
    step = generator.choice(position.steps().list()) else break
    key = position.key_after(step)
    position = position.after(step)
    game.play(step.move())
    expect position == Position.of(game) and position.key == key
    expect position.is_won() == game.is_won()
  }
}

test "moves that change a pile's rank come first, and the boat comes last" {
  expect moves_of(Position.of(game_of(13, 1, ["KQ", "K", "A", "37"]))) == [
    from_column(3, :flood),
    from_column(2, :ebb),
    from_column(2, :flood),
    from_column(3, :ebb),
    from_column(1, :boat),
  ]
}

test "a position is won only when the columns and the boat are empty" {
  var game = game_of(5, 5, ["", "", "", "", "", "", "", "", "", "5"])
  expect not Position.of(game).is_won()
  game.play(from_column(10, :boat))
  expect not Position.of(game).is_won()
  game.play(samples.from_boat(:ebb))
  expect Position.of(game).is_won()
}

test "each rank has a number of its own in each place" {
  var seen = Set<u64>()
  for lane in 0..lane_count {
    for height in 1..=5 {
      for rank in 1..=13 { seen.add(card_keys[lane][height][rank]) }
    }
  }

  expect seen.size == lane_count * 5 * 13 and not seen.has(0)
}
