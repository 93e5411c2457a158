import ./plain_search { moves_to_try, plain_key }
import ./samples { from_column, game_of, small_game }

fn steps_of(layout: Layout, position: Position) -> List<Step> {
  Kind.all.flat_map(kind => layout.steps(position, kind).list())
}

fn moves_of(game: Game) -> List<Move> {
  steps_of(Layout.of(game), Position.of(game)).map(step => step.move())
}

fn parts_of(position: Position) -> (u64, u64, Rank, Rank) {
  (position.key, position.free, position.flood, position.ebb)
}

// A hint's search starts in the middle of a game, so each position also gets a layout of its own.
fn expect_to_follow(start: Game, seed: u64) {
  layout = Layout.of(start)
  var game = start, position = Position.of(start), generator = random.new(seed)
  loop {
    steps = steps_of(layout, position)
    expect steps.map(step => step.move()) == moves_to_try(game)
    expect moves_of(game) == moves_to_try(game)
    for kind in Kind.all {
      first = layout.steps(position, kind).first().map(each => layout.key_after(position, each))
      expect layout.first_key(position, kind) == (first else position.key)
    }

    step = generator.choice(steps) else break
    key = layout.key_after(position, step)
    position = layout.after(position, step)
    game.play(step.move())
    expect parts_of(position) == parts_of(Position.of(game))
    expect position.key == key and key == plain_key(game)
    expect position.is_won() == game.is_won()
  }
}

test "a position follows the rules, and its running key is the one from scratch" (seed: u64) {
  expect_to_follow(Game.shuffled(seed), seed)
  expect_to_follow(small_game(seed), seed)
}

test "moves that change a pile's rank come first, and the boat comes last" {
  expect moves_of(game_of(13, 1, ["KQ", "K", "A", "37"])) == [
    from_column(3, :flood),
    from_column(2, :ebb),
    from_column(2, :flood),
    from_column(3, :ebb),
    from_column(1, :boat),
  ]
}

test "a position is won only when the columns and the boat are empty" {
  var game = game_of(5, 5, ["", "", "", "", "", "", "", "", "", "5"])
  expect not Position.of(game).is_won()
  game.play(from_column(10, :boat))
  expect not Position.of(game).is_won()
  game.play(samples.from_boat(:ebb))
  expect Position.of(game).is_won()
}

test "each rank has a number of its own in each place" {
  var seen = Set<u64>()
  for place in 0..place_count {
    for depth in 0..5 {
      for rank in 1..=13 { seen.add(card_keys[place][depth][rank]) }
    }
  }

  expect seen.size == place_count * 5 * 13 and not seen.has(0)
}
