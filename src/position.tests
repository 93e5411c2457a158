import ./plain_search { moves_to_try, plain_key }
import ./samples { from_column, game_of, small_game }

fn steps_of<room>(layout: Layout, position: Position<room>) -> List<Step> {
  Kind.all.flat_map(kind => layout.steps(position, kind).list())
}

fn moves_of<room>(game: Game) -> List<Move> {
  steps_of(Layout.of(game), Position<room>.of(game)).map(step => step.move(game))
}

fn parts_of<room>(position: Position<room>) -> (u64, u64, Rank, Rank, Tally<room>) {
  (position.key, position.free, position.flood, position.ebb, position.tally)
}

// A hint's search starts in the middle of a game, so each position also gets a layout of its own.
fn expect_to_follow<room>(start: Game, seed: u64) {
  layout = Layout.of(start)
  var game = start, position = Position<room>.of(start), generator = random.new(seed)
  loop {
    steps = steps_of(layout, position)
    expect steps.map(step => step.move(game)) == moves_to_try(game)
    expect moves_of<room>(game) == moves_to_try(game)
    for kind in Kind.all {
      first = layout.steps(position, kind).first().map(each => layout.key_after(position, each))
      expect layout.first_key(position, kind) == (first else position.key)
    }

    step = generator.choice(steps) else break
    key = layout.key_after(position, step)
    position = layout.after(position, step)
    game.play(step.move(game))
    expect parts_of(position) == parts_of(Position<room>.of(game))
    expect position.key == key and key == plain_key(game)
    expect position.is_won() == game.is_won()
  }
}

test "a position follows the rules, and its running key is the one from scratch" (seed: u64) {
  expect_to_follow<1>(Game.shuffled(seed), seed)
  expect_to_follow<1>(small_game(seed), seed)
}

test "so does a position with a larger boat" (seed: u64) {
  seats = each(2..=4)
  expect_to_follow<4>(Game.shuffled(seed).with_seats(seats), seed)
  expect_to_follow<4>(small_game(seed).with_seats(seats), seed)
}

test "each twin counts in the key, down to the last of four" {
  expect_to_follow<4>(game_of(7, 1, ["89999"]).with_seats(4), 0)
  keys = List.filled_by(5, twins => {
    var game = game_of(5, 5, []).with_seats(4)
    for seat in 0..twins { game.boat[seat] = samples.spade(9) }
    Position<4>.of(game).key
  })

  expect Set.of(keys).size == 5
}

test "a move to the boat digs no deeper than the empty seats allow" {
  seats = each(1..=4)
  game = game_of(5, 5, ["59", "599", "5999", "59999", "99999", "9"]).with_seats(seats)
  expect moves_of<4>(game) == List.filled_by(seats, index => from_column(index + 1, :boat))
}

test "moves that change a pile's rank come first, and the boat comes last" {
  expect moves_of<1>(game_of(13, 1, ["KQ", "K", "A", "37"])) == [
    from_column(3, :flood),
    from_column(2, :ebb),
    from_column(2, :flood),
    from_column(3, :ebb),
    from_column(1, :boat),
  ]
}

test "a position is won only when the columns and the boat are empty" {
  var game = game_of(5, 5, ["", "", "", "", "", "", "", "", "", "5"])
  expect not Position<1>.of(game).is_won()
  game.play(from_column(10, :boat))
  expect not Position<1>.of(game).is_won()
  game.play(samples.from_boat(:ebb))
  expect Position<1>.of(game).is_won()
}

test "each rank has a number of its own in each place" {
  var seen = Set<u64>()
  for place in 0..place_count {
    for depth in 0..5 {
      for rank in 1..=13 { seen.add(card_keys[place][depth][rank]) }
    }
  }

  expect seen.size == place_count * 5 * 13 and not seen.has(0)
}
