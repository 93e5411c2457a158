import random
import ./notation
import ./plain_search { PlainSolver }
import ./samples { can_be_won, game_of, played, small_game, tight_game }

const plenty = 1_000_000_000
const roomy_table = 12

fn expect_right(verdict: Verdict, game: Game, edit known: Map<Game, Bool>) {
  match verdict {
    :won(win) => expect played(game, win.moves).is_won()
    :dead_end => expect not can_be_won(game, edit known)
    :cut_short => panic("the budget was large enough")
  }
}

fn reach(game: Game, edit seen: Set<Game>) {
  if seen.has(game) { return }
  seen.add(game)
  for move in game.legal_moves() { reach(played(game, [move]), edit seen) }
}

fn key_of(game: Game) -> u64 { Position<rules.max_seats>.of(game).key }

test "it finds a win just when a plain search does" (seed: u64) {
  game = small_game(seed)
  var solver = Solver.new(roomy_table), known = Map<Game, Bool>()
  expect_right(solver.solve(game, plenty), game, edit known)
}

test "it's right with each boat, whatever it has learned with another" (seed: u64) {
  var solver = Solver.new(roomy_table), known = Map<Game, Bool>()
  for seats in [1, 2, 3, 4, 1] {
    game = tight_game(seed).with_seats(seats)
    expect_right(solver.solve(game, plenty), game, edit known)
  }
}

test "the tight games include some that need each size of boat, and some that none wins" {
  var solver = Solver.new(roomy_table)
  needs = List.filled_by(
    100,
    seed => [1, 2, 3, 4].first_where(seats => {
      solver.solve(tight_game(u64(seed)).with_seats(seats), plenty) is :won(_)
    }) else 0,
  )
  expect [0, 1, 2, 3, 4].all(seats => needs.count(need => need == seats) >= 5)
}

test "the shuffles that it gives up on are lost even if every move to the boat is tried" {
  var solver = Solver.new(roomy_table), losses = 0
  for seed in 1..=300 {
    game = Game.shuffled(u64(seed))
    if solver.solve(game, 3000) is not :dead_end { continue }
    var known = Map<Game, Bool>()
    expect not can_be_won(game, edit known)
    losses += 1
  }

  expect losses == 48
}

// A search that forgets nearly everything takes exponential time, so these games are smaller.
test "it's still right with a single bucket" (seed: u64) {
  game = small_game(seed, card_count: 9)
  var solver = Solver.new(0), known = Map<Game, Bool>()
  expect_right(solver.solve(game, plenty), game, edit known)
}

// Plays at random and searches at each point, keeping the dead ends as hints do.
fn expect_plain_answers(start: Game, index_bits: buckets.IndexBits, budget: Int, seed: u64) {
  var solver = Solver.new(index_bits), plain = PlainSolver.new(index_bits)
  var game = start, generator = random.new(seed)
  for _ in 0..4 {
    expect solver.solve(game, budget) == plain.solve(game, budget)
    expect solver.examined == plain.examined
    for _ in 0..generator.below(4) {
      if generator.choice(game.legal_moves()) is some(move) { game = played(game, [move]) }
    }
  }
}

test "on small games, it gives the plain search's verdicts, lines and counts" (seed: u64) {
  expect_plain_answers(small_game(seed), Int(seed % 6), 400, seed)
}

test "on any shuffle, it gives the plain search's verdicts, lines and counts" (seed: u64) {
  expect_plain_answers(Game.shuffled(seed), Int(seed % 6), 400, seed)
}

test "with a larger boat, it gives the plain search's verdicts, lines and counts" (seed: u64) {
  game = if seed % 2 == 0 { tight_game(seed) } else { Game.shuffled(seed) }
  expect_plain_answers(game.with_seats(2 + Int(seed % 3)), Int(seed % 5), 200, seed)
}

test "it agrees with the plain search on real deals that overflow the table" {
  expect_plain_answers(Game.shuffled(each(u64(5), 6, 98, 220)), 8, 8000, 0)
}

test "the small games include wins and losses that take some finding" {
  var solver = Solver.new(roomy_table), wins = 0, losses = 0
  for seed in 0..100 {
    verdict = solver.solve(small_game(u64(seed)), plenty)
    if solver.examined < 30 { continue }
    if verdict is :dead_end { losses += 1 } else { wins += 1 }
  }

  expect wins >= 10 and losses >= 10
}

fn expect_only_true_dead_ends(game: Game) {
  var known = Map<Game, Bool>(), games = Set<Game>()
  reach(game, edit games)
  winnable = games.filter(each => can_be_won(each, edit known)).map(each => key_of(each))

  var solver = Solver.new(roomy_table)
  whole = solver.solve(game, plenty)
  needed = solver.examined
  for budget in 0..needed by 1 + needed / 20 {
    solver.forget()
    expect solver.solve(game, budget) == :cut_short and solver.examined == budget
    expect not winnable.any(key => solver.dead_ends.has(key))
    expect solver.solve(game, plenty) == whole
  }
}

test "wherever a search is cut short, the table holds only true dead ends" (seed: u64) {
  expect_only_true_dead_ends(small_game(seed))
  expect_only_true_dead_ends(tight_game(seed).with_seats(2 + Int(seed % 3)))
}

test "a budget that's just enough gives a verdict, and one less doesn't" (seed: u64) {
  game = small_game(seed)
  var solver = Solver.new(roomy_table)
  whole = solver.solve(game, plenty)
  needed = solver.examined
  solver.forget()
  expect solver.solve(game, needed) == whole
  solver.forget()
  expect solver.solve(game, needed - 1) == :cut_short
}

test "a dead end is remembered until it's forgotten" {
  var solver = Solver.new(roomy_table)
  game = game_of(5, 5, ["995", "995", "5"])
  expect solver.solve(game, plenty) == :dead_end and solver.examined > 1
  expect solver.solve(game, plenty) == :dead_end and solver.examined == 0
  solver.forget()
  expect solver.solve(game, plenty) == :dead_end and solver.examined > 1
}

test "a dead end's work is the number of positions examined for it" {
  var solver = Solver.new(0)
  game = game_of(5, 5, ["995", "995", "5"])
  expect solver.solve(game, plenty) == :dead_end

  // Newcomers that took one less push the start out only when it's the cheapest one left.
  more = each(-1, 1)
  for top in 1..=16 {
    solver.dead_ends.record(u64(top) << 24, solver.examined + more)
  }

  expect solver.dead_ends.has(key_of(game)) == (more < 0)
}

test "work that passes its 24 bits is kept as the most that fits" {
  set_time_limit(120s)
  var solver = Solver.new(), game = Game.shuffled(227)
  for word in "4f 4f 7f 9f 5b 5e 5e 7e 7f be 8e 9b".words() {
    typed = notation.parse(word, 1) else panic("it's a move")
    from: rules.Source = if typed.from is :named(source) { source } else { :seat(0) }
    game.play(Move { from, to: typed.to else panic("it has a target") })
  }

  expect solver.solve(game, plenty) == :dead_end and solver.examined > buckets.max_work

  // It's found under its own key, and outlasts newcomers to its bucket that took just one less.
  key = key_of(game)
  for top in 1..=16 {
    solver.dead_ends.record(key ^ (u64(top) << 24), buckets.max_work - 1)
  }

  expect solver.dead_ends.has(key)
}

// The search tries the boat last, so it only wins by a move there if it plays the card under it
// next. That can happen twice in a column, which makes 70 moves.
test "it finds a line of the greatest length that it ever needs" {
  columns = "QKJ2A 2QK78 67323 86T93 T9QJ3 2A54Q 745JQ 9TJ6T 65873 KQA47".words().list()
  game = game_of(5, 2, columns)
  var solver = Solver.new(roomy_table), plain = PlainSolver.new(roomy_table)
  verdict = solver.solve(game, plenty)
  expect verdict is :won(win) and win.moves.size == 70 and played(game, win.moves).is_won()
  expect verdict == plain.solve(game, plenty)
}

test "with four seats, it digs four cards deep" {
  game = game_of(2, 1, ["34567"]).with_seats(4)
  var solver = Solver.new(roomy_table)
  expect solver.solve(game, plenty) is :won(win) and played(game, win.moves).is_won()
  expect solver.solve(game_of(2, 1, ["34567"]).with_seats(3), plenty) == :dead_end
}

test "a game that's already won needs no moves and no budget" {
  var solver = Solver.new(0)
  expect solver.solve(game_of(1, 1, []), 0) is :won(win) and win.moves.is_empty()
}

// A collision looks just like this: the table has a key whose position can in fact be won.
test "a key collision can lose a win, but can't make a false one" (seed: u64) {
  game = small_game(seed)
  var solver = Solver.new(roomy_table), generator = random.new(seed)
  while solver.solve(game, plenty) is :won(win) {
    expect played(game, win.moves).is_won()
    on_the_way = played(game, win.moves[..generator.below(win.moves.size)])
    solver.dead_ends.record(key_of(on_the_way), 1)
  }

  expect solver.solve(game, plenty) == :dead_end
}
