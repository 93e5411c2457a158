import random
import ./cards
import ./samples { can_be_won, from_boat, from_column, game_of, played, small_game, tight_game }

// Returns the win for the first small game, from this seed on, that has one with one seat. A larger
// boat gets a tight game, since it would hardly ever lose the others.
fn small_win(seed: u64, seats: Int, edit solver: Solver) -> Win {
  var next = seed
  loop {
    game = if seats == 1 { small_game(next) } else { tight_game(next) }
    if solver.solve(game, 1_000_000) is :won(win) { return win.with_seats(seats) }
    next = next +% 1
  }
}

// It takes over the dealer's dead ends, as it does in a real game.
fn new_adviser(seed: u64, seats: Int, budget: Int) -> Adviser {
  var solver = Solver.new(12)
  dealt = small_win(seed, seats, edit solver)
  Adviser.new(dealt, solver, budget)
}

// Tries every number of moves to undo, and returns those that leave a win with that many seats.
fn ways_back(history: [Game], seats: Int, edit known: Map<Game, Bool>) -> List<Int> {
  List.filled_by(history.size, at => at + 1).filter(back => {
    earlier = history[history.size - back]
    earlier.boat.first_items(seats).count(card => card is not none) == earlier.cards_aboard()
      and can_be_won(earlier.with_seats(seats), edit known)
  })
}

// What makes a hint true, by a plain search that shares nothing with the adviser.
fn expect_true(hint: Hint, history: [Game], game: Game, edit known: Map<Game, Bool>) {
  ways = ways_back(history, game.boat.size, edit known)
  if hint is :play(move) { expect can_be_won(played(game, [move]), edit known) }
  if hint is :lost(_) | :lost_within(_) { expect not can_be_won(game, edit known) }
  if hint is :lost(back) { expect ways.first() == back }
  if hint is :lost_within(back) | :unsure(back) { expect ways.has(back) }
}

// Plays at random until no move is left, and asks for a hint before each.
fn wander(seed: u64, seats: Int, budget: Int, check: fn(Hint, [Game], Game)) {
  var adviser = new_adviser(seed, seats, budget), generator = random.new(seed)
  var history = List<Game>(), game = adviser.dealt.game
  while not game.is_won() {
    check(adviser.hint(history, game), history, game)
    move = generator.choice(game.legal_moves()) else break
    history.push(game)
    game = played(game, [move])
  }
}

test "a hint keeps the win, or names the very move that lost it" (seed: u64) {
  var known = Map<Game, Bool>()
  wander(seed, each(1..=4), 1_000_000_000, (hint, history, game) => {
    expect_true(hint, history, game, edit known)
    expect hint is :play(_) | :lost(_)
  })
}

test "with too small a budget, what a hint says is still true" (seed: u64) {
  var known = Map<Game, Bool>()
  wander(seed, each(1..=4), each(0, 5, 20), (hint, history, game) => {
    expect_true(hint, history, game, edit known)
  })
}

// Each hint has its own budget here, since a real game's positions differ widely in their cost.
test "as play goes on, no hint goes back past a game that an earlier one vouched for" (seed: u64) {
  var adviser = new_adviser(seed, each(1..=4), 0), generator = random.new(seed)
  var history = List<Game>(), game = adviser.dealt.game, safe_moves = 0
  while generator.choice(game.legal_moves()) is some(move) {
    adviser.budget = [0, 5, 1_000_000][generator.below(3)]
    kept_moves = match adviser.hint(history, game) {
      :play(advised) => history.size + Int(move == advised)
      :lost(back) | :lost_within(back) | :unsure(back) => history.size - back
    }

    expect kept_moves >= safe_moves
    safe_moves = kept_moves
    history.push(game)
    game = played(game, [move])
  }
}

test "following the hints wins, with no budget left for them" (seed: u64) {
  var adviser = new_adviser(seed, each(1..=4), 1_000_000)
  dealt = adviser.dealt
  var history: List<Game> = [dealt.game]
  var game = played(dealt.game, [dealt.game.legal_moves().last() else panic("it can be won")])
  if adviser.hint(history, game) is not :play(_) { return }
  adviser.budget = 0
  while not game.is_won() {
    :play(move) = adviser.hint(history, game) else panic("the win was lost")
    history.push(game)
    game = played(game, [move])
  }

  expect game.cards_left() == 0
}

// Once the ebb has fallen to the 4, the 6 and the 5 both have to wait for the 4 under them.
test "a game that's known to be lost with one seat is won with two" {
  game = game_of(3, 5, ["465", "4"])
  later = played(game, [from_column(2, :ebb)])
  var solver = Solver.new(12)
  :won(dealt) = solver.solve(game, 1000) else panic("it can be won")
  expect solver.solve(later, 1000) == :dead_end

  var adviser = Adviser.new(dealt.with_seats(2), solver, 1000)
  expect adviser.hint([game.with_seats(2)], later.with_seats(2)) == :play(from_column(1, :boat))
}

// Plays at random with a boat that keeps changing, and asks for a hint with each size that fits.
fn wander_with_changes(seed: u64, budget: Int, check: fn(Hint, [Game], Game)) {
  var adviser = new_adviser(seed, 4, budget), generator = random.new(seed)
  var history = List<Game>(), game = adviser.dealt.game
  while not game.is_won() {
    for seats in game.fewest_seats()..=4 {
      check(adviser.hint(history, game.with_seats(seats)), history, game.with_seats(seats))
    }

    game = game.with_seats(max(game.fewest_seats(), 1 + generator.below(4)))

    // Moves to the piles come first, or else the boat would hardly ever empty again.
    moves = game.legal_moves()
    preferred = moves.filter(move => move.to != :boat or generator.below(8) == 0)
    move = generator.choice(preferred) else generator.choice(moves) else break
    history.push(game)
    game = played(game, [move])
  }
}

test "whatever boats came before, a hint is exact for the present one" (seed: u64) {
  var known = Map<Game, Bool>()
  wander_with_changes(seed, 1_000_000_000, (hint, history, game) => {
    expect_true(hint, history, game, edit known)
    expect hint is :play(_) | :lost(_)
  })
}

test "whatever boats came before, what a hint says on a small budget is true" (seed: u64) {
  var known = Map<Game, Bool>()
  wander_with_changes(seed, each(0, 2, 5), (hint, history, game) => {
    expect_true(hint, history, game, edit known)
  })
}

// The 8 strands any 7 that hasn't been played.
fn rescued_deal() -> Win {
  to_flood = [2, 1, 1, 5, 3, 4].map(number => from_column(number, :flood))
  Win.of(game_of(3, 5, ["465", "4", "7", "8", "7"]), to_flood + [from_column(1, :ebb)])
    else panic("these win")
}

// With one seat, the first move loses that deal. The rest save it with a second.
fn rescue() -> List<Move> {
  stows = [from_column(2, :ebb), from_column(1, :boat), from_column(1, :boat)]
  stows + [from_column(1, :flood), from_boat(:flood, seat: 0), from_boat(:flood, seat: 1)]
}

// Plays that deal with two seats, and returns the history and the game.
fn with_two_seats(moves: [Move]) -> (List<Game>, Game) {
  deal = rescued_deal().game.with_seats(2)
  (List.filled_by(moves.size, made => played(deal, moves[..made])), played(deal, moves))
}

test "a hint goes back no further than a game that a larger boat saved" {
  (history, game) = with_two_seats(rescue() + [from_column(3, :flood), from_column(4, :flood)])
  var adviser = Adviser.new(rescued_deal(), Solver.new(12), 1000)
  expect adviser.hint(history[..2], history[2].with_seats(1)) == :lost(2)

  // One position is enough to show that the game is lost, but not that the saved one is won.
  adviser.budget = 1
  expect adviser.hint(history, game.with_seats(1)) == :lost_within(8)
  adviser.budget = 1000
  expect adviser.hint(history, game.with_seats(1)) == :lost(1)
}

// Random play hardly ever saves a game and loses it again, so this tries every way to go on.
test "whatever follows a rescue, what a hint says with one seat is true" {
  budget = each(0, 1, 2, 3, 1000)
  var lines: List<List<Move>> = [rescue()], known = Map<Game, Bool>()
  while lines.pop() is some(moves) {
    (history, game) = with_two_seats(moves)
    for move in game.legal_moves() { lines.push(moves + [move]) }
    if game.is_won() or game.fewest_seats() > 1 { continue }
    var adviser = Adviser.new(rescued_deal(), Solver.new(4), budget)
    hint = adviser.hint(history, game.with_seats(1))
    expect_true(hint, history, game.with_seats(1), edit known)
    if budget == 1000 { expect hint is :play(_) | :lost(_) }
  }
}

// A budget that's too small for many of a real deal's positions.
const scant_budget = 300

// Returns an adviser for the first shuffle, from this seed on, that's won within that budget.
fn real_adviser(seed: u64) -> Adviser {
  var solver = Solver.new(8), next = seed
  loop {
    solver.forget()
    if solver.solve(Game.shuffled(next), scant_budget) is :won(dealt) {
      return Adviser.new(dealt, solver, scant_budget)
    }

    next = next +% 1
  }
}

// Makes a few moves at random with that many seats, and returns the history and the game.
fn opening(deal: Game, seats: Int, edit generator: random.Rng) -> (List<Game>, Game) {
  var history = List<Game>(), game = deal.with_seats(seats)
  for _ in 0..=generator.below(6) {
    moves = game.legal_moves()
    preferred = moves.filter(move => move.to != :boat or generator.below(8) == 0)
    move = generator.choice(preferred) else generator.choice(moves) else break
    history.push(game)
    game = played(game, [move])
  }

  (history, game)
}

// Fails unless each hint gives a move, and returns them.
fn follow_hints(edit adviser: Adviser, history: [Game], start: Game) -> List<Move> {
  var games = copy history[..], game = start, moves = List<Move>()
  while not game.is_won() {
    :play(move) = adviser.hint(games, game) else panic("a hint gave no move")
    moves.push(move)
    games.push(game)
    game = played(game, [move])
  }

  moves
}

test "the hints follow a win of my boat, or else of the smallest that finds one" (seed: u64) {
  var adviser = real_adviser(seed), generator = random.new(seed)
  (history, game) = opening(adviser.dealt.game, each(2..=4), edit generator)
  if adviser.dealt.resumed_at(game) is not none { return }
  for seats in [game.boat.size] + [1, 2, 3].filter(n => game.fewest_seats() <= n < game.boat.size) {
    var solver = Solver.new(8)
    verdict = solver.solve(game.with_seats(seats), scant_budget)
    if verdict is :won(win) {
      expect follow_hints(edit adviser, history, game) == win.moves
      return
    }

    if verdict is :dead_end and seats == game.boat.size {
      expect adviser.hint(history, game) is :lost(_) | :lost_within(_)
      return
    }
  }

  // That holds even if a smaller boat is sure that it has no win.
  expect adviser.hint(history, game) is :unsure(_)
}

// Counts the searches that it takes to settle a game, if that's at most twenty.
fn searches_needed(game: Game) -> Int? {
  var solver = Solver.new(12)
  for searches in 1..=20 {
    if solver.solve(game, scant_budget) is not :cut_short { return searches }
  }

  none
}

// The table has room for every dead end here, so those of other searches can only help.
test "asking again gets as far as searching again with my boat, in one more hint" {
  takes_turns = each(false, true)
  var long_waits = 0
  for seed in 0..200 {
    var generator = random.new(u64(seed))
    dealt = real_adviser(1000 * u64(seed)).dealt
    (history, game) = opening(dealt.game, 2 + seed % 3, edit generator)
    (other_history, other) = opening(dealt.game, game.boat.size, edit generator)
    searches = searches_needed(game) else continue
    var adviser = Adviser.new(dealt, Solver.new(12), scant_budget)
    var hints = 1, asks_about_other = takes_turns
    while adviser.hint(history, game) is :unsure(_) {
      hints += 1
      expect hints <= searches + 1
      if asks_about_other {
        asks_about_other = adviser.hint(other_history, other) is :unsure(_)
      }
    }

    if hints >= 4 { long_waits += 1 }
  }

  expect long_waits >= 5
}

// A game that's played at random with a boat that keeps changing, as far as it will go.
data Walk { games: List<Game>, moves: List<Move> }

fn random_walk(deal: Game, edit generator: random.Rng) -> Walk {
  var walk = Walk { games: [], moves: [] }, game = copy deal
  loop {
    game = game.with_seats(max(game.fewest_seats(), 1 + generator.below(4)))
    moves = game.legal_moves()
    preferred = moves.filter(move => move.to != :boat or generator.below(4) == 0)
    move = generator.choice(preferred) else generator.choice(moves) else return walk
    walk.games.push(game)
    walk.moves.push(move)
    game = played(game, [move])
  }
}

fn most_aboard(game: Game, moves: [Move]) -> Int {
  List.filled_by(moves.size + 1, made => played(game, moves[..made]).cards_aboard()).max() else 0
}

// Asks a copy of the adviser, so that it's the next hint each time.
fn next_hint(adviser: Adviser, history: [Game], game: Game, budget: Int) -> Hint {
  var later = copy adviser
  later.budget = budget
  later.hint(history, game)
}

// The adviser's latest hint had a win for that game of the walk. This goes back to each earlier one
// with each boat that has room, and from there it also tries every other move.
fn expect_walk_is_kept(adviser: Adviser, walk: Walk, reached: Int, game: Game) {
  var follower = copy adviser
  follower.budget = 0
  var room = most_aboard(game, follow_hints(edit follower, walk.games[..reached], game))
  for at in reverse 0..reached {
    room = max(room, walk.games[at].cards_aboard())
    for seats in max(room, walk.games[at].fewest_seats())..=4 {
      earlier = walk.games[at].with_seats(seats)
      for budget in [0, 1000] {
        expect next_hint(adviser, walk.games[..at], earlier, budget) == :play(walk.moves[at])
      }

      for move in earlier.legal_moves() {
        later = played(earlier, [move])
        if later.is_won() { continue }
        hint = next_hint(adviser, walk.games[..at] + [earlier], later, 0)
        expect hint is :play(_) | :lost(1) | :unsure(1)
      }
    }
  }
}

// Gives each card of a rank its own suit, as in a real pack, unless there are too many of them.
fn with_suits(game: Game) -> Game? {
  var suited = copy game, used = [0; 14]
  used[game.flood.rank] = 1
  used[game.ebb.rank] = 1
  for edit column in suited.columns {
    for edit card in column {
      card.suit = try cards.Suit.all.get(used[card.rank])
      used[card.rank] += 1
    }
  }

  suited
}

// The budget varies, so a win may be new or known, and may be this game's or an earlier one's.
test "once a hint has a win, the moves that led to it are part of it" (seed: u64) {
  var solver = Solver.new(6), generator = random.new(seed)
  spades = small_win(seed, 4, edit solver)
  dealt = Win.of(with_suits(spades.game) else return, spades.moves) else panic("suits don't matter")
  var adviser = Adviser.new(dealt, solver, 0)
  for _ in 0..3 {
    walk = random_walk(dealt.game, edit generator)
    reached = generator.below(walk.games.size)
    game = walk.games[reached]
    adviser.budget = [0, 5, 1000][generator.below(3)]
    match adviser.hint(walk.games[..reached], game) {
      :play(_) => expect_walk_is_kept(adviser, walk, reached, game)
      :lost(back) | :lost_within(back) | :unsure(back) => {
        // Going back along the solution is no new win.
        kept = reached - back
        if dealt.moves.first_items(kept) == walk.moves[..kept] { continue }
        expect_walk_is_kept(adviser, walk, kept, walk.games[kept].with_seats(game.boat.size))
      }
    }
  }
}

test "going back along the solution doesn't give up a win that needs a larger boat" {
  (history, game) = with_two_seats(rescue())
  var adviser = Adviser.new(rescued_deal(), Solver.new(4), 1000)
  expect adviser.hint(history, game) is :play(_)
  expect adviser.hint(history[..1], history[1].with_seats(1)) == :lost(1)
  adviser.budget = 0
  expect adviser.hint(history[..1], history[1]) == :play(rescue()[1])
  expect adviser.hint([], history[0]) == :play(rescue()[0])
}

test "a move from the solution is another win, but the one that a search found is still known" {
  (history, _) = with_two_seats(rescue())
  var adviser = Adviser.new(rescued_deal(), Solver.new(4), 1000)
  found = adviser.hint(history[..2], history[2])
  adviser.budget = 0
  solution = Hint.play(rescued_deal().moves[0])
  expect adviser.hint([], history[0].with_seats(1)) == solution
  expect adviser.hint([], history[0]) == solution
  expect found is :play(_) and adviser.hint(history[..2], history[2]) == found
}
