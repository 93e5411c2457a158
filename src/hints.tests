import random
import ./cards
import ./samples { can_be_won, from_boat, from_column, game_of, played, small_game, tight_game }

// Returns the win for the first small game, from this seed on, that has one with one seat. A larger
// boat gets a tight game, since it would hardly ever lose the others.
fn small_win(seed: u64, seats: Int, edit solver: Solver) -> Win {
  var next = seed
  loop {
    game = if seats == 1 { small_game(next) } else { tight_game(next) }
    if solver.solve(game, 1_000_000) is :won(win) { return win.with_seats(seats) }
    next = next +% 1
  }
}

// It takes over the dealer's dead ends, as it does in a real game.
fn small_game_and_adviser(seed: u64, seats: Int, budget: Int) -> (Game, Adviser) {
  var solver = Solver.new(12)
  dealt = small_win(seed, seats, edit solver)
  (dealt.game, Adviser.new(dealt, solver, budget))
}

fn playthrough_of(deal: Game, moves: [Move]) -> Playthrough {
  var playthrough = Playthrough.new(deal)
  for move in moves { playthrough.play(move) }
  playthrough
}

fn Playthrough.with_seats(self, seats: Int) -> Playthrough {
  var changed = copy self
  changed.change_seats(seats)
  changed
}

// Returns it as it was just before a turn, with the boat that it had then.
fn Playthrough.up_to(self, moves_made: Int) -> Playthrough {
  var earlier = @with_seats(4)
  earlier.go_back_to(moves_made)
  earlier.with_seats(@turns[moves_made].game.boat.size)
}

// Returns each point along it at which a hint could be asked for.
fn Playthrough.stages(self) -> List<Playthrough> {
  var stages = List.filled_by(@turns.size, at => @up_to(at))
  if not @game.is_won() { stages.push(self) }
  stages
}

// A move to the boat is among a player's choices one time in `odds`, or if there's no other.
table BoatUse | odds: Int {
  // This soon fills the boat and loses, which gives hints a way back to find.
  freely      | 1
  // This gets further, by lines that often need several seats.
  sometimes   | 4
  // This lets the boat empty again, so that a smaller one fits.
  seldom      | 8
}

// Plays from the deal at random, and stops early only if no move is left.
fn random_play(
  deal: Game,
  edit generator: random.Rng,
  boat_use: BoatUse,
  changes_seats: Bool = false,
  most_moves: Int = 100,
) -> Playthrough {
  var playthrough = Playthrough.new(deal)
  for _ in 0..most_moves {
    if changes_seats {
      playthrough.change_seats(max(playthrough.game.fewest_seats(), 1 + generator.below(4)))
    }

    moves = playthrough.game.legal_moves()
    preferred = moves.filter(move => move.to != :boat or generator.below(boat_use.odds) == 0)
    move = generator.choice(preferred) else generator.choice(moves) else break
    playthrough.play(move)
  }

  playthrough
}

// Tries every number of moves to undo, and returns those that leave a win with the present boat.
fn ways_back(playthrough: Playthrough, edit known: Map<Game, Bool>) -> List<Int> {
  turns = playthrough.turns
  seats = playthrough.game.boat.size
  List.filled_by(turns.size, at => at + 1).filter(back => {
    earlier = turns[turns.size - back].game
    earlier.boat.first_items(seats).count(card => card is not none) == earlier.cards_aboard()
      and can_be_won(earlier.with_seats(seats), edit known)
  })
}

// What makes a hint true, by a plain search that shares nothing with the adviser.
fn expect_true(hint: Hint, playthrough: Playthrough, edit known: Map<Game, Bool>) {
  game = playthrough.game
  ways = ways_back(playthrough, edit known)
  if hint is :play(move) { expect can_be_won(played(game, [move]), edit known) }
  if hint is :lost(_) | :lost_within(_) { expect not can_be_won(game, edit known) }
  if hint is :lost(back) { expect ways.first() == back }
  if hint is :lost_within(back) | :unsure(back) { expect ways.has(back) }
}

// Asks for a hint at each stage in turn, expects it to be true, and returns them all.
fn true_hints(edit adviser: Adviser, stages: [Playthrough]) -> List<Hint> {
  var known = Map<Game, Bool>(), hints = List<Hint>()
  for stage in stages {
    hint = adviser.hint(stage)
    expect_true(hint, stage, edit known)
    hints.push(hint)
  }

  hints
}

fn true_hints_with_one_boat(seed: u64, seats: Int, budget: Int) -> List<Hint> {
  var (deal, adviser) = small_game_and_adviser(seed, seats, budget)
  var generator = random.new(seed)
  true_hints(edit adviser, random_play(deal, edit generator, :freely).stages())
}

// The boat keeps changing, and at each stage there's a hint with each size that fits.
fn true_hints_with_every_boat(seed: u64, budget: Int) -> List<Hint> {
  var (deal, adviser) = small_game_and_adviser(seed, 4, budget)
  var generator = random.new(seed), stages = List<Playthrough>()
  for stage in random_play(deal, edit generator, :seldom, changes_seats: true).stages() {
    for seats in stage.game.fewest_seats()..=4 { stages.push(stage.with_seats(seats)) }
  }

  true_hints(edit adviser, stages)
}

fn is_exact(hint: Hint) -> Bool { hint is :play(_) | :lost(_) }

test "a hint keeps the win, or names the very move that lost it" (seed: u64) {
  expect true_hints_with_one_boat(seed, each(1..=4), 1_000_000_000).all(is_exact)
}

test "with too small a budget, what a hint says is still true" (seed: u64) {
  _ = true_hints_with_one_boat(seed, each(1..=4), each(0, 5, 20))
}

test "whatever boats came before, a hint is exact for the present one" (seed: u64) {
  expect true_hints_with_every_boat(seed, 1_000_000_000).all(is_exact)
}

test "whatever boats came before, what a hint says on a small budget is true" (seed: u64) {
  _ = true_hints_with_every_boat(seed, each(0, 2, 5))
}

// Each hint has its own budget here, since a real game's positions differ widely in their cost.
test "as play goes on, no hint goes back past a game that an earlier one vouched for" (seed: u64) {
  var (deal, adviser) = small_game_and_adviser(seed, each(1..=4), 0)
  var generator = random.new(seed), safe_moves = 0
  playthrough = random_play(deal, edit generator, :freely)
  for made, turn in playthrough.turns {
    adviser.budget = [0, 5, 1_000_000][generator.below(3)]
    kept_moves = match adviser.hint(playthrough.up_to(made)) {
      :play(advised) => made + Int(turn.move == advised)
      :lost(back) | :lost_within(back) | :unsure(back) => made - back
    }

    expect kept_moves >= safe_moves
    safe_moves = kept_moves
  }
}

// Fails unless each hint gives a move, and returns them.
fn follow_hints(edit adviser: Adviser, start: Playthrough) -> List<Move> {
  var playthrough = copy start, moves = List<Move>()
  while not playthrough.game.is_won() {
    :play(move) = adviser.hint(playthrough) else panic("a hint gave no move")
    moves.push(move)
    playthrough.play(move)
  }

  moves
}

test "following the hints wins, with no budget left for them" (seed: u64) {
  var (deal, adviser) = small_game_and_adviser(seed, each(1..=4), 1_000_000)
  playthrough = playthrough_of(deal, [deal.legal_moves().last() else panic("it can be won")])
  if adviser.hint(playthrough) is not :play(_) { return }
  adviser.budget = 0
  expect played(playthrough.game, follow_hints(edit adviser, playthrough)).cards_left() == 0
}

// Once the ebb has fallen to the 4, the 6 and the 5 both have to wait for the 4 under them.
test "a game that's known to be lost with one seat is won with two" {
  game = game_of(3, 5, ["465", "4"])
  playthrough = playthrough_of(game, [from_column(2, :ebb)])
  var solver = Solver.new(12)
  :won(dealt) = solver.solve(game, 1000) else panic("it can be won")
  expect solver.solve(playthrough.game, 1000) == :dead_end

  var adviser = Adviser.new(dealt.with_seats(2), solver, 1000)
  expect adviser.hint(playthrough.with_seats(2)) == :play(from_column(1, :boat))
}

// The 8 strands any 7 that hasn't been played.
fn rescued_deal() -> Win {
  to_flood = [2, 1, 1, 5, 3, 4].map(number => from_column(number, :flood))
  Win.of(game_of(3, 5, ["465", "4", "7", "8", "7"]), to_flood + [from_column(1, :ebb)])
    else panic("these win")
}

// With one seat, the first move loses that deal. The rest save it with a second.
fn rescue() -> List<Move> {
  stows = [from_column(2, :ebb), from_column(1, :boat), from_column(1, :boat)]
  stows + [from_column(1, :flood), from_boat(:flood, seat: 0), from_boat(:flood, seat: 1)]
}

fn with_two_seats(moves: [Move]) -> Playthrough {
  playthrough_of(rescued_deal().game.with_seats(2), moves)
}

test "a hint goes back no further than a game that a larger boat saved" {
  stranded = with_two_seats(rescue() + [from_column(3, :flood), from_column(4, :flood)])
  var adviser = Adviser.new(rescued_deal(), Solver.new(12), 1000)
  expect adviser.hint(stranded.up_to(2).with_seats(1)) == :lost(2)

  // One position is enough to show that the game is lost, but not that the saved one is won.
  adviser.budget = 1
  expect adviser.hint(stranded.with_seats(1)) == :lost_within(8)
  adviser.budget = 1000
  expect adviser.hint(stranded.with_seats(1)) == :lost(1)
}

// Random play hardly ever saves a game and loses it again, so this tries every way to go on.
test "whatever follows a rescue, what a hint says with one seat is true" {
  budget = each(0, 1, 2, 3, 1000)
  var lines: List<List<Move>> = [rescue()], known = Map<Game, Bool>()
  while lines.pop() is some(moves) {
    playthrough = with_two_seats(moves)
    game = playthrough.game
    for move in game.legal_moves() { lines.push(moves + [move]) }
    if game.is_won() or game.fewest_seats() > 1 { continue }
    var adviser = Adviser.new(rescued_deal(), Solver.new(4), budget)
    hint = adviser.hint(playthrough.with_seats(1))
    expect_true(hint, playthrough.with_seats(1), edit known)
    if budget == 1000 { expect is_exact(hint) }
  }
}

// A budget that's too small for many of a real deal's positions.
const scant_budget = 300

// Returns an adviser for the first shuffle, from this seed on, that's won within that budget.
fn real_adviser(seed: u64) -> Adviser {
  var solver = Solver.new(8), next = seed
  loop {
    solver.forget()
    if solver.solve(Game.shuffled(next), scant_budget) is :won(dealt) {
      return Adviser.new(dealt, solver, scant_budget)
    }

    next = next +% 1
  }
}

// Returns from one to six random moves of the adviser's deal.
fn opening(adviser: Adviser, seats: Int, edit generator: random.Rng) -> Playthrough {
  deal = adviser.wins.solution.game.with_seats(seats)
  length = 1 + generator.below(6)
  random_play(deal, edit generator, :seldom, most_moves: length)
}

test "the hints follow a win of my boat, or else of the smallest that finds one" (seed: u64) {
  var adviser = real_adviser(seed), generator = random.new(seed)
  playthrough = opening(adviser, each(2..=4), edit generator)
  game = playthrough.game
  if adviser.wins.solution.resumed_at(game) is not none { return }
  for seats in [game.boat.size] + [1, 2, 3].filter(n => game.fewest_seats() <= n < game.boat.size) {
    var solver = Solver.new(8)
    verdict = solver.solve(game.with_seats(seats), scant_budget)
    if verdict is :won(win) {
      expect follow_hints(edit adviser, playthrough) == win.moves
      return
    }

    if verdict is :dead_end and seats == game.boat.size {
      expect adviser.hint(playthrough) is :lost(_) | :lost_within(_)
      return
    }
  }

  // That holds even if a smaller boat is sure that it has no win.
  expect adviser.hint(playthrough) is :unsure(_)
}

// Counts the searches that it takes to settle a game, if that's at most twenty.
fn searches_needed(game: Game) -> Int? {
  var solver = Solver.new(12)
  for searches in 1..=20 {
    if solver.solve(game, scant_budget) is not :cut_short { return searches }
  }

  none
}

// The table has room for every dead end here, so those of other searches can only help.
test "asking again gets as far as searching again with my boat, in one more hint" {
  takes_turns = each(false, true)
  var long_waits = 0
  for seed in 0..200 {
    var generator = random.new(u64(seed))
    dealt = real_adviser(1000 * u64(seed)).wins.solution
    var adviser = Adviser.new(dealt, Solver.new(12), scant_budget)
    playthrough = opening(adviser, 2 + seed % 3, edit generator)
    other = opening(adviser, playthrough.game.boat.size, edit generator)
    searches = searches_needed(playthrough.game) else continue
    var hints = 1, asks_about_other = takes_turns
    while adviser.hint(playthrough) is :unsure(_) {
      hints += 1
      expect hints <= searches + 1
      if asks_about_other { asks_about_other = adviser.hint(other) is :unsure(_) }
    }

    if hints >= 4 { long_waits += 1 }
  }

  expect long_waits >= 5
}

fn most_aboard(game: Game, moves: [Move]) -> Int {
  List.filled_by(moves.size + 1, made => played(game, moves[..made]).cards_aboard()).max() else 0
}

// Asks a copy of the adviser, so that it's the next hint each time.
fn next_hint(adviser: Adviser, playthrough: Playthrough, budget: Int) -> Hint {
  var later = copy adviser
  later.budget = budget
  later.hint(playthrough)
}

// The adviser's latest hint had a win from here. This goes back to each earlier game with each boat
// that has room, and from there it also tries every other move.
fn expect_moves_are_kept(adviser: Adviser, reached: Playthrough) {
  var follower = copy adviser
  follower.budget = 0
  var room = most_aboard(reached.game, follow_hints(edit follower, reached))
  for at, turn in reverse reached.turns {
    room = max(room, turn.game.cards_aboard())
    for seats in max(room, turn.game.fewest_seats())..=4 {
      earlier = reached.up_to(at).with_seats(seats)
      for budget in [0, 1000] {
        expect next_hint(adviser, earlier, budget) == :play(turn.move)
      }

      for move in earlier.game.legal_moves() {
        var later = copy earlier
        later.play(move)
        if later.game.is_won() { continue }
        expect next_hint(adviser, later, 0) is :play(_) | :lost(1) | :unsure(1)
      }
    }
  }
}

// Gives each card of a rank its own suit, as in a real pack, unless there are too many of them.
// The samples are all spades, so two seats could hold the same card. A hint may then name either
// seat, but the test below expects the very move that was made.
fn with_suits(game: Game) -> Game? {
  var suited = copy game, used = [0; 14]
  used[game.flood.rank] = 1
  used[game.ebb.rank] = 1
  for edit column in suited.columns {
    for edit card in column {
      card.suit = try cards.Suit.all.get(used[card.rank])
      used[card.rank] += 1
    }
  }

  suited
}

// The budget varies, so a win may be new or known, and may be this game's or an earlier one's.
test "once a hint has a win, the moves that led to it are part of it" (seed: u64) {
  var solver = Solver.new(6), generator = random.new(seed)
  spades = small_win(seed, 4, edit solver)
  dealt = Win.of(with_suits(spades.game) else return, spades.moves) else panic("suits don't matter")
  var adviser = Adviser.new(dealt, solver, 0)
  for _ in 0..3 {
    whole = random_play(dealt.game, edit generator, :sometimes, changes_seats: true)
    reached = whole.up_to(generator.below(whole.turns.size))
    adviser.budget = [0, 5, 1000][generator.below(3)]
    match adviser.hint(reached) {
      :play(_) => expect_moves_are_kept(adviser, reached)
      :lost(back) | :lost_within(back) | :unsure(back) => {
        // Going back along the solution is no new win.
        kept = reached.up_to(reached.turns.size - back).with_seats(reached.game.boat.size)
        if dealt.moves.first_items(kept.turns.size) == kept.turns.map(turn => turn.move) {
          continue
        }

        expect_moves_are_kept(adviser, kept)
      }
    }
  }
}

test "going back along the solution doesn't give up a win that needs a larger boat" {
  playthrough = with_two_seats(rescue())
  var adviser = Adviser.new(rescued_deal(), Solver.new(4), 1000)
  expect adviser.hint(playthrough) is :play(_)
  expect adviser.hint(playthrough.up_to(1).with_seats(1)) == :lost(1)
  adviser.budget = 0
  expect adviser.hint(playthrough.up_to(1)) == :play(rescue()[1])
  expect adviser.hint(playthrough.up_to(0)) == :play(rescue()[0])
}

test "a move from the solution is another win, but the one that a search found is still known" {
  playthrough = with_two_seats(rescue())
  var adviser = Adviser.new(rescued_deal(), Solver.new(4), 1000)
  found = adviser.hint(playthrough.up_to(2))
  adviser.budget = 0
  solution = Hint.play(rescued_deal().moves[0])
  expect adviser.hint(playthrough.up_to(0).with_seats(1)) == solution
  expect adviser.hint(playthrough.up_to(0)) == solution
  expect found is :play(_) and adviser.hint(playthrough.up_to(2)) == found
}
