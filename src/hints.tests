import random
import ./samples { can_be_won, played, small_game }

// Returns the win for the first small game, from this seed on, that has one.
fn small_win(seed: u64) -> Win {
  var solver = Solver.new(12), next = seed
  loop {
    if solver.solve(small_game(next), 1_000_000) is :won(win) { return win }
    next = next +% 1
  }
}

// Plays at random until no move is left, and asks for a hint before each.
fn wander(seed: u64, budget: Int, check: fn(Hint, [Game], Game)) {
  dealt = small_win(seed)
  var adviser = Adviser.new(dealt, Solver.new(12), budget), generator = random.new(seed)
  var history = List<Game>(), game = dealt.game
  while not game.is_won() {
    check(adviser.hint(history, game), history, game)
    move = generator.choice(game.legal_moves()) else break
    history.push(game)
    game = played(game, [move])
  }
}

test "a hint keeps the win, or names the very move that lost it" (seed: u64) {
  var known = Map<Game, Bool>()
  wander(seed, 1_000_000_000, (hint, history, game) => match hint {
    :play(move) => expect can_be_won(played(game, [move]), edit known)
    :lost(back) => {
      expect can_be_won(history[history.size - back], edit known)
      expect not can_be_won(history.get(history.size - back + 1) else game, edit known)
    }
    :lost_within(_) | :unsure(_) => panic("the budget was large enough")
  })
}

test "with too small a budget, what a hint says is still true" (seed: u64) {
  var known = Map<Game, Bool>()
  wander(seed, each(0, 5, 20), (hint, history, game) => {
    if hint is :play(move) { expect can_be_won(played(game, [move]), edit known) }
    if hint is :lost(_) | :lost_within(_) { expect not can_be_won(game, edit known) }
    if hint is :lost(back) | :lost_within(back) | :unsure(back) {
      expect can_be_won(history[history.size - back], edit known)
    }
  })
}

// Each hint has its own budget here, since a real game's positions differ widely in their cost.
test "as play goes on, no hint goes back past a game that an earlier one vouched for" (seed: u64) {
  dealt = small_win(seed)
  var adviser = Adviser.new(dealt, Solver.new(12), 0), generator = random.new(seed)
  var history = List<Game>(), game = dealt.game, safe_moves = 0
  while generator.choice(game.legal_moves()) is some(move) {
    adviser.budget = [0, 5, 1_000_000][generator.below(3)]
    kept_moves = match adviser.hint(history, game) {
      :play(advised) => history.size + Int(move == advised)
      :lost(back) | :lost_within(back) | :unsure(back) => history.size - back
    }

    expect kept_moves >= safe_moves
    safe_moves = kept_moves
    history.push(game)
    game = played(game, [move])
  }
}

test "following the hints wins, with no budget left for them" (seed: u64) {
  dealt = small_win(seed)
  var adviser = Adviser.new(dealt, Solver.new(12), 1_000_000)
  var history: List<Game> = [dealt.game]
  var game = played(dealt.game, [dealt.game.legal_moves().last() else panic("it can be won")])
  if adviser.hint(history, game) is not :play(_) { return }
  adviser.budget = 0
  while not game.is_won() {
    :play(move) = adviser.hint(history, game) else panic("the win was lost")
    history.push(game)
    game = played(game, [move])
  }

  expect game.cards_left() == 0
}
