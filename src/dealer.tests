import ./samples { played }

fn deal_from(seed: u64, budget: Budget) -> (Deal, List<PassedOver>) {
  var solver = Solver.new(10), passed = List<PassedOver>()
  offered = deal(edit solver, seed, budget, each => passed.push(each))
  (offered, passed)
}

test "the deal is the first that's won, and its moves win" (seed: u64) {
  (offered, passed) = deal_from(seed, 3000)
  expect played(Game.shuffled(offered.seed), offered.win.moves).is_won()
  expect offered.seed == seed +% u64(passed.size) and offered.examined <= 3000
  for at, each in passed {
    expect each.seed == seed +% u64(at)
    if each.reason == :cut_short { expect each.examined == 3000 }
  }

  // Its own seed gives the same deal, whatever was tried before it.
  expect deal_from(offered.seed, 3000) == (offered, [])
}

test "a lost shuffle and one that's too hard are both passed over" {
  (offered, passed) = deal_from(2, 10_000)
  expect offered.seed == 6
  expect passed.map(each => each.reason) == [:dead_end, :cut_short, :cut_short, :dead_end]
}

test "the seeds go round after the last one" {
  expect deal_from(u64.max_value(), 1000).0.seed < 1000
}
