test "a shuffle has each of the 52 cards once" (seed: u64) {
  pack = shuffled_pack(seed)
  expect pack.size == 52 and Set.of(pack.map(card => card.name())).size == 52
}

test "the next seed gives another shuffle" (seed: u64) {
  expect shuffled_pack(seed) != shuffled_pack(seed +% 1)
}

test "ranks go round the corner" {
  expect rank_above(king) == ace and rank_below(ace) == king
  expect rank_above(7) == 8 and rank_below(7) == 6
}
