// Lemmas about the packed position.
part of position

proof fn xors_regroup(a: u64, b: u64, c: u64) { claim (a ^ b) ^ c == a ^ (b ^ c) by bits }

spec fn Layout.is_made_up_to(self, game: Game, end: Int) -> Bool {
  every spot in 0..64 {
    @has_at(spot, if spot < end { lying_at(game, spot) } else { none })
  }
}

spec fn Layout.has_at(self, spot: Spot, lying: Lying?) -> Bool {
  opaque
  (every pile in cards.ace..rank_slots { @has_marks(spot, lying, pile) })
    and @has_changes(spot, lying)
}

spec fn Layout.has_marks(self, spot: Spot, lying: Lying?, pile: Rank) -> Bool {
  rank = lying?.rank
  under = lying?.rank_under
  has_bit(@level[pile], spot) == (rank == pile)
    and has_bit(@above[pile], spot) == (rank == cards.rank_above(pile))
    and has_bit(@below[pile], spot) == (rank == cards.rank_below(pile))
    and has_bit(@blocks_flood[pile], spot) == (under == pile or under == cards.rank_above(pile))
    and has_bit(@blocks_ebb[pile], spot) == (under == pile or under == cards.rank_below(pile))
}

spec fn Layout.has_changes(self, spot: Spot, lying: Lying?) -> Bool {
  Lying { rank, rank_under } = lying else return true
  lifted = spot_key(spot, rank)
  @ranks[spot] == rank
    and @level_key[spot] == lifted
    and @rise_key[spot] == lifted ^ pile_key(flood, cards.rank_below(rank)) ^ pile_key(flood, rank)
    and @fall_key[spot] == lifted ^ pile_key(ebb, cards.rank_above(rank)) ^ pile_key(ebb, rank)
    and @stow_key[spot] == lifted ^ spot_key(boat_spot(rank), rank)
    and @played_free[spot]
      == (if rank_under is not none and spot > 0 { bit(spot) | bit(spot - 1) } else { bit(spot) })
    and @stowed_free[spot] == @played_free[spot] | bit(boat_spot(rank))
}

proof fn both_have_bit(a: u64, b: u64, spot: Spot) {
  claim has_bit(a & b, spot) == (has_bit(a, spot) and has_bit(b, spot)) by bits
}

proof fn boat_is_empty(free: u64, game: Game) {
  require are_free_spots(free, game), game.boat.size == 1
  claim seats_with(game, none) == Int(free < bit(first_boat_spot))

  prove (free < bit(first_boat_spot)) == every spot in 50..64 { not has_bit(free, spot) } by bits
}

proof fn free_card_is_known(layout: Layout, game: Game, spot: Spot) {
  require layout.fits(game), is_free(game, spot)
  claim lying_at(game, spot) is not none and layout.has_changes(spot, lying_at(game, spot))
  claim layout.has_marks(spot, lying_at(game, spot), game.flood.rank)
  claim layout.has_marks(spot, lying_at(game, spot), game.ebb.rank)
}

// The spot is a blocker, or lies above one in its column, and that many seats would take them all.
spec fn is_within_reach(blockers: u64, spot: Spot, seats: Int) -> Bool {
  decreases seats

  seats > 0
    and (has_bit(blockers, spot)
      or (spot < first_boat_spot
        and spot % rules.column_height > 0
        and is_within_reach(blockers, spot - 1, seats - 1)))
}

proof fn reach_is_known(
  layout: Layout,
  game: Game,
  index: rules.ColumnIndex,
  depth: Int,
  seats: Int,
) {
  require layout.fits(game), 0 <= depth < game.columns[index].size, 0 <= seats <= rules.max_seats
  decreases seats

  spec blockers = layout.blocks_flood[game.flood.rank] | layout.blocks_ebb[game.ebb.rank]
  spec above = game.columns[index].size - 1 - depth
  claim is_within_reach(blockers, column_spot(index, depth), seats)
    == any on_top in above + 1..=above + seats { winnability.is_wanted(game, index, on_top) }

  if seats == 0 { return }
  spot = column_spot(index, depth)
  prove layout.has_at(spot, lying_at(game, spot))
  if depth > 0 { reach_is_known(layout, game, index, depth - 1, seats - 1) }
}

proof fn stow_is_known(layout: Layout, game: Game, from: Spot) {
  require layout.fits(game), is_free(game, from)

  spec blockers = layout.blocks_flood[game.flood.rank] | layout.blocks_ebb[game.ebb.rank]
  claim is_within_reach(blockers, from, seats_with(game, none))
    == is_step(game, Step { kind: :stow, from })

  if from < first_boat_spot {
    reach_is_known(
      layout,
      game,
      from / rules.column_height,
      from % rules.column_height,
      seats_with(game, none),
    )
  }
}

// How many others of its rank are aboard, if the step's card enters or leaves the boat.
spec fn twins_of(game: Game, step: Step) -> Int {
  aboard = seats_with(game, lying_at(game, step.from)?.rank)
  if step.kind == :stow { aboard } else if step.from >= first_boat_spot { aboard - 1 } else { 0 }
}

proof fn twins_are_counted<room>(layout: Layout, position: Position<room>, step: Step) {
  require layout.fits(position.game), is_step(position.game, step)
  claim layout.twins(position, step) == twins_of(position.game, step)
  claim 0 <= twins_of(position.game, step) < rules.max_seats
  claim layout.ranks[step.from] == lying_at(position.game, step.from)?.rank
}

proof fn step_moves_its_card(game: Game, step: Step) {
  require is_step(game, step)

  spec later = after_move(game, move_of(game, step))
  claim is_free(game, step.from)
    and lying_at(game, step.from)?.rank == rules.moved_card(game, move_of(game, step))?.rank
  claim if step.kind == :stow { step.from < first_boat_spot and seats_with(game, none) > 0 }
  claim later.flood.rank
    == if step.kind == :rise { ranks_above[game.flood.rank] } else { game.flood.rank }
  claim later.ebb.rank
    == if step.kind == :fall { ranks_below[game.ebb.rank] } else { game.ebb.rank }
}

proof fn layout_still_fits(layout: Layout, game: Game, move: Move) {
  require layout.fits(game)
  claim layout.fits(after_move(game, move))

  later = after_move(game, move)
  prove every spot in 0..64 {
    lying_at(later, spot) is none or lying_at(later, spot) == lying_at(game, spot)
  }
}

proof fn free_spots_follow<room>(layout: Layout, position: Position<room>, step: Step) {
  require layout.fits(position.game), is_step(position.game, step)

  spec freed = if step.kind == :stow {
    layout.stowed_free[step.from]
  } else {
    layout.played_free[step.from]
  }

  claim are_free_spots(
    position.free
      ^ (if twins_of(position.game, step) > 0 {
        freed ^ bit(boat_spot(layout.ranks[step.from]))
      } else {
        freed
      }),
    after_move(position.game, move_of(position.game, step)),
  )

  free_card_is_known(layout, position.game, step.from)
  step_moves_its_card(position.game, step)
  winnability.seats_follow(position.game, move_of(position.game, step))
}

// A card that enters the boat adds its number to the key.
proof fn one_twin_more(fewer: Game, more: Game, rank: Rank, highest: Int) {
  require 0 <= highest <= cards.king
  require every each in cards.ace..rank_slots {
    seats_with(more, each) == seats_with(fewer, each) + Int(each == rank)
  }

  decreases highest
  claim boat_key(more, highest)
    == boat_key(fewer, highest)
      ^ (if rank <= highest { number(boat, seats_with(fewer, rank), rank) } else { 0 })

  if highest == 0 { return }
  one_twin_more(fewer, more, rank, highest - 1)
  added = number(boat, seats_with(fewer, rank), rank)
  (lower, twins) = (boat_key(fewer, highest - 1), twins_key(highest, seats_with(fewer, highest)))
  xor_moves_out(lower, twins, added)
  xors_regroup(lower, twins, added)
}

proof fn same_boat(game: Game, later: Game, highest: Int) {
  require 0 <= highest <= cards.king, later.boat == game.boat
  claim boat_key(later, highest) == boat_key(game, highest)
}

// Taking a column's last card takes its number out of the key.
proof fn one_card_less(game: Game, later: Game, index: rules.ColumnIndex, card: Card, count: Int) {
  require 0 <= count <= rules.column_count
  require later.columns[index] + [card] == game.columns[index]
  require every other in 0..rules.column_count {
    other == index or later.columns[other] == game.columns[other]
  }

  decreases count
  claim columns_key(later, count)
    == columns_key(game, count)
      ^ (if index < count { number(index, later.columns[index].size, card.rank) } else { 0 })

  if count == 0 { return }
  one_card_less(game, later, index, card, count - 1)
  left = later.columns[index]
  lifted = number(index, left.size, card.rank)
  prove column_key(index, game.columns[index]) == column_key(index, left) ^ lifted
  xor_moves_out(
    columns_key(game, count - 1),
    column_key(count - 1, later.columns[count - 1]),
    lifted,
  )
}

proof fn same_columns(game: Game, later: Game, count: Int) {
  require 0 <= count <= rules.column_count, later.columns == game.columns
  claim columns_key(later, count) == columns_key(game, count)
}

proof fn key_follows<room>(layout: Layout, position: Position<room>, step: Step) {
  require layout.fits(position.game), is_step(position.game, step)
  claim layout.key_after(position, step)
    == key_from_scratch(after_move(position.game, move_of(position.game, step)))

  game = position.game
  later = after_move(game, move_of(game, step))
  step_moves_its_card(game, step)
  free_card_is_known(layout, game, step.from)
  if rules.moved_card(game, move_of(game, step)) is some(card) {
    if move_of(game, step).from is :column(index) {
      one_card_less(game, later, index, card, rules.column_count)
    } else {
      same_columns(game, later, rules.column_count)
    }
  }

  rank = lying_at(game, step.from)?.rank else return
  twins_are_counted(layout, position, step)
  winnability.seats_follow(game, move_of(game, step))
  if step.kind == :stow {
    one_twin_more(game, later, rank, cards.king)
  } else if step.from >= first_boat_spot {
    one_twin_more(later, game, rank, cards.king)
  } else {
    same_boat(game, later, cards.king)
  }

  (alone, twin) = (number(boat, 0, rank), number(boat, twins_of(game, step), rank))
  prove alone == card_keys[boat][0][rank] and twin == card_keys[boat][twins_of(game, step)][rank]
  xors_cancel(key_parts(game), key_parts(later), spot_key(step.from, rank), alone, twin)
  unfold key_from_scratch(game)
  unfold key_from_scratch(later)
}

data KeyParts { flood: u64, ebb: u64, columns: u64, boat: u64 }

spec fn key_parts(game: Game) -> KeyParts {
  KeyParts {
    flood: number(flood, 0, game.flood.rank),
    ebb: number(ebb, 0, game.ebb.rank),
    columns: columns_key(game, rules.column_count),
    boat: boat_key(game, cards.king),
  }
}

// What each kind of move does to a key, where `lifted` is the number of the card that it takes.
// In the boat, the layout gives that card the number `alone`, and its real one is `twin`.
proof fn xors_cancel(was: KeyParts, now: KeyParts, lifted: u64, alone: u64, twin: u64) {
  spec earlier = was.flood ^ was.ebb ^ was.columns ^ was.boat ^ (alone ^ twin)
  spec later = now.flood ^ now.ebb ^ now.columns ^ now.boat
  spec is_played = (now.columns == was.columns ^ lifted and now.boat == was.boat and twin == alone)
    or (now.columns == was.columns and was.boat == now.boat ^ twin and lifted == alone)
  spec is_stowed = now.columns == was.columns ^ lifted and now.boat == was.boat ^ twin
  spec is_level = now.flood == was.flood and now.ebb == was.ebb
  claim if is_played and now.ebb == was.ebb {
    later == earlier ^ (lifted ^ was.flood ^ now.flood)
  } by bits

  claim if is_played and now.flood == was.flood {
    later == earlier ^ (lifted ^ was.ebb ^ now.ebb)
  } by bits

  claim if is_played and is_level { later == earlier ^ lifted } by bits
  claim if is_stowed and is_level { later == earlier ^ (lifted ^ alone) } by bits
}

proof fn xor_moves_out(a: u64, b: u64, c: u64) {
  claim (a ^ c) ^ b == (a ^ b) ^ c and a ^ b == (a ^ (b ^ c)) ^ c and a ^ 0 == a by bits
}
