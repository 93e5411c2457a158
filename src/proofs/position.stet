// Lemmas about the packed position.
part of position

proof fn xors_regroup(a: u64, b: u64, c: u64) { claim (a ^ b) ^ c == a ^ (b ^ c) by bits }

spec fn Layout.is_made_up_to(self, game: Game, end: Int) -> Bool {
  every spot in 0..64 {
    @has_at(spot, if spot < end { lying_at(game, spot) } else { none })
  }
}

spec fn Layout.has_at(self, spot: Spot, lying: Lying?) -> Bool {
  opaque
  (every pile in cards.ace..rank_slots { @has_marks(spot, lying, pile) })
    and @has_changes(spot, lying)
}

spec fn Layout.has_marks(self, spot: Spot, lying: Lying?, pile: Rank) -> Bool {
  rank = lying?.rank
  under = lying?.rank_under
  has_bit(@level[pile], spot) == (rank == pile)
    and has_bit(@above[pile], spot) == (rank == cards.rank_above(pile))
    and has_bit(@below[pile], spot) == (rank == cards.rank_below(pile))
    and has_bit(@blocks_flood[pile], spot) == (under == pile or under == cards.rank_above(pile))
    and has_bit(@blocks_ebb[pile], spot) == (under == pile or under == cards.rank_below(pile))
}

spec fn Layout.has_changes(self, spot: Spot, lying: Lying?) -> Bool {
  Lying { rank, rank_under } = lying else return true
  lifted = spot_key(spot, rank)
  @level_key[spot] == lifted
    and @rise_key[spot] == lifted ^ pile_key(flood, cards.rank_below(rank)) ^ pile_key(flood, rank)
    and @fall_key[spot] == lifted ^ pile_key(ebb, cards.rank_above(rank)) ^ pile_key(ebb, rank)
    and @stow_key[spot] == lifted ^ spot_key(boat_spot(rank), rank)
    and @played_free[spot]
      == (if rank_under is not none and spot > 0 { bit(spot) | bit(spot - 1) } else { bit(spot) })
    and @stowed_free[spot] == @played_free[spot] | bit(boat_spot(rank))
}

proof fn both_have_bit(a: u64, b: u64, spot: Spot) {
  claim has_bit(a & b, spot) == (has_bit(a, spot) and has_bit(b, spot)) by bits
}

proof fn boat_is_empty(free: u64, game: Game) {
  require are_free_spots(free, game)
  claim (free < bit(first_boat_spot)) == (game.boat[0] is none)

  prove (free < bit(first_boat_spot)) == every spot in 50..64 { not has_bit(free, spot) } by bits
}

proof fn free_card_is_known(layout: Layout, game: Game, spot: Spot) {
  require layout.fits(game), is_free(game, spot)
  claim lying_at(game, spot) is not none and layout.has_changes(spot, lying_at(game, spot))
  claim layout.has_marks(spot, lying_at(game, spot), game.flood.rank)
  claim layout.has_marks(spot, lying_at(game, spot), game.ebb.rank)
}

proof fn step_moves_its_card(game: Game, step: Step) {
  require is_step(game, step)

  spec later = after_move(game, step.move(game))
  claim is_free(game, step.from)
    and lying_at(game, step.from)?.rank == rules.moved_card(game, step.move(game))?.rank
  claim later.flood.rank
    == if step.kind == :rise { ranks_above[game.flood.rank] } else { game.flood.rank }
  claim later.ebb.rank
    == if step.kind == :fall { ranks_below[game.ebb.rank] } else { game.ebb.rank }
}

proof fn layout_still_fits(layout: Layout, game: Game, move: Move) {
  require layout.fits(game)
  claim layout.fits(after_move(game, move))

  later = after_move(game, move)
  prove every spot in 0..64 {
    lying_at(later, spot) is none or lying_at(later, spot) == lying_at(game, spot)
  }
}

proof fn free_spots_follow<room>(layout: Layout, position: Position<room>, step: Step) {
  require layout.fits(position.game), is_step(position.game, step)

  spec freed = if step.kind == :stow {
    layout.stowed_free[step.from]
  } else {
    layout.played_free[step.from]
  }

  claim are_free_spots(position.free ^ freed, after_move(position.game, step.move(position.game)))

  free_card_is_known(layout, position.game, step.from)
}

// Taking a column's last card takes its number out of the key.
proof fn one_card_less(game: Game, later: Game, index: rules.ColumnIndex, card: Card, count: Int) {
  require 0 <= count <= rules.column_count
  require later.columns[index] + [card] == game.columns[index]
  require every other in 0..rules.column_count {
    other == index or later.columns[other] == game.columns[other]
  }

  decreases count
  claim columns_key(later, count)
    == columns_key(game, count)
      ^ (if index < count { number(index, later.columns[index].size, card.rank) } else { 0 })

  if count == 0 { return }
  one_card_less(game, later, index, card, count - 1)
  left = later.columns[index]
  lifted = number(index, left.size, card.rank)
  prove column_key(index, game.columns[index]) == column_key(index, left) ^ lifted
  xor_moves_out(
    columns_key(game, count - 1),
    column_key(count - 1, later.columns[count - 1]),
    lifted,
  )
}

proof fn same_columns(game: Game, later: Game, count: Int) {
  require 0 <= count <= rules.column_count, later.columns == game.columns
  claim columns_key(later, count) == columns_key(game, count)
}

proof fn key_follows<room>(layout: Layout, position: Position<room>, step: Step) {
  require layout.fits(position.game), is_step(position.game, step)
  claim layout.key_after(position, step)
    == key_from_scratch(after_move(position.game, step.move(position.game)))

  game = position.game
  later = after_move(game, step.move(game))
  step_moves_its_card(game, step)
  free_card_is_known(layout, game, step.from)
  if rules.moved_card(game, step.move(game)) is some(card) {
    if step.move(game).from is :column(index) {
      one_card_less(game, later, index, card, rules.column_count)
    } else {
      same_columns(game, later, rules.column_count)
    }
  }

  rank = lying_at(game, step.from)?.rank else return
  xors_cancel(key_parts(game), key_parts(later), spot_key(step.from, rank))
  unfold key_from_scratch(game)
  unfold key_from_scratch(later)
}

data KeyParts { flood: u64, ebb: u64, columns: u64, boat: u64 }

spec fn key_parts(game: Game) -> KeyParts {
  KeyParts {
    flood: number(flood, 0, game.flood.rank),
    ebb: number(ebb, 0, game.ebb.rank),
    columns: columns_key(game, rules.column_count),
    boat: boat_key(game, cards.king),
  }
}

// What each kind of move does to a key, where `lifted` is the number of the card that it takes.
proof fn xors_cancel(was: KeyParts, now: KeyParts, lifted: u64) {
  spec earlier = was.flood ^ was.ebb ^ was.columns ^ was.boat
  spec later = now.flood ^ now.ebb ^ now.columns ^ now.boat
  spec is_played = (now.columns == was.columns ^ lifted and now.boat == was.boat)
    or (now.columns == was.columns and was.boat == lifted and now.boat == 0)
  spec is_stowed = now.columns == was.columns ^ lifted and was.boat == 0
  spec is_level = now.flood == was.flood and now.ebb == was.ebb
  claim if is_played and now.ebb == was.ebb {
    later == earlier ^ (lifted ^ was.flood ^ now.flood)
  } by bits

  claim if is_played and now.flood == was.flood {
    later == earlier ^ (lifted ^ was.ebb ^ now.ebb)
  } by bits

  claim if is_played and is_level { later == earlier ^ lifted } by bits
  claim if is_stowed and is_level { later == earlier ^ (lifted ^ now.boat) } by bits
}

proof fn xor_moves_out(a: u64, b: u64, c: u64) {
  claim (a ^ c) ^ b == (a ^ b) ^ c and a ^ b == (a ^ (b ^ c)) ^ c and a ^ 0 == a by bits
}
