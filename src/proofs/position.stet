// Lemmas about the packed position.
part of position

proof fn xors_regroup(a: u64, b: u64, c: u64) { claim (a ^ b) ^ c == a ^ (b ^ c) by bits }

proof fn card_is_added(index: rules.ColumnIndex, column: [Card], depth: Int) {
  require 0 <= depth < column.size <= rules.column_height
  claim column_key(index, column[..depth + 1])
    == column_key(index, column[..depth]) ^ number(index, depth, column[depth].rank)
  claim spot_key(column_spot(index, depth), column[depth].rank)
    == number(index, depth, column[depth].rank)
}

spec fn Layout.is_made_up_to(self, game: Game, end: Int) -> Bool {
  every spot in 0..64 {
    @has_at(spot, if spot < end { lying_at(game, spot) } else { none })
  }
}

spec fn Layout.has_at(self, spot: Spot, lying: Lying?) -> Bool {
  opaque
  (every pile in cards.ace..rank_slots { @has_marks(spot, lying, pile) })
    and @has_changes(spot, lying)
}

spec fn Layout.has_marks(self, spot: Spot, lying: Lying?, pile: Rank) -> Bool {
  rank = lying?.rank
  under = lying?.rank_under
  has_bit(@level[pile], spot) == (rank == pile)
    and has_bit(@above[pile], spot) == (rank == cards.rank_above(pile))
    and has_bit(@below[pile], spot) == (rank == cards.rank_below(pile))
    and has_bit(@blocks_flood[pile], spot) == (under == pile or under == cards.rank_above(pile))
    and has_bit(@blocks_ebb[pile], spot) == (under == pile or under == cards.rank_below(pile))
}

spec fn Layout.has_changes(self, spot: Spot, lying: Lying?) -> Bool {
  Lying { rank, rank_under } = lying else return true
  lifted = spot_key(spot, rank)
  @level_key[spot] == lifted
    and @rise_key[spot] == lifted ^ pile_key(flood, cards.rank_below(rank)) ^ pile_key(flood, rank)
    and @fall_key[spot] == lifted ^ pile_key(ebb, cards.rank_above(rank)) ^ pile_key(ebb, rank)
    and @stow_key[spot] == lifted ^ spot_key(boat_spot(rank), rank)
    and @played_free[spot]
      == (if rank_under is not none and spot > 0 { bit(spot) | bit(spot - 1) } else { bit(spot) })
    and @stowed_free[spot] == @played_free[spot] | bit(boat_spot(rank))
}
