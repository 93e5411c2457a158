// A game packed into bit sets for the search, with its Zobrist key.
//
// Each place where a card can lie is a spot, with a bit of its own: five for each column, and one
// for each rank that the boat can hold. Cards never move between columns, so a layout can work out
// once what each spot's card does to a position, and a move is then two xors. Suits are dropped,
// since no rule looks at them.
//
// The key is the xor of one random number for each card, chosen by its place, its height and its
// rank. So it depends on nothing but the position, and not on where the search began.
part proofs/position

import random
import ./cards { Card, Rank }
import ./rules { Game, Move, Target, after_move }
import ./winning { is_worth_trying }

// The columns' spots come first, each column's from the bottom up.
const first_boat_spot = rules.column_count * rules.column_height

type Spot = Int where 0 <= it < 64

// No card lies here, so a step from it changes nothing.
const unused_spot = 63

// `free` has the spots of the last card of each column, and of the boat's card.
pub type Position {
  pub readonly key: u64,
  free: u64,
  flood: Rank,
  ebb: Rank,
  // The game that this stands for.
  pub readonly game: ProofOnly<Game>,
}
  // The running key always equals the one computed from scratch.
  claim @key == key_from_scratch(@game)
  claim are_free_spots(@free, @game) and @flood == @game.flood.rank and @ebb == @game.ebb.rank

pub fn Position.of(game: Game) -> Position {
  require game.boat.size == 1
  claim result.game == game

  var key = pile_key(flood, game.flood.rank) ^ pile_key(ebb, game.ebb.rank), free: u64 = 0
  for index, column in game.columns {
    invariant key == piles_key(game) ^ columns_key(game, index)
    invariant every spot in 0..64 {
      has_bit(free, spot) == (spot < index * rules.column_height and is_free(game, spot))
    }

    for depth, card in column {
      invariant key
        == piles_key(game) ^ columns_key(game, index) ^ column_key(index, column[..depth])

      proof {
        xors_regroup(
          piles_key(game) ^ columns_key(game, index),
          column_key(index, column[..depth]),
          number(index, depth, card.rank),
        )
      }

      key ^= spot_key(column_spot(index, depth), card.rank)
    }

    proof xors_regroup(piles_key(game), columns_key(game, index), column_key(index, column))

    if not column.is_empty() { free |= bit(column_spot(index, column.size - 1)) }
  }

  if game.boat[0] is some(card) {
    key ^= spot_key(boat_spot(card.rank), card.rank)
    free |= bit(boat_spot(card.rank))
  }

  Position { key, free, flood: game.flood.rank, ebb: game.ebb.rank, game: proof_only(game) }
}

pub inline fn Position.is_won(self) -> Bool {
  claim result == rules.is_cleared(@game)

  @free == 0
}

// The kinds of move, in the order that the search tries them. Playing level cards first would use
// up ranks that a pile needs later, and takes over three times as many positions.
pub table Kind | to: Target {
  rise         | :flood
  fall         | :ebb
  level_flood  | :flood
  level_ebb    | :ebb
  stow         | :boat
}

pub data Step { kind: Kind, from: Spot }

pub fn Step.move(self) -> Move {
  Move {
    from: if @from >= first_boat_spot { :seat(0) } else { :column(@from / rules.column_height) },
    to: @kind.to,
  }
}

const rank_slots = cards.king + 1

type ByRank<T> = [T; rank_slots]
type BySpot = [u64; 64]

// What the search needs to know about the cards of one game, and of those that it leads to.
pub type Layout {
  // By a pile's rank, the spots of the cards that it takes.
  level: ByRank<u64> = [0; rank_slots],
  above: ByRank<u64> = [0; rank_slots],
  below: ByRank<u64> = [0; rank_slots],
  // By a pile's rank, the spots of the cards that lie on one that it takes.
  blocks_flood: ByRank<u64> = [0; rank_slots],
  blocks_ebb: ByRank<u64> = [0; rank_slots],
  // By spot, what moving its card does to the key.
  rise_key: BySpot = [0; 64],
  fall_key: BySpot = [0; 64],
  level_key: BySpot = [0; 64],
  stow_key: BySpot = [0; 64],
  // By spot, what moving its card to a pile or to the boat does to the free spots.
  played_free: BySpot = [0; 64],
  stowed_free: BySpot = [0; 64],
}

pub fn Layout.empty() -> Layout { Layout {} }

pub fn Layout.of(game: Game) -> Layout {
  claim result.fits(game)

  var layout = Layout {}
  for index, column in game.columns {
    for depth, card in column {
      invariant layout.is_made_up_to(game, index * rules.column_height + depth)

      under = if depth > 0 { column[depth - 1].rank } else { none }
      layout.add(column_spot(index, depth), card.rank, under)
    }
  }

  for rank in cards.ace..cards.king + 1 {
    invariant layout.is_made_up_to(game, first_boat_spot + rank - cards.ace)

    layout.add(boat_spot(rank), rank, none)
  }

  layout
}

fn Layout.add(edit self, spot: Spot, rank: Rank, rank_under: Rank?) {
  proved require @has_at(spot, none) and (rank_under is none or spot > 0)
  claim @has_at(spot, Lying { rank, rank_under })
  claim every other in 0..64 {
    every lying: Lying? {
      if other != spot and (old self).has_at(other, lying) { @has_at(other, lying) }
    }
  }

  (below, above) = (cards.rank_below(rank), cards.rank_above(rank))
  mark(edit @level, rank, spot)
  mark(edit @above, below, spot)
  mark(edit @below, above, spot)

  lifted = spot_key(spot, rank)
  @level_key[spot] = lifted
  @rise_key[spot] = lifted ^ pile_key(flood, below) ^ pile_key(flood, rank)
  @fall_key[spot] = lifted ^ pile_key(ebb, above) ^ pile_key(ebb, rank)
  @stow_key[spot] = lifted ^ spot_key(boat_spot(rank), rank)

  @played_free[spot] = bit(spot)
  if rank_under is some(under) {
    @played_free[spot] |= bit(spot - 1)
    mark(edit @blocks_flood, under, spot)
    mark(edit @blocks_flood, cards.rank_below(under), spot)
    mark(edit @blocks_ebb, under, spot)
    mark(edit @blocks_ebb, cards.rank_above(under), spot)
  }

  @stowed_free[spot] = @played_free[spot] | bit(boat_spot(rank))
}

fn mark(edit spots: ByRank<u64>, pile: Rank, spot: Spot) {
  claim every rank in 0..rank_slots {
    every each in 0..64 {
      has_bit(spots[rank], each)
        == (has_bit((old spots)[rank], each) or (rank == pile and each == spot))
    }
  }

  spots[pile] |= bit(spot)
}

// Returns every legal move of that kind, except that one to the boat has to free a card which a
// pile would take at once. That loses no win, since any other move to the boat can wait until the
// card under it is wanted, or else isn't needed.
pub inline fn Layout.steps(self, position: Position, kind: Kind) -> Steps {
  proved require @fits(position.game)
  claim result.kind == kind
  claim every from in 0..64 {
    result.has(from) == is_step(position.game, Step { kind, from })
  }

  wanted = match kind {
    :rise => @above[position.flood]
    :fall => @below[position.ebb]
    :level_flood => @level[position.flood]
    :level_ebb => @level[position.ebb]
    :stow => {
      // This is all ones if the boat is empty. A branch here would often be mispredicted.
      if_empty = u64(0) -% u64(position.free < bit(first_boat_spot))
      (@blocks_flood[position.flood] | @blocks_ebb[position.ebb]) & if_empty
    }
  }

  proof boat_is_empty(position.free, position.game)
  prove every from in 0..64 {
    has_bit(position.free & wanted, from) == is_step(position.game, Step { kind, from })
  } by {
    both_have_bit(position.free, wanted, from)
    if is_free(position.game, from) { free_card_is_known(self, position.game, from) }
  }

  Steps { kind, spots: position.free & wanted }
}

pub type Steps { pub readonly kind: Kind, spots: u64 }

pub spec fn Steps.has(self, from: Int) -> Bool { has_bit(@spots, from) }

pub Steps is Iterator {
  inline fn next(edit self) -> Step? {
    claim @kind == old @kind
    claim if result is some(step) { step.kind == @kind and (old self).has(step.from) }
    claim every from in 0..64 {
      @has(from) == ((old self).has(from) and result?.from != from)
    }

    claim if result is none {
      every from in 0..64 { not @has(from) }
    }

    if @spots == 0 { return none }
    from = @spots.trailing_zeros()
    @spots &= @spots - 1
    Step { kind: @kind, from }
  }
}

// Lets the search look a position up without building it.
pub inline fn Layout.key_after(self, position: Position, step: Step) -> u64 {
  position.key ^ match step.kind {
    :rise => @rise_key[step.from]
    :fall => @fall_key[step.from]
    :level_flood | :level_ebb => @level_key[step.from]
    :stow => @stow_key[step.from]
  }
}

// Returns the key after the first step of that kind, or the position's own if there's none.
pub inline fn Layout.first_key(self, position: Position, kind: Kind) -> u64 {
  proved require @fits(position.game)

  from = (@steps(position, kind).spots | bit(unused_spot)).trailing_zeros()
  @key_after(position, Step { kind, from })
}

pub inline fn Layout.after(self, position: Position, step: Step) -> Position {
  proved require @fits(position.game) and is_step(position.game, step)
  claim result.key == @key_after(position, step)
  claim result.game == after_move(position.game, step.move()) and @fits(result.game)

  proof {
    step_moves_its_card(position.game, step)
    key_follows(self, position, step)
    free_spots_follow(self, position, step)
    layout_still_fits(self, position.game, step.move())
  }

  freed = if step.kind == :stow { @stowed_free[step.from] } else { @played_free[step.from] }
  Position {
    key: @key_after(position, step),
    free: position.free ^ freed,
    flood: if step.kind == :rise { ranks_above[position.flood] } else { position.flood },
    ebb: if step.kind == :fall { ranks_below[position.ebb] } else { position.ebb },
    game: proof_only(after_move(position.game, step.move())),
  }
}

// The search is a little faster for looking these up than for testing for the king and the ace.
const ranks_above: ByRank<Rank> = next_ranks(cards.rank_above)
const ranks_below: ByRank<Rank> = next_ranks(cards.rank_below)

fn next_ranks(next: fn(Rank) -> Rank) -> ByRank<Rank> {
  var ranks: ByRank<Rank> = [cards.ace; rank_slots]
  for rank in cards.ace..=cards.king { ranks[rank] = next(rank) }
  ranks
}

inline fn bit(spot: Spot) -> u64 { u64(1) << spot }

fn column_spot(index: rules.ColumnIndex, depth: Int) -> Spot { index * rules.column_height + depth }

fn boat_spot(rank: Rank) -> Spot { first_boat_spot + rank - cards.ace }

// The places that have numbers. The columns come first.
const boat = rules.column_count
const flood = boat + 1
const ebb = boat + 2
const place_count = ebb + 1

// By place, by how many cards are under this one, and by its rank. The numbers choose the buckets,
// so a change to them would change the counts of positions, and which shuffles are offered.
type CardKeys = [[ByRank<u64>; rules.column_height]; place_count]

const card_keys: CardKeys = random_card_keys()

fn random_card_keys() -> CardKeys {
  var keys: CardKeys = [[[0; rank_slots]; rules.column_height]; place_count]
  var generator = random.new(0)
  for place in 0..place_count {
    for depth in 0..rules.column_height {
      for rank in cards.ace..=cards.king { keys[place][depth][rank] = generator.next() }
    }
  }

  keys
}

fn spot_key(spot: Spot, rank: Rank) -> u64 {
  if spot >= first_boat_spot { return card_keys[boat][0][rank] }
  card_keys[spot / rules.column_height][spot % rules.column_height][rank]
}

fn pile_key(pile: Int, rank: Rank) -> u64 { card_keys[pile][0][rank] }

// The key as the top of this file defines it, from the cards of a whole game.
pub spec fn key_from_scratch(game: Game) -> u64 {
  opaque
  piles_key(game) ^ columns_key(game, rules.column_count) ^ boat_key(game)
}

spec fn number(place: Int, cards_under: Int, rank: Rank) -> u64 {
  opaque

  require 0 <= place < place_count, 0 <= cards_under < rules.column_height

  card_keys[place][cards_under][rank]
}

spec fn piles_key(game: Game) -> u64 {
  number(flood, 0, game.flood.rank) ^ number(ebb, 0, game.ebb.rank)
}

spec fn boat_key(game: Game) -> u64 {
  if game.boat[0] is some(card) { number(boat, 0, card.rank) } else { 0 }
}

// Of the first `count` columns.
spec fn columns_key(game: Game, count: Int) -> u64 {
  require 0 <= count <= rules.column_count

  if count == 0 { return 0 }
  columns_key(game, count - 1) ^ column_key(count - 1, game.columns[count - 1])
}

spec fn column_key(index: rules.ColumnIndex, column: [Card]) -> u64 {
  require column.size <= rules.column_height

  card = column.last() else return 0
  column_key(index, column[..column.size - 1]) ^ number(index, column.size - 1, card.rank)
}

spec fn are_free_spots(spots: u64, game: Game) -> Bool {
  every spot in 0..64 { has_bit(spots, spot) == is_free(game, spot) }
}

spec fn is_free(game: Game, spot: Spot) -> Bool {
  if spot >= first_boat_spot {
    return game.boat[0] is some(card) and spot == boat_spot(card.rank)
  }

  game.columns[spot / rules.column_height].size == spot % rules.column_height + 1
}

// The layout has each card that's left in this game, and each that the boat could hold.
pub spec fn Layout.fits(self, game: Game) -> Bool {
  opaque
  every spot in 0..64 {
    lying_at(game, spot) is none or @has_at(spot, lying_at(game, spot))
  }
}

spec data Lying { rank: Rank, rank_under: Rank? }

spec fn lying_at(game: Game, spot: Spot) -> Lying? {
  if spot == unused_spot { return none }
  if spot >= first_boat_spot {
    return Lying { rank: spot - first_boat_spot + cards.ace, rank_under: none }
  }

  column = game.columns[spot / rules.column_height]
  depth = spot % rules.column_height
  card = column.get(depth) else return none
  Lying { rank: card.rank, rank_under: if depth > 0 { column[depth - 1].rank } else { none } }
}

// The card at its spot is free, and is one that a move of its kind takes.
pub spec fn is_step(game: Game, step: Step) -> Bool {
  opaque

  claim if result { rules.is_legal(game, step.move()) }

  Lying { rank, rank_under } = lying_at(game, step.from) else return false
  (above, below) = (cards.rank_above(game.flood.rank), cards.rank_below(game.ebb.rank))
  is_free(game, step.from) and match step.kind {
    :rise => rank == above
    :fall => rank == below
    :level_flood => rank == game.flood.rank
    :level_ebb => rank == game.ebb.rank
    :stow => game.boat[0] is none
      and rank_under is some(under)
      and [game.flood.rank, above, game.ebb.rank, below].has(under)
  }
}

// There's a step for every move that's worth trying.
pub spec fn step_for(game: Game, move: Move) -> Step {
  opaque

  require is_worth_trying(game, move)
  claim is_step(game, result) and result.move() == move

  rank = rules.moved_card(game, move)?.rank else never
  from = match move.from {
    :column(index) => column_spot(index, game.columns[index].size - 1)
    :seat(_) => boat_spot(rank)
  }

  kind: Kind = match move.to {
    :flood => if rank == game.flood.rank { :level_flood } else { :rise }
    :ebb => if rank == game.ebb.rank { :level_ebb } else { :fall }
    :boat => :stow
  }

  Step { kind, from }
}
