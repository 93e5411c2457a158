// A game packed into bit sets for the search, with its Zobrist key.
//
// Each place where a card can lie is a spot, with a bit of its own: five for each column, and one
// for each rank that the boat can hold. Cards never move between columns, so a layout can work out
// once what each spot's card does to a position, and a move is then two xors. Suits are dropped,
// since no rule looks at them, and so is the order of the seats.
//
// Cards of one rank that are aboard together are twins. They share a spot, and the layout's xors
// are corrected for them.
//
// The key is the xor of one random number for each card, chosen by its place, its height and its
// rank, where twins count as lying on each other. So it depends on nothing but the position, and
// not on where the search began.
part proofs/position

import random
import ./cards { Card, Rank }
import ./rules { Game, Move, Target, after_move, seats_with }
import ./proofs/winnability { is_worth_trying }

// The columns' spots come first, each column's from the bottom up.
const first_boat_spot = rules.column_count * rules.column_height

type Spot = Int where 0 <= it < 64

// No card lies here, so a step from it changes nothing.
const unused_spot = 63

// The spots of the columns' cards that lie on another.
const upper_spots: u64 = 0b11110_11110_11110_11110_11110_11110_11110_11110_11110_11110

// By rank, how many seats have such a card. A one-seat search is faster without it, and has none.
type Tally<room> = [u8; min(room - 1, 1) * rank_slots]

// Where a tally counts the empty seats.
const no_rank = 0

// With two Ints beside a tally, the one-seat search is about 1% slower.
type PileRank = u32 where cards.ace <= it <= cards.king

// `free` has the spots of the last card of each column, and of the boat's cards. The boat has at
// most `room` seats.
pub type Position<room> {
  pub readonly key: u64,
  free: u64,
  flood: PileRank,
  ebb: PileRank,
  tally: Tally<room>,
  // The game that this stands for.
  pub readonly game: ProofOnly<Game>,
}
  // The running key always equals the one computed from scratch.
  claim @key == key_from_scratch(@game)
  claim are_free_spots(@free, @game) and @flood == @game.flood.rank and @ebb == @game.ebb.rank
  claim @game.boat.size <= room and (room == 1 or is_tally_of(@tally, @game))

pub fn Position.of(game: Game) -> Position<room> {
  proved require game.boat.size <= room
  claim result.game == game

  var key = pile_key(flood, game.flood.rank) ^ pile_key(ebb, game.ebb.rank), free: u64 = 0
  for index, column in game.columns {
    invariant key == piles_key(game) ^ columns_key(game, index)
    invariant every spot in 0..64 {
      has_bit(free, spot) == (spot < index * rules.column_height and is_free(game, spot))
    }

    for depth, card in column {
      invariant key
        == piles_key(game) ^ columns_key(game, index) ^ column_key(index, column[..depth])

      proof {
        xors_regroup(
          piles_key(game) ^ columns_key(game, index),
          column_key(index, column[..depth]),
          number(index, depth, card.rank),
        )
      }

      key ^= spot_key(column_spot(index, depth), card.rank)
    }

    proof xors_regroup(piles_key(game), columns_key(game, index), column_key(index, column))

    if not column.is_empty() { free |= bit(column_spot(index, column.size - 1)) }
  }

  var tally: Tally<room> = [0; min(room - 1, 1) * rank_slots]
  if room > 1 { tally[no_rank] = u8(game.boat.count(card => card is none)) }
  spec ashore = piles_key(game) ^ columns_key(game, rules.column_count)
  for rank in cards.ace..rank_slots {
    invariant key == ashore ^ boat_key(game, rank - 1)
    invariant every spot in 0..64 {
      has_bit(free, spot) == (spot < first_boat_spot + rank - cards.ace and is_free(game, spot))
    }

    invariant room == 1
      or (tally[no_rank] == seats_with(game, none)
        and every done in cards.ace..rank { tally[done] == seats_with(game, done) })

    aboard = game.boat.count(card => card?.rank == rank)
    for twins in 0..aboard {
      invariant key == ashore ^ boat_key(game, rank - 1) ^ twins_key(rank, twins)

      proof xors_regroup(
        ashore ^ boat_key(game, rank - 1),
        twins_key(rank, twins),
        number(boat, twins, rank),
      )
      key ^= card_keys[boat][twins][rank]
    }

    proof xors_regroup(ashore, boat_key(game, rank - 1), twins_key(rank, aboard))
    if aboard > 0 { free |= bit(boat_spot(rank)) }
    if room > 1 { tally[rank] = u8(aboard) }
  }

  Position {
    key,
    free,
    flood: u32(game.flood.rank),
    ebb: u32(game.ebb.rank),
    tally,
    game: proof_only(game),
  }
}

pub inline fn Position.is_won(self) -> Bool {
  claim result == rules.is_cleared(@game)

  prove every card in @game.boat { card is none or @free != 0 } by {
    if card is some(aboard) { prove has_bit(@free, boat_spot(aboard.rank)) }
  }

  @free == 0
}

// The kinds of move, in the order that the search tries them. Playing level cards first would use
// up ranks that a pile needs later, and takes over three times as many positions.
pub table Kind | to: Target {
  rise         | :flood
  fall         | :ebb
  level_flood  | :flood
  level_ebb    | :ebb
  stow         | :boat
}

pub data Step { kind: Kind, from: Spot }

// Of twins, it moves the one in the first seat.
pub fn Step.move(self, game: Game) -> Move {
  claim result == move_of(game, self)

  if @from < first_boat_spot {
    return Move { from: :column(@from / rules.column_height), to: @kind.to }
  }

  seat = game.boat.find_where(card => card?.rank == @from - first_boat_spot + cards.ace)
  Move { from: :seat(seat else panic("a step has a card")), to: @kind.to }
}

const rank_slots = cards.king + 1

type ByRank<T> = [T; rank_slots]
type BySpot = [u64; 64]

// What the search needs to know about the cards of one game, and of those that it leads to.
pub type Layout {
  // By spot, the rank of its card.
  ranks: [Rank; 64] = [cards.ace; 64],
  // By a pile's rank, the spots of the cards that it takes.
  level: ByRank<u64> = [0; rank_slots],
  above: ByRank<u64> = [0; rank_slots],
  below: ByRank<u64> = [0; rank_slots],
  // By a pile's rank, the spots of the cards that lie on one that it takes.
  blocks_flood: ByRank<u64> = [0; rank_slots],
  blocks_ebb: ByRank<u64> = [0; rank_slots],
  // By spot, what moving its card does to the key.
  rise_key: BySpot = [0; 64],
  fall_key: BySpot = [0; 64],
  level_key: BySpot = [0; 64],
  stow_key: BySpot = [0; 64],
  // By spot, what moving its card to a pile or to the boat does to the free spots.
  played_free: BySpot = [0; 64],
  stowed_free: BySpot = [0; 64],
}

pub fn Layout.empty() -> Layout { Layout {} }

pub fn Layout.of(game: Game) -> Layout {
  claim result.fits(game)

  var layout = Layout {}
  for index, column in game.columns {
    for depth, card in column {
      invariant layout.is_made_up_to(game, index * rules.column_height + depth)

      under = if depth > 0 { column[depth - 1].rank } else { none }
      layout.add(column_spot(index, depth), card.rank, under)
    }
  }

  for rank in cards.ace..cards.king + 1 {
    invariant layout.is_made_up_to(game, first_boat_spot + rank - cards.ace)

    layout.add(boat_spot(rank), rank, none)
  }

  layout
}

fn Layout.add(edit self, spot: Spot, rank: Rank, rank_under: Rank?) {
  proved require @has_at(spot, none) and (rank_under is none or spot > 0)
  claim @has_at(spot, Lying { rank, rank_under })
  claim every other in 0..64 {
    every lying: Lying? {
      if other != spot and (old self).has_at(other, lying) { @has_at(other, lying) }
    }
  }

  (below, above) = (cards.rank_below(rank), cards.rank_above(rank))
  @ranks[spot] = rank
  mark(edit @level, rank, spot)
  mark(edit @above, below, spot)
  mark(edit @below, above, spot)

  lifted = spot_key(spot, rank)
  @level_key[spot] = lifted
  @rise_key[spot] = lifted ^ pile_key(flood, below) ^ pile_key(flood, rank)
  @fall_key[spot] = lifted ^ pile_key(ebb, above) ^ pile_key(ebb, rank)
  @stow_key[spot] = lifted ^ spot_key(boat_spot(rank), rank)

  @played_free[spot] = bit(spot)
  if rank_under is some(under) {
    @played_free[spot] |= bit(spot - 1)
    mark(edit @blocks_flood, under, spot)
    mark(edit @blocks_flood, cards.rank_below(under), spot)
    mark(edit @blocks_ebb, under, spot)
    mark(edit @blocks_ebb, cards.rank_above(under), spot)
  }

  @stowed_free[spot] = @played_free[spot] | bit(boat_spot(rank))
}

fn mark(edit spots: ByRank<u64>, pile: Rank, spot: Spot) {
  claim every rank in 0..rank_slots {
    every each in 0..64 {
      has_bit(spots[rank], each)
        == (has_bit((old spots)[rank], each) or (rank == pile and each == spot))
    }
  }

  spots[pile] |= bit(spot)
}

// Returns every legal move of that kind, except that one to the boat has to dig toward a card which
// a pile would take now, and which the empty seats are enough to free. That loses no win, since any
// other move to the boat can wait until a card under it is wanted, or else isn't needed.
pub inline fn Layout.steps<room>(self, position: Position<room>, kind: Kind) -> Steps {
  proved require @fits(position.game)
  claim result.kind == kind
  claim every from in 0..64 {
    result.has(from) == is_step(position.game, Step { kind, from })
  }

  wanted = match kind {
    :rise => @above[position.flood]
    :fall => @below[position.ebb]
    :level_flood => @level[position.flood]
    :level_ebb => @level[position.ebb]
    :stow => position.worth_stowing(@blocks_flood[position.flood] | @blocks_ebb[position.ebb])
  }

  prove every from in 0..64 {
    has_bit(position.free & wanted, from) == is_step(position.game, Step { kind, from })
  } by {
    both_have_bit(position.free, wanted, from)
    if is_free(position.game, from) {
      free_card_is_known(self, position.game, from)
      if kind == :stow { stow_is_known(self, position.game, from) }
    }
  }

  Steps { kind, spots: position.free & wanted }
}

// `blockers` are the spots that lie right on a wanted card. Each empty seat reaches one spot
// higher.
inline fn Position.worth_stowing(self, blockers: u64) -> u64 {
  claim every spot in 0..64 {
    has_bit(result, spot) == is_within_reach(blockers, spot, seats_with(@game, none))
  }

  if room == 1 {
    proof boat_is_empty(@free, @game)

    // This is all ones if the boat is empty. A branch here would often be mispredicted.
    if_empty = u64(0) -% u64(@free < bit(first_boat_spot))
    return blockers & if_empty
  }

  var spots: u64 = 0
  for seats in 0..Int(@tally[no_rank]) {
    invariant every spot in 0..64 {
      has_bit(spots, spot) == is_within_reach(blockers, spot, seats)
    }

    spots = blockers | ((spots <<% 1) & upper_spots)
  }

  spots
}

pub type Steps { pub readonly kind: Kind, spots: u64 }

pub spec fn Steps.has(self, from: Int) -> Bool { has_bit(@spots, from) }

pub Steps is Iterator {
  inline fn next(edit self) -> Step? {
    claim @kind == old @kind
    claim if result is some(step) { step.kind == @kind and (old self).has(step.from) }
    claim every from in 0..64 {
      @has(from) == ((old self).has(from) and result?.from != from)
    }

    claim if result is none {
      every from in 0..64 { not @has(from) }
    }

    if @spots == 0 { return none }
    from = @spots.trailing_zeros()
    @spots &= @spots - 1
    Step { kind: @kind, from }
  }
}

// If the step's card enters or leaves the boat, returns how many others of its rank are there.
inline fn Layout.twins<room>(self, position: Position<room>, step: Step) -> Int {
  if room == 1 or step.from == unused_spot { return 0 }
  aboard = Int(position.tally[@ranks[step.from]])
  if step.kind == :stow { aboard } else if step.from >= first_boat_spot { aboard - 1 } else { 0 }
}

// Lets the search look a position up without building it.
pub inline fn Layout.key_after<room>(self, position: Position<room>, step: Step) -> u64 {
  (rank, twins) = (@ranks[step.from], @twins(position, step))
  correction = card_keys[boat][0][rank] ^ card_keys[boat][twins][rank]
  position.key ^ correction ^ match step.kind {
    :rise => @rise_key[step.from]
    :fall => @fall_key[step.from]
    :level_flood | :level_ebb => @level_key[step.from]
    :stow => @stow_key[step.from]
  }
}

// Returns the key after the first step of that kind, or the position's own if there's none.
pub inline fn Layout.first_key<room>(self, position: Position<room>, kind: Kind) -> u64 {
  proved require @fits(position.game)

  from = (@steps(position, kind).spots | bit(unused_spot)).trailing_zeros()
  @key_after(position, Step { kind, from })
}

pub inline fn Layout.after<room>(self, position: Position<room>, step: Step) -> Position<room> {
  proved require @fits(position.game) and is_step(position.game, step)
  claim result.key == @key_after(position, step)
  claim result.game == after_move(position.game, move_of(position.game, step))
    and @fits(result.game)

  proof {
    step_moves_its_card(position.game, step)
    twins_are_counted(self, position, step)
    winnability.seats_follow(position.game, move_of(position.game, step))
    key_follows(self, position, step)
    free_spots_follow(self, position, step)
    layout_still_fits(self, position.game, move_of(position.game, step))
  }

  rank = @ranks[step.from]
  var freed = if step.kind == :stow { @stowed_free[step.from] } else { @played_free[step.from] }
  if @twins(position, step) > 0 { freed ^= bit(boat_spot(rank)) }

  var tally = position.tally
  if room > 1 and step.kind == :stow {
    tally[no_rank] -= 1
    tally[rank] += 1
  } else if room > 1 and step.from >= first_boat_spot {
    tally[no_rank] += 1
    tally[rank] -= 1
  }

  Position {
    key: @key_after(position, step),
    free: position.free ^ freed,
    flood: if step.kind == :rise { u32(ranks_above[position.flood]) } else { position.flood },
    ebb: if step.kind == :fall { u32(ranks_below[position.ebb]) } else { position.ebb },
    tally,
    game: proof_only(after_move(position.game, move_of(position.game, step))),
  }
}

// The search is a little faster for looking these up than for testing for the king and the ace.
const ranks_above: ByRank<Rank> = next_ranks(cards.rank_above)
const ranks_below: ByRank<Rank> = next_ranks(cards.rank_below)

fn next_ranks(next: fn(Rank) -> Rank) -> ByRank<Rank> {
  var ranks: ByRank<Rank> = [cards.ace; rank_slots]
  for rank in cards.ace..=cards.king { ranks[rank] = next(rank) }
  ranks
}

inline fn bit(spot: Spot) -> u64 { u64(1) << spot }

fn column_spot(index: rules.ColumnIndex, depth: Int) -> Spot { index * rules.column_height + depth }

fn boat_spot(rank: Rank) -> Spot { first_boat_spot + rank - cards.ace }

// The places that have numbers. The columns come first.
const boat = rules.column_count
const flood = boat + 1
const ebb = boat + 2
const place_count = ebb + 1

// By place, by how many cards are under this one, and by its rank. The numbers choose the buckets,
// so a change to them would change the counts of positions, and which shuffles are offered.
type CardKeys = [[ByRank<u64>; rules.column_height]; place_count]

const card_keys: CardKeys = random_card_keys()

fn random_card_keys() -> CardKeys {
  var keys: CardKeys = [[[0; rank_slots]; rules.column_height]; place_count]
  var generator = random.new(0)
  for place in 0..place_count {
    for depth in 0..rules.column_height {
      for rank in cards.ace..=cards.king { keys[place][depth][rank] = generator.next() }
    }
  }

  keys
}

fn spot_key(spot: Spot, rank: Rank) -> u64 {
  if spot >= first_boat_spot { return card_keys[boat][0][rank] }
  card_keys[spot / rules.column_height][spot % rules.column_height][rank]
}

fn pile_key(pile: Int, rank: Rank) -> u64 { card_keys[pile][0][rank] }

// The key as the top of this file defines it, from the cards of a whole game.
pub spec fn key_from_scratch(game: Game) -> u64 {
  opaque
  piles_key(game) ^ columns_key(game, rules.column_count) ^ boat_key(game, cards.king)
}

spec fn number(place: Int, cards_under: Int, rank: Rank) -> u64 {
  opaque

  require 0 <= place < place_count, 0 <= cards_under < rules.column_height

  card_keys[place][cards_under][rank]
}

spec fn piles_key(game: Game) -> u64 {
  number(flood, 0, game.flood.rank) ^ number(ebb, 0, game.ebb.rank)
}

// Of the boat's cards up to that rank.
spec fn boat_key(game: Game, highest: Int) -> u64 {
  require 0 <= highest <= cards.king

  if highest == 0 { return 0 }
  boat_key(game, highest - 1) ^ twins_key(highest, seats_with(game, highest))
}

spec fn twins_key(rank: Rank, count: Int) -> u64 {
  require 0 <= count <= rules.max_seats

  if count == 0 { return 0 }
  twins_key(rank, count - 1) ^ number(boat, count - 1, rank)
}

// Of the first `count` columns.
spec fn columns_key(game: Game, count: Int) -> u64 {
  require 0 <= count <= rules.column_count

  if count == 0 { return 0 }
  columns_key(game, count - 1) ^ column_key(count - 1, game.columns[count - 1])
}

spec fn column_key(index: rules.ColumnIndex, column: [Card]) -> u64 {
  require column.size <= rules.column_height

  card = column.last() else return 0
  column_key(index, column[..column.size - 1]) ^ number(index, column.size - 1, card.rank)
}

spec fn is_tally_of(tally: [u8], game: Game) -> Bool {
  tally.size == rank_slots
    and tally[no_rank] == seats_with(game, none)
    and every rank in cards.ace..rank_slots { tally[rank] == seats_with(game, rank) }
}

spec fn are_free_spots(spots: u64, game: Game) -> Bool {
  every spot in 0..64 { has_bit(spots, spot) == is_free(game, spot) }
}

spec fn is_free(game: Game, spot: Spot) -> Bool {
  if spot >= first_boat_spot {
    return spot != unused_spot and seats_with(game, spot - first_boat_spot + cards.ace) > 0
  }

  game.columns[spot / rules.column_height].size == spot % rules.column_height + 1
}

// The layout has each card that's left in this game, and each that the boat could hold.
pub spec fn Layout.fits(self, game: Game) -> Bool {
  opaque
  every spot in 0..64 {
    lying_at(game, spot) is none or @has_at(spot, lying_at(game, spot))
  }
}

spec data Lying { rank: Rank, rank_under: Rank? }

spec fn lying_at(game: Game, spot: Spot) -> Lying? {
  if spot == unused_spot { return none }
  if spot >= first_boat_spot {
    return Lying { rank: spot - first_boat_spot + cards.ace, rank_under: none }
  }

  column = game.columns[spot / rules.column_height]
  depth = spot % rules.column_height
  card = column.get(depth) else return none
  Lying { rank: card.rank, rank_under: if depth > 0 { column[depth - 1].rank } else { none } }
}

pub spec fn move_of(game: Game, step: Step) -> Move {
  to = step.kind.to
  if step.from < first_boat_spot {
    return Move { from: :column(step.from / rules.column_height), to }
  }

  seat = game.boat.find_where(card => card?.rank == step.from - first_boat_spot + cards.ace)
  Move { from: :seat(seat else 0), to }
}

// The card at its spot is free, and is one that a move of its kind takes.
pub spec fn is_step(game: Game, step: Step) -> Bool {
  opaque

  claim if result { rules.is_legal(game, move_of(game, step)) }

  rank = lying_at(game, step.from)?.rank else return false
  (above, below) = (cards.rank_above(game.flood.rank), cards.rank_below(game.ebb.rank))
  is_free(game, step.from) and match step.kind {
    :rise => rank == above
    :fall => rank == below
    :level_flood => rank == game.flood.rank
    :level_ebb => rank == game.ebb.rank
    :stow => is_worth_trying(game, move_of(game, step))
  }
}

// There's a step for every move that's worth trying, or for the same move of its card's twin.
pub spec fn step_for(game: Game, move: Move) -> Step {
  opaque

  require is_worth_trying(game, move)
  claim is_step(game, result)
  claim winnability.are_alike(after_move(game, move), after_move(game, move_of(game, result)))

  rank = rules.moved_card(game, move)?.rank else never
  from = match move.from {
    :column(index) => column_spot(index, game.columns[index].size - 1)
    :seat(_) => boat_spot(rank)
  }

  kind: Kind = match move.to {
    :flood => if rank == game.flood.rank { :level_flood } else { :rise }
    :ebb => if rank == game.ebb.rank { :level_ebb } else { :fall }
    :boat => :stow
  }

  step = Step { kind, from }
  prove is_free(game, from) and lying_at(game, from)?.rank == rank
  prove rules.moved_card(game, move_of(game, step))?.rank == rank
  proof winnability.moves_keep_alike(game, game, move, move_of(game, step))
  step
}
