// A game packed into 64 bytes for the search, with its Zobrist key.
//
// Each place that holds cards is a lane: a stack of ranks in a u32, four bits each, with the free
// card lowest. Suits are dropped, since no rule looks at them. The key is the xor of one random
// number for each card, chosen by its lane, its height and its rank. So it depends on nothing but
// the position, and a move changes it by three xors.
import random
import ./cards { Card }
import ./rules { Game, Move }

// The columns come first.
const boat = rules.column_count
const flood = boat + 1
const ebb = boat + 2
const lane_count = ebb + 1
const source_count = boat + 1

type Lane = Int where 0 <= it < lane_count
type Lanes = [u32; lane_count]

pub type Position { pub readonly key: u64, lanes: Lanes }

// A move, as the lanes that it's between.
pub type Step { from: Lane, to: Lane } where from <= boat <= to

pub fn Position.of(game: Game) -> Position {
  var lanes: Lanes = [0; lane_count]
  for index, column in game.columns {
    for card in column { lanes[index] = (lanes[index] << 4) | u32(card.rank) }
  }

  if game.boat is some(card) { lanes[boat] = u32(card.rank) }
  lanes[flood] = u32(game.flood.rank)
  lanes[ebb] = u32(game.ebb.rank)
  Position { key: key_from_scratch(lanes), lanes }
}

pub inline fn Position.is_won(self) -> Bool {
  var held: u32 = 0
  for lane in 0..source_count { held |= @lanes[lane] }
  held == 0
}

// Lets the search look a position up without building it.
pub inline fn Position.key_after(self, step: Step) -> u64 {
  source = @lanes[step.from]
  @key
    ^ top_key(step.from, source)
    ^ top_key(step.to, @lanes[step.to])
    ^ top_key(step.to, source & 15)
}

pub inline fn Position.after(self, step: Step) -> Position {
  var lanes = @lanes
  lanes[step.to] = @lanes[step.from] & 15
  lanes[step.from] = @lanes[step.from] >> 4
  Position { key: @key_after(step), lanes }
}

// A set of steps, with a bit for each of `all_steps`.
pub type Steps { bits: u64 }

// The search tries the steps in this order. Playing level cards first would use up ranks that a
// pile needs later, and takes over three times as many positions.
const rise = 0
const fall = source_count
const level_flood = 2 * source_count
const level_ebb = 3 * source_count
const stow = 4 * source_count

const all_steps: List<Step> = [flood, ebb, flood, ebb, boat].flat_map(to => {
  List.filled_by(source_count, from => Step { from, to })
})

// Returns every legal move to a pile, and those to the boat that free a card which a pile would
// take at once. That loses no win, since any other move to the boat can wait until the card under
// it is wanted, or else isn't needed.
pub inline fn Position.steps(self) -> Steps {
  flood_uses = flood_steps[@lanes[flood] & 15]
  ebb_uses = ebb_steps[@lanes[ebb] & 15]
  var bits: u64 = 0, freeing: u64 = 0
  for lane in 0..source_count {
    top = @lanes[lane] & 15
    under = (@lanes[lane] >> 4) & 15
    bits |= (flood_uses[top] | ebb_uses[top]) <<% lane
    freeing |= u64((flood_uses[under] | ebb_uses[under]) != 0) << lane
  }

  if @lanes[boat] == 0 { bits |= freeing << stow }
  Steps { bits }
}

pub inline fn Steps.is_empty(self) -> Bool { @bits == 0 }

pub Steps is Iterator {
  inline fn next(edit self) -> Step? {
    if @bits == 0 { return none }
    step = all_steps[@bits.trailing_zeros()]
    @bits &= @bits - 1
    step
  }
}

pub fn Step.move(self) -> Move {
  Move {
    from: if @from == boat { :boat } else { :column(@from) },
    to: if @to == flood { :flood } else if @to == ebb { :ebb } else { :boat },
  }
}

// By a pile's rank and then a card's, the step that the card could make from the first column.
type StepsByRank = [[u64; 16]; 16]

const flood_steps: StepsByRank = steps_by_rank(level_flood, rise, cards.rank_above)
const ebb_steps: StepsByRank = steps_by_rank(level_ebb, fall, cards.rank_below)

fn steps_by_rank(level: Int, onward: Int, next_rank: fn(cards.Rank) -> cards.Rank) -> StepsByRank {
  var steps: StepsByRank = [[0; 16]; 16]
  for rank in cards.ace..=cards.king {
    steps[rank][rank] = u64(1) << level
    steps[rank][next_rank(rank)] = u64(1) << onward
  }

  steps
}

// By lane, by how many cards the lane holds, and by the rank of the free one.
type CardKeys = [[[u64; 16]; 9]; lane_count]

const card_keys: CardKeys = random_card_keys()

fn random_card_keys() -> CardKeys {
  var keys: CardKeys = [[[0; 16]; 9]; lane_count], generator = random.new(0)
  for lane in 0..lane_count {
    for height in 1..=rules.column_height {
      for rank in cards.ace..=cards.king { keys[lane][height][rank] = generator.next() }
    }
  }

  keys
}

// Returns the number for a lane's free card, or 0 if it has none.
inline fn top_key(lane: Lane, stack: u32) -> u64 {
  card_keys[lane][(stack.bit_width() + 3) >> 2][stack & 15]
}

fn key_from_scratch(lanes: Lanes) -> u64 {
  var key: u64 = 0
  for lane in 0..lane_count {
    var stack = lanes[lane]
    while stack != 0 {
      key ^= top_key(lane, stack)
      stack >>= 4
    }
  }

  key
}
