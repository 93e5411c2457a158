// A game packed into 64 bytes for the search, with its Zobrist key.
//
// Each place that holds cards is a lane: a stack of ranks in a u32, four bits each, with the free
// card lowest. Suits are dropped, since no rule looks at them. The key is the xor of one random
// number for each card, chosen by its lane, its height and its rank. So it depends on nothing but
// the position, and a move changes it by three xors.
import random
import ./cards { Card }
import ./rules { Game, Move }

// The columns come first.
const boat = rules.column_count
const flood = boat + 1
const ebb = boat + 2
const lane_count = ebb + 1
const source_count = boat + 1

type Lane = Int where 0 <= it < lane_count
type Lanes = [u32; lane_count]

pub type Position { pub readonly key: u64, lanes: Lanes }
  claim @key == whole_key(@lanes, lane_count)
  claim @lanes[boat] < 16 and @lanes[flood] < 16 and @lanes[ebb] < 16

// A move, as the lanes that it's between.
pub type Step { from: Lane, to: Lane } where from <= boat <= to and from != to

pub fn Position.of(game: Game) -> Position {
  var lanes: Lanes = [0; lane_count]
  for index, column in game.columns {
    for card in column { lanes[index] = (lanes[index] << 4) | u32(card.rank) }
  }

  if game.boat is some(card) { lanes[boat] = u32(card.rank) }
  lanes[flood] = u32(game.flood.rank)
  lanes[ebb] = u32(game.ebb.rank)
  Position { key: key_from_scratch(lanes), lanes }
}

pub inline fn Position.is_won(self) -> Bool {
  var held: u32 = 0
  for lane in 0..source_count { held |= @lanes[lane] }
  held == 0
}

// Lets the search look a position up without building it.
pub inline fn Position.key_after(self, step: Step) -> u64 {
  source = @lanes[step.from]
  @key
    ^ top_key(step.from, source)
    ^ top_key(step.to, @lanes[step.to])
    ^ top_key(step.to, source & 15)
}

pub inline fn Position.after(self, step: Step) -> Position {
  claim result.key == @key_after(step)

  var lanes = @lanes
  lanes[step.from] = @lanes[step.from] >> 4
  spec halfway = lanes
  lanes[step.to] = @lanes[step.from] & 15

  // The key changes in the lane that the card left, and then in the one that it went to.
  spec lifted = top_key(step.from, @lanes[step.from])
  spec landed = top_key(step.to, @lanes[step.to]) ^ top_key(step.to, lanes[step.to])
  proof single_card(step.to, @lanes[step.to])
  proof single_card(step.to, lanes[step.to])
  proof one_lane_changes(@lanes, halfway, step.from, lifted, lane_count)
  proof one_lane_changes(halfway, lanes, step.to, landed, lane_count)
  Position { key: @key_after(step), lanes }
}

// A set of steps, with a bit for each of `all_steps`.
pub type Steps { bits: u64 }

// The search tries the steps in this order. Playing level cards first would use up ranks that a
// pile needs later, and takes over three times as many positions.
const rise = 0
const fall = source_count
const level_flood = 2 * source_count
const level_ebb = 3 * source_count
const stow = 4 * source_count

const all_steps: List<Step> = [flood, ebb, flood, ebb, boat].flat_map(to => {
  List.filled_by(min(to, source_count), from => Step { from, to })
})

// Returns every legal move to a pile, and those to the boat that free a card which a pile would
// take at once. That loses no win, since any other move to the boat can wait until the card under
// it is wanted, or else isn't needed.
pub inline fn Position.steps(self) -> Steps {
  flood_uses = flood_steps[@lanes[flood] & 15]
  ebb_uses = ebb_steps[@lanes[ebb] & 15]
  var bits: u64 = 0, freeing: u64 = 0
  for lane in 0..source_count {
    top = @lanes[lane] & 15
    under = (@lanes[lane] >> 4) & 15
    bits |= (flood_uses[top] | ebb_uses[top]) <<% lane
    freeing |= u64((flood_uses[under] | ebb_uses[under]) != 0) << lane
  }

  if @lanes[boat] == 0 { bits |= freeing << stow }
  Steps { bits }
}

pub Steps is Iterator {
  inline fn next(edit self) -> Step? {
    if @bits == 0 { return none }
    step = all_steps[@bits.trailing_zeros()]
    @bits &= @bits - 1
    step
  }
}

pub fn Step.move(self) -> Move {
  Move {
    from: if @from == boat { :boat } else { :column(@from) },
    to: if @to == flood { :flood } else if @to == ebb { :ebb } else { :boat },
  }
}

// By a pile's rank and then a card's, the step that the card could make from the first column.
type StepsByRank = [[u64; 16]; 16]

const flood_steps: StepsByRank = steps_by_rank(level_flood, rise, cards.rank_above)
const ebb_steps: StepsByRank = steps_by_rank(level_ebb, fall, cards.rank_below)

fn steps_by_rank(level: Int, onward: Int, next_rank: fn(cards.Rank) -> cards.Rank) -> StepsByRank {
  var steps: StepsByRank = [[0; 16]; 16]
  for rank in cards.ace..=cards.king {
    steps[rank][rank] = u64(1) << level
    steps[rank][next_rank(rank)] = u64(1) << onward
  }

  steps
}

// By lane, by how many cards the lane holds, and by the rank of the free one.
type CardKeys = [[[u64; 16]; 9]; lane_count]

const card_keys: CardKeys = random_card_keys()

fn random_card_keys() -> CardKeys {
  var keys: CardKeys = [[[0; 16]; 9]; lane_count], generator = random.new(0)
  for lane in 0..lane_count {
    for height in 1..=rules.column_height {
      for rank in cards.ace..=cards.king { keys[lane][height][rank] = generator.next() }
    }
  }

  keys
}

// Returns the number for a lane's free card, or 0 if it has none.
inline fn top_key(lane: Lane, stack: u32) -> u64 {
  card_keys[lane][(stack.bit_width() + 3) >> 2][stack & 15]
}

fn key_from_scratch(lanes: Lanes) -> u64 {
  claim result == whole_key(lanes, lane_count)

  var key: u64 = 0
  for lane in 0..lane_count {
    invariant key == whole_key(lanes, lane)

    var stack = lanes[lane]
    while stack != 0 {
      invariant key ^ stack_key(lane, stack) == whole_key(lanes, lane + 1)

      key ^= top_key(lane, stack)
      stack >>= 4
    }
  }

  key
}

// The xor of the numbers for all of the cards in the first `count` lanes.
spec fn whole_key(lanes: Lanes, count: Int) -> u64 {
  if not 0 < count <= lane_count { return 0 }
  whole_key(lanes, count - 1) ^ stack_key(count - 1, lanes[count - 1])
}

spec fn stack_key(lane: Lane, stack: u32) -> u64 {
  if stack == 0 { 0 } else { top_key(lane, stack) ^ stack_key(lane, stack >> 4) }
}

// When one lane changes, the whole key changes by just as much as that lane's does.
proof fn one_lane_changes(earlier: Lanes, later: Lanes, lane: Lane, change: u64, count: Int) {
  require 0 <= count <= lane_count
  require every other in 0..lane_count { other == lane or later[other] == earlier[other] }
  require stack_key(lane, later[lane]) == stack_key(lane, earlier[lane]) ^ change
  claim if lane >= count { whole_key(later, count) == whole_key(earlier, count) }
  claim if lane < count {
    whole_key(later, count) == whole_key(earlier, count) ^ change
  }

  if count > 0 {
    one_lane_changes(earlier, later, lane, change, count - 1)
    xor_regroups(whole_key(earlier, count - 1), stack_key(count - 1, earlier[count - 1]), change)
  }
}

proof fn xor_regroups(a: u64, b: u64, c: u64) {
  claim a ^ (b ^ c) == (a ^ b) ^ c and (a ^ c) ^ b == (a ^ b) ^ c by bits
}

proof fn single_card(lane: Lane, stack: u32) {
  require stack < 16
  claim stack_key(lane, stack) == top_key(lane, stack)
}
