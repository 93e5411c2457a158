// A depth-first search for a win, which remembers its dead ends.
//
// A card moves only to the boat or to a pile, and never back, so no line of play repeats a
// position. Whether a position is a dead end therefore doesn't depend on how it was reached.
part proofs/search

import ./buckets
import ./dead_ends { DeadEnds }
import ./position { Kind, Layout, Position, Step, is_step, key_from_scratch, move_of, step_for }
import ./rules { Game, Move, after_move }
import ./win { Win }
import ./proofs/winnability

// Each card in the columns moves at most twice, and each in the boat once.
const longest_line = 2 * rules.column_count * rules.column_height + rules.max_seats

// 2^17 buckets of 64 bytes are 8 MiB, and hold about a million dead ends.
const table_index_bits = 17

pub type Verdict = won(Win) | dead_end | cut_short

// A verdict without its Win, for use inside the search, which allocates nothing. The winning steps
// are left in the solver's `line`, and only `solve` makes a Win of them.
type Outcome = won | dead_end | cut_short

pub type Solver {
  dead_ends: DeadEnds,
  // Whether the table is as good as new, so that there's no need to clear it.
  is_fresh: Bool = true,
  // The size of the boat that the table's dead ends were found with.
  seats: rules.SeatCount = 1,
  layout: Layout = Layout.empty(),
  // The latest search's budget. As a parameter, it would take a register from the inner loops.
  budget: Int = 0,
  // How many positions the latest search examined. One that's found in the table isn't counted.
  pub readonly examined: Size = 0,
  // The steps that the latest search won by, with the last one first.
  line: [Step?; longest_line] = [none; longest_line],
  line_size: Size = 0,
}
  claim if @is_fresh { @dead_ends.is_empty() }

pub spec fn Solver.remembers_nothing(self) -> Bool { @dead_ends.is_empty() }

pub fn Solver.new(index_bits: buckets.IndexBits = table_index_bits) -> Solver {
  Solver { dead_ends: DeadEnds.new(index_bits) }
}

pub fn Solver.forget(edit self) {
  claim @remembers_nothing()

  if not @is_fresh { @dead_ends.clear() }
  @is_fresh = true
}

// A game that's lost with one boat may be won with another, and has the same key.
fn Solver.use_boat(edit self, seats: rules.SeatCount) {
  claim @seats == seats
  claim if seats == old @seats { identical(self, old self) } else { @remembers_nothing() }

  if seats != @seats { @forget() }
  @seats = seats
}

// Examines at most `budget` positions. The dead ends that it finds are kept for later searches,
// until one has another size of boat.
pub fn Solver.solve(edit self, game: Game, budget: Int) -> Verdict {
  require budget >= 0
  claim @examined <= budget
  claim if result is :won(win) { win.game == game }

  // Once any part of the search has been cut short, nothing more is recorded, and it says so.
  claim before DeadEnds.record(_, _, _) { Solver.explore never returned :cut_short }
  claim if Solver.explore returned :cut_short { result is :cut_short }
  claim if result is :cut_short { @examined == budget }

  // Unless the table misleads it, it neither reports nor records a dead end that could be won.
  claim if result is :dead_end { was_misled() or not winnability.can_be_won(game) }
  claim before Solver.remember(_, _, dead_end, _) {
    was_misled() or not winnability.can_be_won(dead_end)
  }

  // If the last search had another size of boat, the table is emptied before any lookup.
  claim @seats == game.boat.size
  claim game.boat.size == old @seats or Solver.forget returned _
  claim before Solver.forget(_) { Solver.recalls never called }

  // A line that it finds always passes the replay.
  claim Win.of never returned none

  // The table is only given keys that equal the ones from scratch, since these two see to that.
  claim never uses DeadEnds.has except [Solver.recalls]
  claim never uses DeadEnds.record except [Solver.remember]

  @use_boat(game.boat.size)
  @is_fresh = false
  @layout = Layout.of(game)
  @budget = budget
  @examined = 0
  @line_size = 0
  outcome = if @seats == 1 {
    start = Position<1>.of(game)
    if @recalls(start.key, start.game) { :dead_end } else { @explore(start) }
  } else {
    start = Position<rules.max_seats>.of(game)
    if @recalls(start.key, start.game) { :dead_end } else { @explore(start) }
  }

  match outcome {
    :won => :won(Win.of(game, @winning_moves(game)) else panic("the search broke the rules"))
    :dead_end => :dead_end
    :cut_short => :cut_short
  }
}

// A step doesn't say which seat it takes a card from, so this plays the line to see.
fn Solver.winning_moves(self, game: Game) -> List<Move> {
  proved require @has_line_for(game)
  claim result == moves_of(game, @line[..@line_size])
  claim Game.play never failed

  var reached = game, moves = List<Move>()
  for at, step in reverse @line[..@line_size] {
    invariant moves + moves_of(reached, @line[..at]) == moves_of(game, @line[..@line_size])
    invariant rules.wins(reached, moves_of(reached, @line[..at]))

    move = (step else panic("the line has no gaps")).move(reached)
    reached.play(move) catch _ { panic("the search broke the rules") }
    moves.push(move)
  }

  moves
}

simd fn Solver.explore<room>(edit self, position: Position<room>) -> Outcome {
  proved require not @is_fresh and @layout.fits(position.game) and @line_size == 0
  proved require position.game.boat.size == @seats
  claim never allocates
  claim @budget == old @budget and @seats == old @seats and @layout == old @layout and not @is_fresh
  claim @examined >= old @examined
  claim if old @examined <= @budget { @examined <= @budget }

  // A position that there's no budget for is cut short, and so is each one that led to it.
  claim if old @examined >= @budget and not position.is_won() {
    result == :cut_short and DeadEnds.record never called
  }

  claim result == :cut_short or Solver.explore never returned :cut_short
  claim if result == :cut_short { @examined >= @budget }
  claim before DeadEnds.record(_, _, _) { Solver.explore never returned :cut_short }

  claim if result == :won { @has_line_for(position.game) } else { @line_size == 0 }
  claim if result == :dead_end { was_misled() or not winnability.can_be_won(position.game) }
  claim before Solver.remember(_, _, dead_end, _) {
    was_misled() or not winnability.can_be_won(dead_end)
  }

  if position.is_won() { return :won }
  if @examined >= @budget { return :cut_short }
  examined_earlier = @examined
  @examined += 1

  // Some kind nearly always has no step, and then this position's own bucket is fetched.
  @dead_ends.prefetch(@layout.first_key(position, :rise))
  @dead_ends.prefetch(@layout.first_key(position, :fall))
  @dead_ends.prefetch(@layout.first_key(position, :level_flood))
  @dead_ends.prefetch(@layout.first_key(position, :level_ebb))
  @dead_ends.prefetch(@layout.first_key(position, :stow))

  // Each kind has its own copy of the loop, with its own tables, and branches that the processor
  // can learn apart from the others.
  var outcome = @try_steps(position, :rise)
  if outcome == :dead_end { outcome = @try_steps(position, :fall) }
  if outcome == :dead_end { outcome = @try_steps(position, :level_flood) }
  if outcome == :dead_end { outcome = @try_steps(position, :level_ebb) }
  if outcome == :dead_end { outcome = @try_steps(position, :stow) }
  if outcome != :dead_end { return outcome }

  proof if not was_misled() { no_step_wins(position.game) }
  @remember(position.key, position.game, @examined - examined_earlier)
  :dead_end
}

// Returns :dead_end if every step of that kind leads to one.
inline fn Solver.try_steps<room>(edit self, position: Position<room>, kind: Kind) -> Outcome {
  proved require not @is_fresh and @layout.fits(position.game) and @line_size == 0
  proved require position.game.boat.size == @seats
  claim @budget == old @budget and @seats == old @seats and @layout == old @layout and not @is_fresh
  claim @examined >= old @examined
  claim if old @examined <= @budget { @examined <= @budget }
  claim result == :cut_short or Solver.explore never returned :cut_short
  claim if result == :cut_short { @examined >= @budget }
  claim before DeadEnds.record(_, _, _) { Solver.explore never returned :cut_short }
  claim if result == :won { @has_line_for(position.game) } else { @line_size == 0 }
  claim if result == :dead_end {
    was_misled() or every from in 0..64 { fails_to_win(position.game, Step { kind, from }) }
  }

  claim before Solver.remember(_, _, dead_end, _) {
    was_misled() or not winnability.can_be_won(dead_end)
  }

  for step in @layout.steps(position, kind) {
    invariant every from in 0..64 {
      if _rest.has(from) { is_step(position.game, Step { kind, from }) }
    }

    invariant was_misled() or every from in 0..64 {
      _rest.has(from) or fails_to_win(position.game, Step { kind, from })
    }

    spec next = @layout.after(position, step)
    if @recalls(@layout.key_after(position, step), proof_only(next.game)) { continue }
    outcome = @explore(@layout.after(position, step))
    if outcome == :dead_end { continue }
    if outcome == :won { @add_to_line(step, position.game) }
    return outcome
  }

  :dead_end
}

// The line never outgrows its array.
inline fn Solver.add_to_line(edit self, step: Step, _game: ProofOnly<Game>) {
  proved require rules.is_legal(_game, move_of(_game, step))
    and @has_line_for(after_move(_game, move_of(_game, step)))
  claim never panics
  claim @has_line_for(_game)
  claim identical(self, Solver { ..old self, line: @line, line_size: @line_size })

  @line[@line_size] = step
  @line_size += 1
}

// Looks a game up by its key. The game itself is only for proofs.
inline fn Solver.recalls(edit self, key: u64, _game: ProofOnly<Game>) -> Bool {
  proved require not @is_fresh and key == key_from_scratch(_game) and _game.boat.size == @seats
  claim result == (old @dead_ends).holds(key) and @dead_ends.has_same_buckets(old @dead_ends)
  claim identical(self, Solver { ..old self, dead_ends: @dead_ends })

  @dead_ends.has(key)
}

// Records a dead end that took that many positions to establish.
inline fn Solver.remember(edit self, key: u64, _game: ProofOnly<Game>, examined: Int) {
  proved require not @is_fresh and key == key_from_scratch(_game) and _game.boat.size == @seats
  proved require examined >= 1
  claim @dead_ends.holds(key)
  claim identical(self, Solver { ..old self, dead_ends: @dead_ends })
  claim before DeadEnds.record(_, recorded, work) {
    recorded == key_from_scratch(_game) and work == min(examined, 16_777_215)
  }

  @dead_ends.record(key, min(examined, buckets.max_work))
}

// The table said that a game was a dead end, though it can be won. That takes a key collision.
pub spec fn was_misled() -> Bool {
  any Solver.recalls(_, _, game) returned true { winnability.can_be_won(game) }
}
