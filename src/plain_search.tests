// The search, written plainly on whole games. The fast one has to give the same verdicts, lines and
// counts, since they're printed, and they decide which shuffles fit in the budget.
import random
import ./cards
import ./rules { Game, Move }
import ./samples { played }
import ./search { Verdict }
import ./win { Win }

// An empty entry has no work.
data Entry { top_of_key: u64, work: Int }

pub type PlainSolver { buckets: List<List<Entry>>, pub examined: Int = 0 }

pub fn PlainSolver.new(index_bits: Int) -> PlainSolver {
  empty_bucket = List.filled(8, Entry { top_of_key: 0, work: 0 })
  PlainSolver { buckets: List.filled(1 << index_bits, empty_bucket) }
}

pub fn PlainSolver.solve(edit self, game: Game, budget: Int) -> Verdict {
  @examined = 0
  @explore(game, [], game, budget)
}

// `line` leads from `start` to `game`.
fn PlainSolver.explore(edit self, start: Game, line: [Move], game: Game, budget: Int) -> Verdict {
  key = plain_key(game)
  home = Int(key % u64(@buckets.size))
  if @buckets[home].any(entry => entry.work > 0 and entry.top_of_key == key >> 24) {
    return :dead_end
  }

  if game.is_won() {
    return :won(Win.of(start, line) else panic("the moves were legal"))
  }

  if @examined >= budget { return :cut_short }
  examined_earlier = @examined
  @examined += 1
  for move in moves_to_try(game) {
    verdict = @explore(start, line + [move], played(game, [move]), budget)
    if verdict is not :dead_end { return verdict }
  }

  slot = @buckets[home].find_min_by(entry => entry.work) else panic("a bucket has entries")
  work = min(@examined - examined_earlier, 16_777_215)
  @buckets[home][slot] = Entry { top_of_key: key >> 24, work }
  :dead_end
}

pub fn moves_to_try(game: Game) -> List<Move> {
  game.legal_moves().filter(move => is_worth_trying(game, move)).sorted_by(move => turn(game, move))
}

// Of several cards of one rank aboard, only the first is tried. A move to the boat has to free a
// card that can be played, at once or after more such moves from its column.
fn is_worth_trying(game: Game, move: Move) -> Bool {
  if move.from is :seat(seat) {
    return game.boat[..seat].all(card => card?.rank != game.boat[seat]?.rank)
  }

  if move.to != :boat { return true }
  later = played(game, [move])
  later.legal_moves().any(next => next.from == move.from and is_worth_trying(later, next))
}

// Within each kind of move, the columns come first, and then the boat's cards by rank.
fn turn(game: Game, move: Move) -> (Int, Int) {
  card = game.card_at(move.from) else panic("a legal move has a card")
  kind = match move.to {
    :flood => if card.rank != game.flood.rank { 0 } else { 2 }
    :ebb => if card.rank != game.ebb.rank { 1 } else { 3 }
    :boat => 4
  }

  (kind, if move.from is :seat(_) { card.rank } else { 0 })
}

// Each of the ten columns, the boat, the flood and the ebb has a number for each height and rank.
const numbers: List<u64> = random_numbers(13 * 5 * 13)

fn random_numbers(count: Int) -> List<u64> {
  var generator = random.new(0)
  List.filled_by(count, _ => generator.next())
}

fn number(place: Int, cards_under: Int, card: cards.Card) -> u64 {
  numbers[(place * 5 + cards_under) * 13 + card.rank - 1]
}

pub fn plain_key(game: Game) -> u64 {
  var key = number(11, 0, game.flood) ^ number(12, 0, game.ebb)
  aboard = game.boat.filter_map(card => card)
  for at, card in aboard {
    key ^= number(10, aboard[..at].count(other => other.rank == card.rank), card)
  }

  for place, column in game.columns {
    for cards_under, card in column { key ^= number(place, cards_under, card) }
  }

  key
}
