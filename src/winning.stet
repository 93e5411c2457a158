// What it means that a game can be won, and why the search needn't try every move to the boat.
// This is all proof, and none of it is built.
import ./rules { ColumnIndex, Game, Move, after_move, is_cleared, is_legal, seats_with, wins }

pub spec fn can_be_won(game: Game) -> Bool {
  opaque

  decreases most_moves(game)

  is_cleared(game) or any move: Move { is_legal(game, move) and can_be_won(after_move(game, move)) }
}

// Each card in the columns moves at most twice, and each in the boat once.
pub spec fn most_moves(game: Game) -> Int {
  claim result >= 0

  2 * game.columns.sum(column => column.size) + game.boat.count(card => card is not none)
}

// A move to the boat has to dig toward a card which a pile would take now, and which has no more
// cards on it than there are empty seats.
pub spec fn is_worth_trying(game: Game, move: Move) -> Bool {
  if not is_legal(game, move) { return false }
  :column(index) = move.from else return true
  move.to != :boat or any on_top in 1..=seats_with(game, none) { is_wanted(game, index, on_top) }
}

// A pile would take the card of that column that has that many cards on it.
pub spec fn is_wanted(game: Game, index: ColumnIndex, on_top: Int) -> Bool {
  card = game.columns[index].get(game.columns[index].size - 1 - on_top) else return false
  game.flood_ranks().has(card.rank) or game.ebb_ranks().has(card.rank)
}

// Moves that pass the replay show that their game can be won.
pub proof fn a_win_shows_it(game: Game, moves: [Move]) {
  require wins(game, moves)
  decreases moves.size
  claim can_be_won(game)

  if not moves.is_empty() { a_win_shows_it(after_move(game, moves[0]), moves[1..]) }
}

// Leaving out the other moves to the boat loses no win.
pub proof fn no_win_is_lost(game: Game) {
  require not is_cleared(game)
  require every move: Move {
    if is_worth_trying(game, move) { not can_be_won(after_move(game, move)) }
  }

  claim not can_be_won(game)

  prove every move: Move {
    if is_legal(game, move) { not can_be_won(after_move(game, move)) }
  } by {
    if not is_worth_trying(game, move) { idle_stow_loses(game, move) }
  }
}

proof fn idle_stow_loses(game: Game, stow: Move) {
  require is_legal(game, stow), not is_worth_trying(game, stow)
  require every move: Move {
    if is_worth_trying(game, move) { not can_be_won(after_move(game, move)) }
  }

  claim not can_be_won(after_move(game, stow))

  stowed = after_move(game, stow)
  prove every next: Move {
    if is_legal(stowed, next) { not can_be_won(after_move(stowed, next)) }
  } by {
    if next.from is :seat(_) {
      // The card could have gone straight to that pile.
      straight = Move { from: stow.from, to: next.to }
      prove is_worth_trying(game, straight)
        and after_move(game, straight) == after_move(stowed, next)
    } else {
      // The other column's card could have gone first.
      first = after_move(game, next)
      prove is_worth_trying(game, next)
        and is_legal(first, stow)
        and after_move(first, stow) == after_move(stowed, next)
    }
  }
}
