// What it means that a game can be won, and why the search needn't try every move to the boat.
// This is all proof, and none of it is built.
import ../cards { Rank }
import ../rules {
  ColumnIndex, Game, Move, SeatCount, Turn, after_move, fits, resized, first_empty_seat, is_cleared,
  is_legal, moved_card, seats_with, wins,
}

pub spec fn can_be_won(game: Game) -> Bool {
  opaque

  decreases most_moves(game)

  is_cleared(game) or any move: Move { is_legal(game, move) and can_be_won(after_move(game, move)) }
}

// The boat can be given that size, and the game can then be won.
pub spec fn can_be_won_with(game: Game, seats: SeatCount) -> Bool {
  fits(game, seats) and can_be_won(resized(game, seats))
}

// Each card in the columns moves at most twice, and each in the boat once.
pub spec fn most_moves(game: Game) -> Int {
  claim result >= 0

  2 * game.columns.sum(column => column.size) + game.boat.count(card => card is not none)
}

// A move to the boat has to dig toward a card which a pile would take now, and which has no more
// cards on it than there are empty seats.
pub spec fn is_worth_trying(game: Game, move: Move) -> Bool {
  if not is_legal(game, move) { return false }
  :column(index) = move.from else return true
  move.to != :boat or any on_top in 1..=seats_with(game, none) { is_wanted(game, index, on_top) }
}

// A pile would take the card of that column that has that many cards on it.
pub spec fn is_wanted(game: Game, index: ColumnIndex, on_top: Int) -> Bool {
  card = game.columns[index].get(game.columns[index].size - 1 - on_top) else return false
  game.flood_ranks().has(card.rank) or game.ebb_ranks().has(card.rank)
}

// Moves that pass the replay show that their game can be won.
pub proof fn a_win_shows_it(game: Game, moves: [Move]) {
  require wins(game, moves)
  decreases moves.size
  claim can_be_won(game)

  if not moves.is_empty() { a_win_shows_it(after_move(game, moves[0]), moves[1..]) }
}

// A game that's lost with some boat stays lost with it, for as long as that boat would have done.
pub proof fn lost_stays_lost(turns: [Turn], seats: SeatCount) {
  require rules.is_line_of_play(turns), every turn in turns { fits(turn.game, seats) }
  require if turns.first() is some(first) { not can_be_won_with(first.game, seats) }
  decreases turns.size
  claim every turn in turns { not can_be_won_with(turn.game, seats) }

  if turns.size < 2 { return }
  no_move_saves(turns[0], turns[1].game, seats)
  lost_stays_lost(turns[1..], seats)
}

proof fn no_move_saves(turn: Turn, later: Game, seats: SeatCount) {
  require rules.leads_to(turn, later), fits(turn.game, seats), not can_be_won_with(turn.game, seats)
  claim not can_be_won_with(later, seats)

  if fits(later, seats) {
    prove is_legal(resized(turn.game, seats), turn.move)
    prove after_move(resized(turn.game, seats), turn.move) == resized(later, seats)
  }
}

// Leaving out the other moves to the boat loses no win.
pub proof fn no_win_is_lost(game: Game) {
  require not is_cleared(game)
  require every move: Move {
    if is_worth_trying(game, move) { not can_be_won(after_move(game, move)) }
  }

  decreases most_moves(game)
  claim not can_be_won(game)

  prove every move: Move {
    if is_legal(game, move) { not can_be_won(after_move(game, move)) }
  } by {
    if not is_worth_trying(game, move) {
      idle_stow_gains_nothing(game, move)
      no_win_is_lost(after_move(game, move))
    }
  }
}

proof fn idle_stow_gains_nothing(game: Game, stow: Move) {
  require is_legal(game, stow), not is_worth_trying(game, stow)
  require every move: Move {
    if is_worth_trying(game, move) { not can_be_won(after_move(game, move)) }
  }

  spec stowed = after_move(game, stow)
  claim not is_cleared(stowed)
  claim every next: Move {
    if is_worth_trying(stowed, next) { not can_be_won(after_move(stowed, next)) }
  } by {
    if next.from is :seat(seat) and first_empty_seat(game) == seat {
      // The card could have gone straight to that pile.
      straight = Move { from: stow.from, to: next.to }

      // That's a move worth trying, and has the same result.
      prove is_worth_trying(game, straight)
        and after_move(game, straight) == after_move(stowed, next)
    } else {
      // The other card could have gone first.
      other_card_can_go_first(game, stow, next)
      first = after_move(game, next)
      if can_be_won(after_move(stowed, next)) {
        seats_make_no_difference(after_move(stowed, next), after_move(first, stow))
      }
    }
  }
}

proof fn other_card_can_go_first(game: Game, stow: Move, next: Move) {
  spec stowed = after_move(game, stow)
  spec first = after_move(game, next)

  require is_legal(game, stow), not is_worth_trying(game, stow), is_worth_trying(stowed, next)
  require not (next.from is :seat(seat) and first_empty_seat(game) == seat)

  claim is_worth_trying(game, next) and is_legal(first, stow)
  claim are_alike(after_move(stowed, next), after_move(first, stow))

  seats_follow(game, stow)
  seats_follow(stowed, next)

  // If this column had a wanted card within reach, the stow would have been worth trying.
  prove next.from != stow.from
  prove moved_card(game, next) == moved_card(stowed, next)
  seats_follow(game, next)
  prove moved_card(first, stow) == moved_card(game, stow)
  seats_follow(first, stow)
}

// They differ at most in suits and in the order of their seats.
pub spec fn are_alike(one: Game, other: Game) -> Bool {
  one.columns == other.columns
    and one.flood.rank == other.flood.rank
    and one.ebb.rank == other.ebb.rank
    and every rank: Rank? { seats_with(one, rank) == seats_with(other, rank) }
}

pub proof fn seats_make_no_difference(one: Game, other: Game) {
  require are_alike(one, other), can_be_won(one)
  decreases most_moves(one)
  claim can_be_won(other)

  if is_cleared(one) {
    prove every card in other.boat { card is none } by {
      prove seats_with(one, card?.rank) == seats_with(other, card?.rank)
    }

    return
  }

  prove every move: Move {
    if is_legal(one, move) and can_be_won(after_move(one, move)) { can_be_won(other) }
  } by {
    rank = moved_card(one, move)?.rank
    prove seats_with(one, rank) == seats_with(other, rank)
    prove if move.from is :seat(_) { seats_with(one, rank) > 0 }
    same = like_move(one, other, move)
    moves_keep_alike(one, other, move, same)
    seats_make_no_difference(after_move(one, move), after_move(other, same))
  }
}

// The move in the other game that takes a card of the same rank to the same place.
spec fn like_move(one: Game, other: Game, move: Move) -> Move {
  :seat(_) = move.from else return move
  seat = other.boat.find_where(card => card?.rank == moved_card(one, move)?.rank) else return move
  Move { from: :seat(seat), to: move.to }
}

pub proof fn moves_keep_alike(one: Game, other: Game, move: Move, same: Move) {
  require are_alike(one, other), is_legal(one, move), same.to == move.to
  require same.from == move.from or (same.from is :seat(_) and move.from is :seat(_))
  require moved_card(one, move)?.rank == moved_card(other, same)?.rank
  claim is_legal(other, same) and are_alike(after_move(one, move), after_move(other, same))

  seats_follow(other, same)
}

// What a move does to the numbers of cards aboard.
pub proof fn seats_follow(game: Game, move: Move) {
  require is_legal(game, move)

  spec later = after_move(game, move)
  spec moved = moved_card(game, move)?.rank
  claim later.boat.size == game.boat.size
  claim every rank: Rank? {
    change = Int(rank == moved) - Int(rank is none)
    seats_with(later, rank)
      == seats_with(game, rank)
        + (if move.to == :boat { change } else if move.from is :seat(_) { -change } else { 0 })
  }
}
