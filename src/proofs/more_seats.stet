// Why a larger boat loses no win: the same moves never use its other seats.
import ../rules {
  Game, Move, SeatCount, Turn, after_move, is_legal, is_line_of_play, leads_to, max_seats, resized,
  wins,
}

pub proof fn more_seats_lose_no_win(game: Game, seats: SeatCount, moves: [Move]) {
  require wins(game, moves), seats >= game.boat.size
  decreases moves.size
  claim wins(resized(game, seats), moves)

  move = moves.first() else return
  more_seats_change_no_move(game, seats, move)
  more_seats_lose_no_win(after_move(game, move), seats, moves[1..])
}

pub proof fn more_seats_change_no_move(game: Game, seats: SeatCount, move: Move) {
  require is_legal(game, move), seats >= game.boat.size
  claim is_legal(resized(game, seats), move)
  claim after_move(resized(game, seats), move) == resized(after_move(game, move), seats)
}

// With the largest boat, turns that were taken with any boats lead on to the last game's win.
pub proof fn turns_keep_a_win(turns: [Turn], last: Game, rest: [Move]) {
  require is_line_of_play(turns), wins(last, rest)
  require if turns.last() is some(turn) { leads_to(turn, last) }
  decreases turns.size
  claim wins(resized(turns.first()?.game else last, max_seats), turns.map(turn => turn.move) + rest)

  if turns.first() is some(first) {
    more_seats_change_no_move(first.game, max_seats, first.move)
    turns_keep_a_win(turns[1..], last, rest)
  } else {
    more_seats_lose_no_win(last, max_seats, rest)
  }
}
