// Why a larger boat loses no win: the same moves never use its other seats.
import ../rules { Game, Move, SeatCount, after_move, is_legal, resized, wins }

pub proof fn more_seats_lose_no_win(game: Game, seats: SeatCount, moves: [Move]) {
  require wins(game, moves), seats >= game.boat.size
  decreases moves.size
  claim wins(resized(game, seats), moves)

  move = moves.first() else return
  more_seats_change_no_move(game, seats, move)
  more_seats_lose_no_win(after_move(game, move), seats, moves[1..])
}

pub proof fn more_seats_change_no_move(game: Game, seats: SeatCount, move: Move) {
  require is_legal(game, move), seats >= game.boat.size
  claim is_legal(resized(game, seats), move)
  claim after_move(resized(game, seats), move) == resized(after_move(game, move), seats)
}
