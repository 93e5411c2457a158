// A game together with the moves that led to it from the deal.
import ./proofs/more_seats { turns_keep_a_win }
import ./rules { Game, Move, SeatCount, Turn, max_seats, resized }
import ./win { Win }

// The boat may change size between one turn and the next.
pub type Playthrough { pub readonly game: Game, pub readonly turns: List<Turn> }
  claim rules.is_line_of_play(@turns)
  claim if @turns.last() is some(turn) { rules.leads_to(turn, @game) }

pub fn Playthrough.new(deal: Game) -> Playthrough { Playthrough { game: deal, turns: [] } }

// Returns the game as it was dealt, but with the largest boat, which has room for every move since.
pub fn Playthrough.deal(self) -> Game {
  claim result == resized(@turns.first()?.game else @game, max_seats)

  if @turns.first() is some(turn) {
    turn.game.with_seats(max_seats)
  } else {
    @game.with_seats(max_seats)
  }
}

pub fn Playthrough.play(edit self, move: Move) {
  turn = Turn { game: @game, move }
  @game.play(move)
  @turns.push(turn)
}

pub fn Playthrough.change_seats(edit self, seats: SeatCount) {
  require seats >= @game.fewest_seats()

  @game = @game.with_seats(seats)
}

// The boat keeps its size, so going back mustn't put a card in a seat that has gone.
pub fn Playthrough.can_go_back_to(self, moves_made: Size) -> Bool {
  @turns.get(moves_made) is some(turn) and turn.game.fewest_seats() <= @game.boat.size
}

// Returns the latest point before that one which the player can go back to.
pub fn Playthrough.latest_stop_before(self, moves_made: Size) -> Size {
  for earlier in reverse 0..moves_made {
    if @can_go_back_to(earlier) { return earlier }
  }

  panic("the deal's boat is empty")
}

// Returns the game that going back to that point would give.
pub fn Playthrough.game_at(self, moves_made: Size) -> Game {
  require @can_go_back_to(moves_made)

  @turns[moves_made].game.with_seats(@game.boat.size)
}

pub fn Playthrough.go_back_to(edit self, moves_made: Size) {
  require @can_go_back_to(moves_made)

  @game = @game_at(moves_made)
  @turns.truncate(moves_made)
}

// Takes a win from the game that was reached after that many moves, and puts those moves in front.
pub fn Playthrough.whole_win(self, moves_made: Size, rest: Win) -> Win {
  proved require @has_reached(moves_made, rest.game)
  claim result.game == @deal()
  claim result.moves == @turns[..moves_made].map(turn => turn.move) + rest.moves
  claim Win.of never returned none

  proof turns_keep_a_win(@turns[..moves_made], rest.game, rest.moves)
  made = @turns[..moves_made].map(turn => turn.move)
  Win.of(@deal(), made + rest.moves) else panic("more seats lose no win")
}

// That many moves led to that game, whatever the size of its boat.
pub spec fn Playthrough.has_reached(self, moves_made: Int, game: Game) -> Bool {
  0 <= moves_made <= @turns.size
    and resized(game, max_seats) == resized(@turns.get(moves_made)?.game else @game, max_seats)
}
