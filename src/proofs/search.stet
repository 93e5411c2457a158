// Terms and lemmas for the proof of the search.
part of search

spec fn fails_to_win(game: Game, step: Step) -> Bool {
  not is_step(game, step) or not winnability.can_be_won(after_move(game, move_of(game, step)))
}

proof fn no_step_wins(game: Game) {
  require not rules.is_cleared(game)
  require every kind: Kind {
    every from in 0..64 { fails_to_win(game, Step { kind, from }) }
  }

  claim not winnability.can_be_won(game)

  prove every move: Move {
    if winnability.is_worth_trying(game, move) {
      not winnability.can_be_won(after_move(game, move))
    }
  } by {
    step = step_for(game, move)
    if winnability.can_be_won(after_move(game, move)) {
      winnability.seats_make_no_difference(
        after_move(game, move),
        after_move(game, move_of(game, step)),
      )
    }
  }

  winnability.no_win_is_lost(game)
}

spec fn Solver.has_line_for(self, game: Game) -> Bool {
  @line_size <= min(winnability.most_moves(game), longest_line)
    and has_no_gaps(@line[..@line_size])
    and rules.wins(game, moves_of(game, @line[..@line_size]))
}

spec fn has_no_gaps(line: [Step?]) -> Bool {
  every step in line { step is not none }
}

// A line has its last step first.
spec fn moves_of(game: Game, line: [Step?]) -> [Move] {
  if line.is_empty() { return [] }
  step = line[line.size - 1] else return []
  [move_of(game, step)] + moves_of(after_move(game, move_of(game, step)), line[..line.size - 1])
}
