// Moves as the player types them: a column's number or b for the boat, and then f for the flood, e
// for the ebb or b for the boat.
import ./rules { Game, Move }
import ./win { Win }

pub fn text(move: Move) -> Text {
  from = match move.from {
    :column(index) => "{index + 1}"
    :boat => "b"
  }

  "{from}{move.to.name[..1]}"
}

// Puts a legal move into words.
pub fn described(game: Game, move: Move) -> Text {
  card = game.card_at(move.from) else panic("a legal move has a card")
  "{card.name()} to the {move.to.name}"
}

// Returns a numbered line for each move.
pub fn solution(win: Win) -> Text {
  var game = win.game, lines = List<Text>()
  for at, move in win.moves {
    lines.push("{"{at + 1}".pad_start(3)}. {text(move).pad_start(3)}  {described(game, move)}")
    game.play(move) catch _ { panic("a win's moves are legal") }
  }

  lines.join("\n")
}
