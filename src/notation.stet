// Moves as the player types them: a column's number or b for the boat, and then f for the flood, e
// for the ebb or b for the boat.
import ./rules { Game, Move, Source, Target }
import ./win { Win }

pub fn text(move: Move) -> Text {
  from = match move.from {
    :column(index) => "{index + 1}"
    :seat(_) => "b"
  }

  "{from}{move.to.name[..1]}"
}

// Puts a legal move into words.
pub fn described(game: Game, move: Move) -> Text {
  card = game.card_at(move.from) else panic("a legal move has a card")
  "{card.name()} to the {move.to.name}"
}

// Returns a numbered line for each move.
pub fn solution(win: Win) -> Text {
  var game = win.game, lines = List<Text>()
  for at, move in win.moves {
    lines.push("{"{at + 1}".pad_start(3)}. {text(move).pad_start(3)}  {described(game, move)}")
    game.play(move) catch _ { panic("a win's moves are legal") }
  }

  lines.join("\n")
}

// A move whose target may be left for the game to work out.
pub data TypedMove { from: Source, to: Target? }

// Reads one word in lower case, such as "10e", "bf" or "3".
pub fn parse(word: Str) -> TypedMove? {
  if parse_source(word) is some(from) { return TypedMove { from, to: none } }
  for to in Target.all {
    if word.strip_suffix(to.name[..1]) is some(rest) {
      return TypedMove { from: try parse_source(rest), to }
    }
  }

  none
}

fn parse_source(word: Str) -> Source? {
  if word == "b" { return :seat(0) }
  number = try word.parse_digits(10)
  if 1 <= number <= rules.column_count { :column(Int(number) - 1) } else { none }
}
