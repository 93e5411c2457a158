// Moves as the player types them: a column's number, a seat's letter or b for the boat's only card,
// and then f for the flood, e for the ebb or b for the boat.
import ./rules { Game, Move, SeatCount, SeatIndex, Source, Target }
import ./win { Win }

pub fn seat_letter(seat: SeatIndex) -> Str { ["w", "x", "y", "z"][seat] }

// Writes a move that's legal in that game.
pub fn text(game: Game, move: Move) -> Text {
  from = match move.from {
    :column(index) => "{index + 1}"
    :seat(seat) => if game.cards_aboard() == 1 { "b" } else { seat_letter(seat) }
  }

  "{from}{move.to.name[..1]}"
}

// Puts a legal move into words.
pub fn described(game: Game, move: Move) -> Text {
  card = game.card_at(move.from) else panic("a legal move has a card")
  "{card.name()} to the {move.to.name}"
}

// Returns a numbered line for each move.
pub fn solution(win: Win) -> Text {
  var game = win.game, lines = List<Text>()
  for at, move in win.moves {
    number = "{at + 1}".pad_start(3)
    lines.push("{number}. {text(game, move).pad_start(3)}  {described(game, move)}")
    game.play(move) catch _ { panic("a win's moves are legal") }
  }

  lines.join("\n")
}

// A move whose seat or target may be left for the game to work out.
pub data TypedMove { from: TypedSource, to: Target? }
pub type TypedSource = named(Source) | boat

// Reads one word in lower case, such as "10e", "bf", "xe" or "3".
pub fn parse(word: Str, seats: SeatCount) -> TypedMove? {
  if parse_source(word, seats) is some(from) { return TypedMove { from, to: none } }
  for to in Target.all {
    if word.strip_suffix(to.name[..1]) is some(rest) {
      return TypedMove { from: try parse_source(rest, seats), to }
    }
  }

  none
}

fn parse_source(word: Str, seats: SeatCount) -> TypedSource? {
  if word == "b" { return :boat }

  // A one-seat boat has no letters.
  for seat in 0..seats {
    if seats > 1 and word == seat_letter(seat) { return :named(:seat(seat)) }
  }

  number = try word.parse_digits(10)
  if 1 <= number <= rules.column_count { :named(:column(Int(number) - 1)) } else { none }
}
