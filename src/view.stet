// Draws a game as lines of text.
import ./cards { Card, Rank }
import ./notation
import ./rules { Game, Move, Source }

pub type Style = plain | colored

const cell_width = 6

pub fn board(game: Game, style: Style) -> Text {
  gap = cell("")
  var lines = piles_and_boat(game, style)
  lines.push("")
  lines.push(row(List.filled_by(rules.column_count, index => cell("{index + 1}"))))

  tallest = game.columns.map(column => column.size).max() else 0
  for depth in 0..=tallest {
    lines.push(row(List.filled_by(rules.column_count, index => {
      column = game.columns[index]
      if depth < column.size { return card_cell(column[depth], style) }
      if depth == column.size { playable_mark(game, :column(index), style) } else { gap }
    })))
  }

  lines.join("\n").trim_end()
}

fn piles_and_boat(game: Game, style: Style) -> List<Text> {
  gap = cell("")
  names: List<Text> = [cell("Flood"), cell("↑"), gap, cell("Ebb"), cell("↓")]
  piles: List<Text> = [
    card_cell(game.flood, style),
    wanted_ranks(game.flood_ranks()),
    card_cell(game.ebb, style),
    wanted_ranks(game.ebb_ranks()),
  ]

  seats = game.boat.map(card => card.map(aboard => card_cell(aboard, style)) else cell("·"))
  marks = List.filled_by(seats.size, seat => playable_mark(game, :seat(seat), style))
  if seats.size == 1 {
    return [row(names + [gap, cell("Boat")]), row(piles + seats + marks)]
  }

  letters = List.filled_by(seats.size, seat => cell(notation.seat_letter(seat)))
  [row(names + [cell("Boat:")] + letters), row(piles + seats), row([gap.repeat(6)] + marks)]
}

pub fn either_rank(ranks: [Rank; 2]) -> Text {
  "{cards.rank_name(ranks[0])} or {cards.rank_name(ranks[1])}"
}

fn wanted_ranks(ranks: [Rank; 2]) -> Text { either_rank(ranks).pad_end(2 * cell_width) }

// Names the piles that would take the card, by their first letters.
fn playable_mark(game: Game, from: Source, style: Style) -> Text {
  var letters = ""
  if game.refusal(Move { from, to: :flood }) is none { letters.add("f") }
  if game.refusal(Move { from, to: :ebb }) is none { letters.add("e") }
  if letters.is_empty() { cell("") } else { painted_cell(letters, bold_green, style) }
}

const bold_green = "1;32"
const red_on_white = "31;107"
const black_on_white = "30;107"

fn card_cell(card: Card, style: Style) -> Text {
  painted_cell(card.name(), if card.suit.is_red { red_on_white } else { black_on_white }, style)
}

// The last space is left unpainted, to part each card from the next.
fn painted_cell(text: Str, colors: Str, style: Style) -> Text {
  match style {
    :plain => cell(text)
    :colored => "\u{1b}[{colors}m{face(text)}\u{1b}[0m "
  }
}

fn cell(text: Str) -> Text { face(text) + " " }

fn face(text: Str) -> Text { text.pad_start(cell_width - 2).pad_end(cell_width - 1) }

fn row(cells: [Text]) -> Text { " {cells.join("")}".trim_end() }
