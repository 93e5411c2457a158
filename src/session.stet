// One player's game: it takes each line that's typed, and returns what to print.
import ./dealer
import ./hints { Adviser }
import ./notation { TypedSource }
import ./playthrough { Playthrough }
import ./rules { Game, Move, Refusal, SeatCount, Source, Target, max_seats, resized }
import ./search { Solver }
import ./view { Style }
import ./win { Win }

pub const help = """
  Clear the columns and the boat. Only the last card of a column is free, and
  suits don't matter. The flood takes its own rank or the next one up, and the
  ebb its own rank or the next one down. Ranks go round, from king to ace.

  Each seat in the boat holds any card until a pile can take it. There's one
  seat, unless you type seats or start with --seats. More make the same deal
  easier. With several, they're named w, x, y and z, and a card goes to the first
  that's empty.

    3f  3e  3b   move column 3's card to the flood, the ebb or the boat
    bf  be       move the boat's only card to the flood or the ebb
    xf  xe  x    with several seats, move the card in seat x
    3   b        move that card to the one pile that takes it. A line can hold
                 several moves
    undo [N]     take back a move, or N of them (u)
    restart      go back to the deal
    seats N      give the boat 1 to 4 seats and play on. A seat has to be empty
                 to go
    hint         show a winning move, or how far back the game can still be
                 won (h)
    solution     show how the deal is won
    help  quit   (? and q)
  """

pub type Session {
  adviser: Adviser,
  style: Style,
  playthrough: Playthrough,
  has_quit: Bool = false,
}
  // However the boat has changed, a restart goes back to the cards that were dealt.
  claim @playthrough.deal() == @adviser.wins.solution.game

// Why a line couldn't be carried out, in words for the player.
type Complaint { message: Text }

pub fn Session.new(dealt: Win, take solver: Solver, budget: Int, style: Style) -> Session {
  adviser = Adviser.new(dealt, solver, budget)
  Session { adviser, style, playthrough: Playthrough.new(dealt.game) }
}

fn Session.game(self) -> read Game { @playthrough.game }

fn Session.moves_made(self) -> Size { @playthrough.turns.size }

pub fn Session.is_over(self) -> Bool { @has_quit or @game().is_won() }

pub fn Session.respond(edit self, line: Str) -> Text {
  lowered = line.lower_ascii()
  match lowered.words().list() {
    [] => @screen()
    ["help" | "?"] => help
    ["hint" | "h"] => @hint()
    ["solution"] => "From the deal:\n{notation.solution(@adviser.wins.solution)}"
    ["restart"] => @go_back_to(0)
    ["undo" | "u"] => @undo("1")
    ["undo" | "u", count] => @undo(count)
    ["seats", count] => @change_seats(count)
    ["seats", ..] => seats_usage
    ["quit" | "q"] => {
      @has_quit = true
      farewell(@adviser.budget)
    }
    words => @play_all(words)
  }
}

pub fn Session.screen(self) -> Text { "{view.board(@game(), @style)}\n\n{@status()}" }

fn Session.status(self) -> Text {
  if @game().is_won() { victory(@playthrough) } else { progress(@game()) }
}

fn progress(game: Game) -> Text {
  left = "{game.cards_left().with_noun("card", "cards")} left"
  if game.legal_moves().is_empty() {
    "{left}, and no moves. Try hint, undo or restart."
  } else {
    "{left}."
  }
}

fn victory(playthrough: Playthrough) -> Text {
  won = "You won, in {playthrough.turns.size.with_noun("move", "moves")}!"
  if playthrough.game.boat.size == 1 { won } else { "{won}\n{seats_needed(playthrough)}" }
}

fn seats_needed(playthrough: Playthrough) -> Text {
  seats = playthrough.game.boat.size
  needed = playthrough.turns.map(turn => turn.game.cards_aboard()).max() else 0
  if needed > seats {
    "You needed {needed} seats, and finished with {seats}."
  } else {
    "You needed {needed} of {seats} seats."
  }
}

// A deal's number isn't enough to get it again, since another budget may pass it over.
fn farewell(budget: Int) -> Text {
  option = if budget == dealer.default_budget { "" } else { "--budget {budget} " }
  "This deal could have been won. Add {option}--solution to its number to see how."
}

fn Session.hint(edit self) -> Text {
  if @game().is_won() { return @status() }
  match @adviser.hint(@playthrough) {
    :play(move) => "Play {notation.text(@game(), move)}, {notation.described(@game(), move)}."
    :lost(back) => no_win(back)
    :lost_within(back) =>
      "{no_win(back)}\nFewer may do, but it ran out of budget. Ask again to go on."
    :unsure(back) => "The search ran out of budget. Ask again to go on, or undo {back} to be sure."
  }
}

fn no_win(back: Int) -> Text {
  "The search finds no win from here. After undo {back}, there is one."
}

fn Session.undo(edit self, count_text: Str) -> Text {
  if @moves_made() == 0 { return "There's no move to undo." }
  if count_text.to_int() is some(count) and 1 <= count <= @moves_made() {
    @go_back_to(@moves_made() - count)
  } else {
    "You can undo up to {@moves_made().with_noun("move", "moves")}."
  }
}

// The boat keeps its size, so this is refused if a card would be in a seat that has gone.
fn Session.go_back_to(edit self, moves_made: Size) -> Text {
  claim @game().boat.size == (old self).game().boat.size and identical(@adviser, old @adviser)
  claim if (old @playthrough).turns.get(moves_made) is some(turn)
      and rules.fits(turn.game, @game().boat.size) {
    @game() == resized(turn.game, @game().boat.size)
      and @playthrough.turns == (old @playthrough).turns[..moves_made]
  } else {
    identical(self, old self)
  }

  if moves_made >= @moves_made() { return @screen() }
  if not @playthrough.can_go_back_to(moves_made) { return undo_refusal(@playthrough, moves_made) }
  @playthrough.go_back_to(moves_made)
  @screen()
}

// Names the card whose seat has gone, and the two ways round it.
fn undo_refusal(playthrough: Playthrough, moves_made: Size) -> Text {
  earlier = playthrough.turns[moves_made].game
  further = playthrough.turns.size - playthrough.latest_stop_before(moves_made)
  remedies = "Type seats {earlier.fewest_seats()} first, or undo {further} to go further back."
  "That would leave {last_passenger(earlier)}. {remedies}"
}

const seats_usage = "Type seats and a number from 1 to {max_seats}."

fn Session.change_seats(edit self, count_text: Str) -> Text {
  // Only the boat's size changes: not the deal, its solution, the moves made or any card's place.
  claim identical(self, Session { ..old self, playthrough: @playthrough })
  claim @playthrough.turns == (old @playthrough).turns
  claim resized(@game(), max_seats) == resized((old self).game(), max_seats)

  count = count_text.to_int() else return seats_usage
  seats = SeatCount.of(count) else return seats_usage
  if seats < @game().fewest_seats() {
    return "With {last_passenger(@game())}, the boat needs at least {@game().fewest_seats()} seats."
  }

  @playthrough.change_seats(seats)
  @screen()
}

// Names the card that keeps the boat from being smaller, and its seat.
fn last_passenger(game: Game) -> Text {
  seat = game.fewest_seats() - 1
  card = game.boat[seat] else panic("the boat isn't empty")
  "{card.name()} in seat {notation.seat_letter(seat)}"
}

// Stops at the first word that can't be played, and keeps the moves before it.
fn Session.play_all(edit self, words: [Str]) -> Text {
  for at, word in words {
    @play(word) catch complaint {
      if at == 0 { return complaint.message }
      return "{@screen()}\nStopped after {at.with_noun("move", "moves")}. {complaint.message}"
    }
  }

  @screen()
}

fn Session.play(edit self, word: Str) {
  typed = notation.parse(word, @game().boat.size)
    else fail Complaint { message: "That's not a move. Type ? for help." }
  from = source_of(@game(), typed.from)
  move = Move { from, to: typed.to else only_pile(@game(), from) }
  @playthrough.play(move) catch refusal {
    fail Complaint { message: explained(@game(), move, refusal) }
  }
}

fn source_of(game: Game, typed: TypedSource) -> Source {
  if typed is :named(source) { return source }
  if game.cards_aboard() > 1 {
    fail Complaint { message: "The boat holds several cards, so name a seat." }
  }

  :seat(game.boat.find_where(card => card is not none) else fail Complaint { message: no_card })
}

// The boat is never chosen for the player, since a slip of the finger would fill it.
fn only_pile(game: Game, from: Source) -> Target {
  card = game.card_at(from) else fail Complaint { message: no_card }
  to_flood = Move { from, to: :flood }
  to_ebb = Move { from, to: :ebb }
  match (game.refusal(to_flood), game.refusal(to_ebb)) {
    (none, some(_)) => :flood
    (some(_), none) => :ebb
    (some(_), some(_)) => fail Complaint { message: "Neither pile takes {card.name()}." }
    (none, none) => {
      choices = "{notation.text(game, to_flood)} or {notation.text(game, to_ebb)}"
      fail Complaint { message: "Both piles take {card.name()}, so type {choices}." }
    }
  }
}

const no_card = "There's no card there."
const boat_is_full = "The boat is full."

fn explained(game: Game, move: Move, refusal: Refusal) -> Text {
  match refusal {
    :no_card => no_card
    :boat_is_full => boat_is_full
    // A card that's aboard fills a one-seat boat, so that game needs only one reply for a move that
    // the boat can't take. A larger boat may still have room.
    :already_aboard if game.boat.size == 1 => boat_is_full
    :already_aboard => "That card is already in the boat."
    :wrong_rank => {
      ranks = if move.to == :flood { game.flood_ranks() } else { game.ebb_ranks() }
      "The {move.to.name} takes only {view.either_rank(ranks)}."
    }
  }
}
