import random
import ./samples { from_boat, from_column, game_of, played, spade, tight_game }

fn session_with(game: Game, solution: [Move], budget: Int = 1000) -> Session {
  Session.new(Win.of(game, solution) else panic("these win"), Solver.new(4), budget, :plain)
}

// The 7 has to go in the boat.
fn new_session(seats: SeatCount = 1) -> Session {
  moves = [from_column(1, :boat), from_column(1, :flood), from_boat(:flood), from_column(2, :ebb)]
  session_with(game_of(5, 12, ["67", "J"]).with_seats(seats), moves)
}

// The ebb takes each card of this one column in turn, and the flood would take a 6 too.
fn session_for_ebb(column: Str, seats: SeatCount) -> Session {
  moves = List.filled(column.size, from_column(1, :ebb))
  session_with(game_of(5, 7, [column]).with_seats(seats), moves)
}

// Putting the 5 in the boat and playing on leaves it stranded there.
fn stranding_session(budget: Int = 1000) -> Session {
  moves = [1, 2, 1].map(number => from_column(number, :flood))
  session_with(game_of(5, 1, ["75", "6"]), moves, budget)
}

// Returns none unless a search wins the game. The hints take over its dead ends, as in a real game.
fn solved_session(game: Game, seats: SeatCount, budget: Int, hint_budget: Int) -> Session? {
  var solver = Solver.new(8)
  :won(win) = solver.solve(game, budget) else return none
  Session.new(win.with_seats(seats), solver, hint_budget, :plain)
}

fn tight_session(seed: u64, seats: SeatCount) -> Session? {
  solved_session(tight_game(seed), seats, budget: 10_000, hint_budget: 10_000)
}

// Names a seat by its letter, unless it's the one seat of a boat without letters.
fn typed(move: Move, seats: Int) -> Text {
  from = match move.from {
    :column(index) => "{index + 1}"
    :seat(seat) => if seats == 1 and seat == 0 { "b" } else { "wxyz"[seat..seat + 1] }
  }

  from + move.to.name[..1]
}

// Moves

test "a game is played to its end, in either case and with or without targets" {
  var session = new_session()
  expect session.respond("1B").ends_with("\n\n3 cards left.")
  expect session.respond("  1 \t2e ").ends_with("\n\n1 card left.") and not session.is_over()
  expect session.respond("b").ends_with("\n\nYou won, in 4 moves!") and session.is_over()
}

test "b is the only card aboard, whichever seat it's in, and undo gives each its seat back" {
  var session = new_session(3)
  _ = session.respond("2b 1b 1b w y")
  expect session.game().boat == [none, spade(7), none]
  expect session.respond("b").contains("You won")
  _ = session.respond("undo 2")
  expect session.game().boat == [none, spade(7), spade(6)]
}

test "the player chooses when both piles take a card" {
  var session = session_for_ebb("6", seats: 1)
  expect session.respond("1") == "Both piles take 6♠, so type 1f or 1e."
}

test "the choice of piles names a seat only if there are several cards aboard" {
  var session = session_for_ebb("67", seats: 2)
  _ = session.respond("1b 1b")
  expect session.respond("x") == "Both piles take 6♠, so type xf or xe."
  _ = session.respond("we")
  expect session.respond("x") == "Both piles take 6♠, so type bf or be."
}

test "a line stops at its first bad move" {
  var session = new_session()
  expect session.respond("1b 2b 2e")
    .ends_with("3 cards left.\nStopped after 1 move. The boat is full.")
  expect session.game() == played(new_session().game(), [from_column(1, :boat)])
}

test "any typing leaves the game as the rules made it" (words: List<Text>, moves: List<Move>) {
  seats = each(1..=4)
  var session = new_session(seats), model = copy session.game()
  for word in words { _ = session.respond(word) }
  _ = session.respond("restart")
  for move in moves {
    _ = session.respond(typed(move, seats))
    model.play(move) catch _ {}
    expect session.game() == model
  }
}

// Mistakes

table Mistake     | line: Str | reply: Str {
  nonsense        | "dance"   | "That's not a move. Type ? for help."
  empty_column    | "3f"      | "There's no card there."
  empty_boat      | "b"       | "There's no card there."
  flood           | "1f"      | "The flood takes only 5 or 6."
  ebb             | "1e"      | "The ebb takes only Q or J."
  no_pile         | "1"       | "Neither pile takes 7♠."
  nothing_to_undo | "undo"    | "There's no move to undo."
}

test "a mistake is explained, and changes nothing" {
  mistake = each(Mistake.all)
  seats = each(1, 3)
  var session = new_session(seats)
  expect session.respond(mistake.line) == mistake.reply and session == new_session(seats)
}

const name_a_seat = "The boat holds several cards, so name a seat."
const already_aboard = "That card is already in the boat."

table BoatMistake | seats: Int | moves: Str | line: Str | reply: Str {
  no_letters      | 1          | "1b"       | "wf"      | "That's not a move. Type ? for help."
  one_seat_again  | 1          | "1b"       | "bb"      | "The boat is full."
  lacks_seat      | 2          | "1b 1b"    | "y"       | "That's not a move. Type ? for help."
  full            | 2          | "1b 1b"    | "2b"      | "The boat is full."
  several         | 2          | "1b 1b"    | "bf"      | name_a_seat
  several_alone   | 3          | "1b 1b"    | "b"       | name_a_seat
  several_again   | 3          | "1b 1b"    | "bb"      | name_a_seat
  again           | 2          | "1b"       | "bb"      | already_aboard
  again_when_full | 2          | "1b 1b"    | "xb"      | already_aboard
  none_again      | 2          | ""         | "bb"      | "There's no card there."
  empty_seat      | 2          | "1b"       | "xb"      | "There's no card there."
  wrong_rank      | 2          | "1b 1b"    | "xe"      | "The ebb takes only Q or J."
  no_pile         | 2          | "1b 1b"    | "w"       | "Neither pile takes 7♠."
}

test "a mistake with the boat is explained, and changes nothing" {
  mistake = each(BoatMistake.all)
  var session = new_session(mistake.seats)
  _ = session.respond(mistake.moves)
  earlier = session
  expect session.respond(mistake.line) == mistake.reply and session == earlier
}

// Endings

test "a player with no moves is told so" {
  var session = stranding_session()
  expect session.respond("1b 2f 1f")
    .ends_with("1 card left, and no moves. Try hint, undo or restart.")
}

test "a player has no moves only if no seat can take a card or play one" {
  var game = game_of(5, 12, ["29"]).with_seats(2)
  game.boat[0] = spade(9)
  expect progress(game) == "3 cards left."
  game.boat[1] = spade(6)
  expect progress(game) == "4 cards left."
  game.boat[1] = spade(7)
  expect progress(game) == "4 cards left, and no moves. Try hint, undo or restart."
}

test "a win with a larger boat says the most cards that were aboard at once" {
  expect new_session(4).respond("1b 1b x 2b w x").ends_with("6 moves!\nYou needed 2 of 4 seats.")
  expect new_session(3).respond("1b 1b 2b x w y").ends_with("!\nYou needed 3 of 3 seats.")
  expect new_session(2).respond("2b b 1b 1f b").ends_with("!\nYou needed 1 of 2 seats.")
}

table Ending | seats: Int | last_line: Str {
  one        | 1          | "You won, in 7 moves!"
  too_few    | 2          | "You needed 3 seats, and finished with 2."
  enough     | 3          | "You needed 3 of 3 seats."
  spare      | 4          | "You needed 3 of 4 seats."
}

test "a win counts the seats that were needed before the boat changed" {
  ending = each(Ending.all)
  game = game_of(5, 12, ["678", "J"]).with_seats(3)
  var session = solved_session(game, 3, budget: 1000, hint_budget: 1000) else panic("it can be won")
  _ = session.respond("1b 1b 1b y x 2e")
  _ = session.respond("seats {ending.seats}")
  expect session.respond("b").lines().last() == ending.last_line
}

test "moves that were taken back need no seats" {
  var session = session_for_ebb("66", seats: 2)
  _ = session.respond("1b 1b")
  _ = session.respond(each("undo 2", "restart"))
  expect session.respond("1f 1f").ends_with("You won, in 2 moves!\nYou needed 0 of 2 seats.")
}

// Undo

test "undo and restart go back" {
  var session = new_session()
  after_one = session.respond("1b")
  after_two = session.respond("1f")
  _ = session.respond("2e")
  expect session.respond(each("undo 0", "u 4", "u -1", "u x")) == "You can undo up to 3 moves."
  expect session.respond("u") == after_two
  _ = session.respond("bf")
  expect session.respond("undo 2") == after_one
  expect session.respond("restart") == new_session().screen() and session == new_session()
  expect session.respond("restart") == session.respond("")
}

test "undo puts no card in a seat that has gone, but can pass over it or wait for it" {
  var session = new_session(2)
  _ = session.respond("2e 1b 1b x")
  _ = session.respond("seats 1")
  earlier = session
  expect session.respond("undo")
    == "That would leave 6♠ in seat x. Type seats 2 first, or undo 2 to go further back."
  expect session == earlier
  if each(true, false) {
    expect session.respond("undo 2") == new_session().respond("2e 1b")
  } else {
    _ = session.respond("seats 2")
    expect session.respond("undo") == new_session(2).respond("2e 1b 1b")
  }
}

// Seats

test "seats shows the game with that boat, and isn't a move" {
  (first, seats) = (each(1..=4), each(1..=4))
  var session = new_session(first), model = new_session(seats)
  _ = session.respond("1b")
  expect session.respond(" Seats\t{seats} ") == model.respond("1b")
  for line in ["wf", "z", "bb", "2b", "hint", "solution", each("undo", "restart"), "undo", "undo"] {
    expect session.respond(line) == model.respond(line)
  }

  expect session.respond("1b 1f bf 2e") == model.respond("1b 1f bf 2e") and session.is_over()
}

test "seats takes one number from 1 to 4, on a line of its own" {
  var session = new_session(2)
  rest = each("", "0", "5", "-1", "two", "2.0", "3 3", "3 1b", "18446744073709551619")
  expect session.respond("seats {rest}") == "Type seats and a number from 1 to 4."
  expect session.respond("seats3") == "That's not a move. Type ? for help."
  expect session == new_session(2)
  expect session.respond("1b seats 3").ends_with("That's not a move. Type ? for help.")
  expect session.game().boat.size == 2 and session.respond("help").contains("seats N")
}

test "a seat that holds a card can't go, even if an earlier one is empty" {
  var session = new_session(4)
  _ = session.respond(each("1b 1b 2b", "1b 1b 2b x w"))
  earlier = session
  expect session.respond("seats {each(1, 2)}")
    == "With J♠ in seat y, the boat needs at least 3 seats."
  expect session == earlier
  _ = session.respond("seats 3")
  expect session.game().boat == earlier.game().boat[..3]
}

// Hints

test "a hint gives a move, or how many to undo" {
  var session = new_session()
  expect session.respond("hint") == "Play 1b, 7♠ to the boat."
  _ = session.respond("2e")
  expect session.respond("h") == "Play 1b, 7♠ to the boat."

  session = stranding_session()
  _ = session.respond("1b 2f 1f")
  expect session.respond("h") == "The search finds no win from here. After undo 2, there is one."

  session = stranding_session(budget: 0)
  _ = session.respond("1b")
  expect session.respond("h")
    == "The search ran out of budget. Ask again to go on, or undo 1 to be sure."
}

// Goes back if the first hint says to, and then types each hint's move until the game is won.
fn win_by_hints(edit session: Session) {
  if session.respond("hint").cut_text("After ").1 is some(advice) {
    _ = session.respond(advice.cut(',').0)
  }

  while not session.is_over() {
    made = session.moves_made()
    advice = session.respond("hint").strip_prefix("Play ") else panic("the win was lost")
    _ = session.respond(advice.cut(',').0)
    expect session.moves_made() == made + 1
  }
}

test "after any moves, doing what the hints print wins the game" (seed: u64) {
  seats = each(1..=4)
  var session = tight_session(seed, seats) else return
  var generator = random.new(seed)
  for _ in 0..generator.below(10) {
    move = generator.choice(session.game().legal_moves()) else break
    _ = session.respond(typed(move, seats))
  }

  win_by_hints(edit session)
}

// All of them together

// Types moves, hints, undos and changes of size at random, and checks each against a plain model.
fn meddle(edit session: Session, edit generator: random.Rng) {
  // The model's boat has all four seats, and only the first `seats` may be used.
  var seats = session.game().boat.size, games: List<Game> = [session.game().with_seats(4)]
  for _ in 0..generator.below(30) {
    game = games[games.size - 1]
    match generator.below(6) {
      0 | 1 => {
        wanted = 1 + generator.below(4)
        _ = session.respond("seats {wanted}")
        if game.boat[wanted..].all(card => card is none) { seats = wanted }
      }
      2 => {
        kept = 1 + generator.below(games.size)
        _ = session.respond("undo {games.size - kept}")
        if games[kept - 1].boat[seats..].all(card => card is none) { games.truncate(kept) }
        _ = session.respond("hint")
      }
      else => for _ in 0..2 {
        move = generator.choice(session.game().legal_moves()) else break
        _ = session.respond(typed(move, seats))
        games.push(played(games[games.size - 1], [move]))
      }
    }

    expect session.game().boat.size == seats and session.moves_made() == games.size - 1
    expect session.game().with_seats(4) == games[games.size - 1]
  }
}

test "however the seats were changed, the hints win, and so does the solution" (seed: u64) {
  var session = tight_session(seed, each(1..=4)) else return
  var generator = random.new(seed)
  solution = session.respond("solution")
  length = session.adviser.wins.solution.moves.size
  meddle(edit session, edit generator)
  win_by_hints(edit session)
  expect session.respond("solution") == solution
  _ = session.respond("restart")
  expect session.respond(solution.lines()[1..].map(line => line[5..8]).join(" "))
    .contains("You won, in {length} moves!")
}

// A reply of one sentence or two can wrap and still be read, but these are laid out in columns.
test "every page fits a terminal of 80 columns, whatever the game and the boat" (seed: u64) {
  deal = Game.shuffled(seed)
  var session = solved_session(deal, each(1..=4), budget: 1000, hint_budget: 0) else return
  var generator = random.new(seed)
  meddle(edit session, edit generator)
  for command in ["", "solution", "help"] {
    expect session.respond(command).lines().filter(line => line.char_count() > 79) == []
  }
}
