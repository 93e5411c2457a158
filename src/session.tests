import ./samples { from_boat, from_column, game_of, played }

// The 7 has to go in the boat.
fn new_session() -> Session {
  game = game_of(5, 12, ["67", "J"])
  moves = [from_column(1, :boat), from_column(1, :flood), from_boat(:flood), from_column(2, :ebb)]
  Session.new(Win.of(game, moves) else panic("these win"), Solver.new(4), 1000, :plain)
}

test "a game is played to its end, in either case and with or without targets" {
  var session = new_session()
  expect session.respond("1B").ends_with("\n\n3 cards left.")
  expect session.respond("  1 \t2e ").ends_with("\n\n1 card left.") and not session.is_over()
  expect session.respond("b").ends_with("\n\nYou won, in 4 moves!") and session.is_over()
}

table Mistake     | line: Str | reply: Str {
  nonsense        | "dance"   | "That's not a move. Type ? for help."
  empty_column    | "3f"      | "There's no card there."
  empty_boat      | "b"       | "There's no card there."
  flood           | "1f"      | "The flood takes only 5 or 6."
  ebb             | "1e"      | "The ebb takes only Q or J."
  no_pile         | "1"       | "Neither pile takes 7♠."
  nothing_to_undo | "undo"    | "There's no move to undo."
}

test "a mistake is explained, and changes nothing" {
  mistake = each(Mistake.all)
  var session = new_session()
  expect session.respond(mistake.line) == mistake.reply and session == new_session()
}

test "the player chooses when both piles take a card" {
  win = Win.of(game_of(5, 7, ["6"]), [from_column(1, :ebb)]) else panic("this wins")
  var session = Session.new(win, Solver.new(4), 1000, :plain)
  expect session.respond("1") == "Both piles take 6♠, so type 1f or 1e."
}

test "a line stops at its first bad move" {
  var session = new_session()
  expect session.respond("1b 2b 2e")
    .ends_with("3 cards left.\nStopped after 1 move. The boat is full.")
  expect session.game == played(session.dealt.game, [from_column(1, :boat)])
}

test "undo and restart go back" {
  var session = new_session()
  after_one = session.respond("1b")
  after_two = session.respond("1f")
  _ = session.respond("2e")
  expect session.respond(each("undo 0", "u 4", "u -1", "u x")) == "You can undo up to 3 moves."
  expect session.respond("u") == after_two
  _ = session.respond("bf")
  expect session.respond("undo 2") == after_one
  expect session.respond("restart") == new_session().screen() and session == new_session()
  expect session.respond("restart") == session.respond("")
}

test "a player with no moves is told so" {
  win = Win.of(game_of(5, 1, ["75", "6"]), [
    from_column(1, :flood),
    from_column(2, :flood),
    from_column(1, :flood),
  ])
  var session = Session.new(win else panic("these win"), Solver.new(4), 1000, :plain)
  expect session.respond("1b 2f 1f")
    .ends_with("1 card left, and no moves. Try hint, undo or restart.")
}

test "any typing leaves the game as the rules made it" (words: List<Text>, moves: List<Move>) {
  var session = new_session(), model = copy session.game
  for word in words { _ = session.respond(word) }
  _ = session.respond("restart")
  for move in moves {
    if move.from is :seat(1..=3) { continue }
    _ = session.respond(notation.text(move))
    model.play(move) catch _ {}
    expect session.game == model
  }
}

test "a hint gives a move, or how many to undo" {
  var session = new_session()
  expect session.respond("hint") == "Play 1b, 7♠ to the boat."
  _ = session.respond("2e")
  expect session.respond("h") == "Play 1b, 7♠ to the boat."

  moves = [from_column(1, :flood), from_column(2, :flood), from_column(1, :flood)]
  win = Win.of(game_of(5, 1, ["75", "6"]), moves) else panic("these win")
  session = Session.new(win, Solver.new(4), 1000, :plain)
  _ = session.respond("1b 2f 1f")
  expect session.respond("h") == "The search finds no win from here. After undo 2, there is one."

  session = Session.new(win, Solver.new(4), 0, :plain)
  _ = session.respond("1b")
  expect session.respond("h")
    == "The search ran out of budget. Ask again to go on, or undo 1 to be sure."
}
