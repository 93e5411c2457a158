// These tests run the real main on a simulated machine.
import server/scenarios { becomes_true, run_command, start_command }

fn with_tool(scene: fn()) { scenarios.run(main, autostart: false, scene) }

// This also pins the shuffle, since players know a deal by its seed.
test "it says what it passed over, and prints the deal and its solution" with scenarios {
  with_tool(() => {
    run = run_command("2 --budget 10000 --solution")
    expect run.exit_code == 0 and run.stderr == ""
    expect run.stdout.lines()[..18] == [
      "Shuffle 2 is passed over: every line is a dead end (28 positions examined).",
      "Shuffle 3 is passed over: the budget ran out (10,000 positions examined).",
      "Shuffle 4 is passed over: the budget ran out (10,000 positions examined).",
      "Shuffle 5 is passed over: every line is a dead end (364 positions examined).",
      "Deal 6 can be won (5,629 positions examined).",
      "",
      " Flood    ↑         Ebb     ↓        Boat",
      "   4♥  4 or 5        A♦  A or K         ·",
      "",
      "    1     2     3     4     5     6     7     8     9    10",
      "   2♥   10♥    5♥    6♥    K♠    J♠    K♥   10♦    6♣    5♦",
      "   Q♥    Q♣    J♣    9♠    8♠    J♥    8♦    4♦    7♥    A♠",
      "   A♥    6♠    K♣    9♥    3♥    K♦    7♣    2♠    7♦    3♦",
      "   5♠    8♥    4♠    9♦   10♣    Q♦    2♦    6♦    3♣    Q♠",
      "   2♣    4♣    J♦    8♣    3♠   10♠    7♠    5♣    9♣    A♣",
      "          f                                   f           e",
      "",
      "  1.  8f  5♣ to the flood",
    ]
  })
}

test "a bad command line is refused" with scenarios {
  with_tool(() => {
    run = run_command(each("-1", "x", "1 2", "18446744073709551616", "--budget 999", "--budget"))
    expect run.exit_code == 2 and run.stdout == "" and run.stderr.starts_with("patience: ")
  })
}

test "the boat has from one to four seats, and both kinds of help explain them" with scenarios {
  with_tool(() => {
    run = run_command("6 --seats {each("0", "5", "-1", "2.5", "x", "")}")
    expect run.exit_code == 2 and run.stdout == "" and run.stderr.contains("--seats")
    expect run_command("--help").stdout.contains("--seats N")
    expect run_command("6", input: "help").stdout.contains("--seats")
  })
}

test "help fits a terminal of 80 columns" with scenarios {
  with_tool(() => {
    printed = run_command("6", input: "help").stdout
    expect printed.lines().filter(line => line.char_count() > 79) == []
  })
}

test "each size of boat gets the same deal, counts and solution" with scenarios {
  with_tool(() => {
    one = run_command("2 --budget 10000 --solution").stdout
    expect run_command("2 --budget 10000 --solution --seats 1").stdout == one

    // Only the board's top differs, and it's a line longer.
    larger = run_command("2 --budget 10000 --solution --seats {each(2..=4)}").stdout.lines()
    expect larger[..6] == one.lines()[..6] and larger[9..] == one.lines()[8..]
  })
}

test "typing the printed solution wins the game" with scenarios {
  with_tool(() => {
    (seed, seats) = (each(1, 6, 20), each(1..=4))
    printed = run_command("{seed} --seats {seats} --solution").stdout
    moves = printed.lines().filter(line => line.contains(" to the ")).map(line => line[5..8])
    run = run_command("{seed} --seats {seats}", input: moves.join("\n"))
    needed = if seats == 1 { "" } else { "You needed 1 of {seats} seats.\n" }
    expect run.exit_code == 0 and run.stdout.ends_with("You won, in {moves.size} moves!\n{needed}")
  })
}

test "the game ends at quit or at the end of the input" with scenarios {
  with_tool(() => {
    quit = run_command("6", input: "8f\nundo 1\nsolution\n?\nquit\n8f\n")
    expect quit.exit_code == 0 and quit.stdout.ends_with("to see how.\n")
    expect quit.stdout.contains("From the deal:\n  1.  8f  5♣ to the flood\n")
    expect quit.stdout.contains(session.help)
    ended = run_command("6", input: "8f")
    expect ended.exit_code == 0 and ended.stdout.ends_with("49 cards left.\n")
  })
}

test "a hint says so if its budget ran out as it looked for the move that lost" with scenarios {
  with_tool(() => {
    input = "10e 2b 8f\nhint\n"
    expect run_command("6", input: input).stdout.lines().last()
      == "The search finds no win from here. After undo 1, there is one."
    expect run_command("6 --budget 10000", input: input).stdout.lines().last_items(2) == [
      "The search finds no win from here. After undo 3, there is one.",
      "Fewer may do, but it ran out of budget. Ask again to go on.",
    ]
  })
}

test "a hint doesn't undo the moves before one that it has just advised" with scenarios {
  with_tool(() => {
    run = run_command("180 --budget 10000", input: "7f 4b be 8b 5e be 1b\nh\nh\nh\n2e 5e\nh\n")
    expect run.stdout.contains("Play 2e, 9♠ to the ebb.")
    expect run.stdout.lines().last()
      == "The search ran out of budget. Ask again to go on, or undo 1 to be sure."
  })
}

test "on a terminal, it prompts and answers each line as it comes" with scenarios {
  with_tool(() => {
    game = start_command("6", has_terminal: true)
    expect becomes_true(1s, () => game.terminal_output().ends_with("> "))
    expect game.terminal_output().contains("\u{1b}[31;107m")
    game.type_text("8f\n")
    expect becomes_true(1s, () => game.terminal_output().contains("49 cards left."))
    game.type_text("q\n")
    expect game.wait_for_exit(1s) == 0
  })
}

test "with no seed, it picks one" with scenarios {
  with_tool(() => {
    expect run_command("--budget 2000").stdout.contains("50 cards left.")
  })
}
