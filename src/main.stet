// patience [SEED] [--solution] [--budget POSITIONS] [--seats N]
import cli
import cores
import io
import ./dealer { Budget, PassedOver }
import ./notation
import ./rules { SeatCount }
import ./search { Solver }
import ./session { Session }
import ./view { Style }

// Deals a game of Ebb and Flood that's known to be winnable.
data Options {
  seed: u64?,                              // the first shuffle to try, or else a random one
  solution: Bool,                          // print the deal and its winning moves, and don't play
  budget: Budget = dealer.default_budget,  // the most positions to examine in one search
  seats: SeatCount = 1,                    // how many cards the boat holds; more is easier
}

Options is cli.Cli {
  seed as "SEED", budget as "--budget POSITIONS", seats as "--seats N"
}

// A random seed is short enough to note down.
const random_seeds = 1_000_000

fn main() -> u8 {
  options = cli.read<Options>("patience") catch e { return cli.report(e) }
  seed = options.seed else u64(Random.below(random_seeds))

  // Without this, a quarter of the table is often in small pages, which take longer to fault in
  // than a short search takes.
  cores.use_huge_pages()
  var solver = Solver.new()
  deal = dealer.deal(edit solver, seed, options.budget, passed => Console.print(excuse(passed)))
  Console.print("Deal {deal.seed} can be won ({positions(deal.examined)} examined).\n")
  win = deal.win.with_seats(options.seats)
  if options.solution {
    Console.print("{view.board(win.game, output_style())}\n\n{notation.solution(win)}")
    return 0
  }

  play(Session.new(win, solver, options.budget, output_style())) catch e {
    return io.report(1, "patience: {e}")
  }

  0
}

fn play(take session: Session) {
  Console.print("{session.screen()} Type a move such as 3f, or ? for the rules.")
  var input = io.stdin()
  while not session.is_over() {
    if Terminal.is_terminal(:input) { io.write_stdout("> ") }
    line = input.read_line() else break
    Console.print("\n{session.respond(line.utf8_lossy())}")
  }
}

fn excuse(passed: PassedOver) -> Text {
  reason = match passed.reason {
    :dead_end => "every line is a dead end"
    :cut_short => "the budget ran out"
  }

  "Shuffle {passed.seed} is passed over: {reason} ({positions(passed.examined)} examined)."
}

fn positions(count: Int) -> Text {
  "{count.with_commas()} {if count == 1 { "position" } else { "positions" }}"
}

fn output_style() -> Style {
  wants_color = (Env.get("NO_COLOR") else "").is_empty() and Env.get("TERM") != "dumb"
  if wants_color and Terminal.is_terminal(:output) { :colored } else { :plain }
}
