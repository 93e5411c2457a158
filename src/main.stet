// patience SEED
import cli
import ./rules { Game }
import ./view

// Shows a shuffle of Ebb and Flood.
data Options { seed: u64 }

Options is cli.Cli { seed as "SEED" }

fn main() -> u8 {
  options = cli.read<Options>("patience") catch e { return cli.report(e) }
  Console.print(view.board(Game.shuffled(options.seed), :plain))
  0
}
