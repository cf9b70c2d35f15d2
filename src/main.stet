// Who Cracks First: a game of nerve among the suspects in a pie theft.
import cli
import io
import ./clues { Headcount }
import ./session

// Plays Who Cracks First, a game of nerve among the suspects in a pie theft.
data Options {
  suspects: Headcount = 4,  // how many sit at the table, counting you
  seed: Int?,               // replay the game that had this seed
}

Options is cli.Cli { seed as "--seed N", suspects as "--suspects N" }

fn main() -> u8 {
  options = cli.read<Options>("who-cracks-first") catch e { return cli.report(e) }
  session.run(options.suspects, options.seed else Random.below(1_000_000)) catch e {
    return io.report(1, "who-cracks-first: {e}")
  }

  0
}
