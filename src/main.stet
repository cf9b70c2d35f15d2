// Who Cracks First: a game of nerve among the suspects in a pie theft.
import cli
import io
import ./clues { Headcount }
import ./session

// Plays Who Cracks First, a game of nerve among the suspects in a pie theft.
data Options {
  suspects: Headcount = 4,  // how many sit at the table, counting you
  seed: Int?,               // replay the game that had this seed
  no_blackmail: Bool,       // play without blackmail, as older games did
}

Options is cli.Cli { seed as "--seed N", suspects as "--suspects N" }

fn main() -> u8 {
  options = cli.read<Options>("who-cracks-first") catch e { return cli.report(e) }
  seed = options.seed else Random.below(1_000_000)
  session.run(options.suspects, seed, allows_blackmail: not options.no_blackmail) catch e {
    return io.report(1, "who-cracks-first: {e}")
  }

  0
}
