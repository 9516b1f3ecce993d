// nominator check FILE --controlling SIDE
//
// Ranks the pairs of the candidates in FILE.
import cli
import io
import system
import ./candidates { Candidate, Side }
import ./pairs
import ./report

// Finds out which pair of addresses connects two peers. Each line of FILE is one candidate:
// SIDE COMPONENT KIND ADDRESS PRIORITY [BASE]
type Command =
  | check(file: cli.File, CheckOptions)  // check the pairs, and nominate the best that works

data CheckOptions {
  controlling: Side,  // the side that controls
}

Command is cli.Cli
CheckOptions is cli.Cli { controlling as "--controlling" }

type BadInput { message: Text }

fn read_candidates(file: cli.File) -> List<Candidate> {
  text = io.read_text(file.path()) catch e { fail BadInput { message: "{e}" } }
  listed = candidates.parse(text) catch e {
    fail BadInput { message: "line {e.number}: {e.problem.message}" }
  }

  for side in Side.all {
    if not listed.any(candidate => candidate.side == side) {
      fail BadInput { message: "the {side} side has no candidates" }
    }
  }

  listed
}

fn check_pairs(file: cli.File, options: CheckOptions) -> u8 {
  listed = read_candidates(file)
  ranked = pairs.rank(listed, options.controlling)
  Console.print(report.ranking(ranked, options.controlling))
  0
}

fn report_error(exit_code: u8, message: Str) -> u8 {
  io.report(exit_code, "nominator: {system.unquoted_line(message)}")
}

fn main() -> u8 {
  command = cli.read<Command>("nominator") catch e { return cli.report(e) }
  match command {
    :check(file, options) => check_pairs(file, options)
  } catch e {
    report_error(2, e.message)
  }
}
