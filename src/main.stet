// nominator check FILE --controlling SIDE [--interval TIME] [--timeout TIME] [--attempts N]
//
// Ranks the pairs of the candidates in FILE, checks them, and nominates one for each component.
import cli
import grants
import io
import system
import ./candidates { Candidate, Side }
import ./checklist { Attempts }
import ./pacer { Interval }
import ./pairs
import ./prober { Prober, Session, Socket }
import ./report
import ./timeline { ProberError }

// Finds out which pair of addresses connects two peers. Each line of FILE is one candidate:
// SIDE COMPONENT KIND ADDRESS PRIORITY [BASE]
type Command =
  | check(file: cli.File, CheckOptions)  // check the pairs, and nominate the best that works

data CheckOptions {
  controlling: Side,          // the side that controls
  interval: Interval = 50ms,  // the least time between the starts of two checks
  timeout: Interval = 500ms,  // how long a check waits for its answer
  attempts: Attempts = 3,     // how many checks to try in each direction of a pair
}

Command is cli.Cli
CheckOptions is cli.Cli { controlling as "--controlling" }

type BadInput { message: Text }

fn read_candidates(file: cli.File) -> List<Candidate> {
  text = io.read_text(file.path()) catch e { fail BadInput { message: "{e}" } }
  listed = candidates.parse(text) catch e {
    fail BadInput { message: "line {e.number}: {e.problem.message}" }
  }

  for side in Side.all {
    if not listed.any(candidate => candidate.side == side) {
      fail BadInput { message: "the {side} side has no candidates" }
    }
  }

  listed
}

fn open_session(listed: [Candidate], options: CheckOptions) -> Session {
  match Session.open(grants.any_host(), listed.map(Socket.of), options.timeout) {
    :ok(session) => session
    :failed(e) => fail ProberError { message: e.message }
    :timed_out | :canceled | :malformed => fail timeline.no_reply()
  }
}

// Returns 0 if every component has a nominated pair, and 1 otherwise.
fn check_pairs(file: cli.File, options: CheckOptions) -> u8 {
  listed = read_candidates(file)
  ranked = pairs.rank(listed, options.controlling)
  Console.print(report.ranking(ranked, options.controlling))

  session = open_session(listed, options)
  Console.print("\nTimeline")
  checks = timeline.run(session, ranked, options.interval, options.attempts)

  Console.print("\nResult")
  components = Set.of(listed.map(candidate => candidate.component)).keys().sorted()
  for component in components {
    Console.print(report.conclusion(ranked, component, checks.nominee(component)))
  }

  if components.all(component => checks.nominee(component) is not none) { 0 } else { 1 }
}

fn report_error(exit_code: u8, message: Str) -> u8 {
  io.report(exit_code, "nominator: {system.unquoted_line(message)}")
}

fn main() -> u8 {
  command = cli.read<Command>("nominator") catch e { return cli.report(e) }
  match command {
    :check(file, options) => check_pairs(file, options)
  } catch e {
    match e {
      BadInput(bad) => report_error(2, bad.message)
      ProberError(broken) => report_error(3, broken.message)
    }
  }
}
