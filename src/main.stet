// nominator check FILE --controlling SIDE [--interval TIME] [--timeout TIME] [--attempts N]
//   [--helper ADDRESS] [--learn] [--summary] [--deadline TIME]
// nominator serve FILE --listen ADDRESS
//
// `check` ranks the pairs of the candidates in FILE, checks them, and nominates one for each
// component. If the remote side is another machine, `serve` runs there as its helper.
import addr { Endpoint }
import cli
import glue
import grants
import io
import net
import system
import ./candidates { Candidate, Side }
import ./checklist { Attempts }
import ./helping
import ./pacer { Interval }
import ./pairs
import ./plan { Plan }
import ./prober { Helper, Prober, Session, Socket, UnusableReply }
import ./probing
import ./report
import ./timeline { Ending }

// No check or nomination gets round what's proved of one call of `timeline.run`, and of its one
// call of `probing.probe`.
claim never uses Prober.send except [probing.probe]
claim never uses Prober.next_outcome except [probing.probe]
claim never uses Prober.restart_deadline except [probing.probe]
claim never uses pairs.learn except [probing.probe]
claim never uses report.start except [probing.probe]
claim never uses report.outcome except [probing.probe]
claim never uses report.learning except [probing.probe]
claim never uses probing.probe except [timeline.run]
claim never uses report.nomination except [timeline.run]
claim never uses report.summary except [timeline.run]
claim before timeline.run { not timeline.run called }

// Finds out which pair of addresses connects two peers. Each line of FILE is one candidate:
// SIDE COMPONENT KIND ADDRESS PRIORITY [BASE]
type Command =
  | check(file: cli.File, CheckOptions)  // check the pairs, and nominate the best that works
  | serve(file: cli.File, ServeOptions)  // be the helper on the remote side's machine

data CheckOptions {
  controlling: Side,          // the side that controls
  interval: Interval = 50ms,  // the least time between the starts of two checks
  timeout: Interval = 500ms,  // how long a check waits for its answer
  attempts: Attempts = 3,     // how many checks to try in each direction of a pair
  helper: Endpoint?,          // where `serve` is listening, if the remote side is another machine
  learn: Bool,                // also try the addresses that checks turn out to arrive from
  summary: Bool,              // print each pair's outcomes, and no ranking or timeline
  deadline: Interval?,        // start no more checks once the timeline reaches this time
}

data ServeOptions {
  listen: net.Address,  // the host and TCP port at which `check` will reach this helper
}

Command is cli.Cli

CheckOptions is cli.Cli {
  controlling as "--controlling SIDE", helper as "--helper ADDRESS"
}

ServeOptions is cli.Cli { listen as "--listen ADDRESS" }

type BadInput { message: Text }

fn read_candidates(file: cli.File) -> List<Candidate> {
  text = io.read_text(file.path()) catch e { fail BadInput { message: "{e}" } }
  listed = candidates.parse(text) catch e {
    fail BadInput { message: "line {e.number}: {e.problem.message}" }
  }

  for side in Side.all {
    if not listed.any(candidate => candidate.side == side) {
      fail BadInput { message: "the {side} side has no candidates" }
    }
  }

  listed
}

// Returns 0 if every component has a nominated pair, and 1 otherwise.
fn check_pairs(file: cli.File, options: CheckOptions) -> u8 {
  // What's checked is the ranking of the file's candidates, as it was shown, with the user's
  // options.
  claim before pairs.rank(given, controlling) {
    last read_candidates returned in_file
      and given == in_file
      and controlling == options.controlling
  }

  claim before Prober.open(_, _, timeout, _, deadline) {
    timeout == options.timeout and deadline == options.deadline
  }

  claim before timeline.run(_, checked, plan) {
    last pairs.rank returned ranking
      and checked == ranking
      and (options.summary or report.ranking(checked, options.controlling) called)
      and plan.controlling == options.controlling
      and plan.learns == options.learn
      and plan.interval == options.interval
      and plan.attempts == options.attempts
      and plan.summarizes == options.summary
      and plan.deadline == options.deadline
  }

  // The result and the exit code follow the run's own nominations.
  claim before report.conclusion(shown, component, nominee, is_out_of_time, doubts) {
    any timeline.run returned run {
      shown == run.checks.pairs
        and nominee == run.checks.nominee(component)
        and is_out_of_time == run.checks.is_out_of_time(component)
        and doubts == run.doubts.filter(doubt => shown[doubt.pair].local.component == component)
    }
  }

  claim if succeeds {
    last read_candidates returned in_file
      and last timeline.run returned run
      and result
        == if in_file.all(candidate => run.checks.nominee(candidate.component) is not none) {
          0
        } else {
          1
        }
  }

  listed = read_candidates(file)
  ranked = pairs.rank(listed, options.controlling)
  if not options.summary { Console.print(report.ranking(ranked, options.controlling)) }

  helper = options.helper.map(address => "{address}")
  sockets = listed.map(Socket.of)
  session = Session.open(grants.any_host(), sockets, options.timeout, helper, options.deadline)

  if not options.summary { Console.print("\nTimeline") }
  plan = Plan {
    controlling: options.controlling,
    interval: options.interval,
    attempts: options.attempts,
    learns: options.learn,
    summarizes: options.summary,
    deadline: options.deadline,
  }

  Ending { checks, doubts } = timeline.run(session, ranked, plan)

  Console.print("\nResult")
  components = Set.of(listed.map(candidate => candidate.component)).keys().sorted()
  for component in components {
    (nominee, is_out_of_time) = (checks.nominee(component), checks.is_out_of_time(component))
    its_doubts = doubts.filter(doubt => checks.pairs[doubt.pair].component() == component)
    Console.print(report.conclusion(checks.pairs, component, nominee, is_out_of_time, its_doubts))
  }

  if components.all(component => checks.nominee(component) is not none) { 0 } else { 1 }
}

// Runs until it's interrupted, so that one helper can serve many runs of `check`.
fn serve(file: cli.File, options: ServeOptions) -> u8 {
  sockets = read_candidates(file).map(Socket.of)
  listener = net.listen(options.listen.host, options.listen.port) catch e {
    fail BadInput { message: "{e}" }
  }

  helper = Helper.bind(grants.any_host(), sockets)
  port = net.LocalPort.of_conn(listener) else panic("a TCP listener has a port")
  Console.print("Helping the remote side at {options.listen.line_with_port(port)}")
  helping.serve(helper, listener)
  0
}

fn report_error(exit_code: u8, message: Str) -> u8 {
  io.report(exit_code, "nominator: {system.unquoted_line(message)}")
}

fn main() -> u8 {
  command = cli.read<Command>("nominator") catch e { return cli.report(e) }
  match command {
    :check(file, options) => check_pairs(file, options)
    :serve(file, options) => serve(file, options)
  } catch e {
    match e {
      BadInput(bad) => report_error(2, bad.message)
      // Once the prober has broken, nothing can be said about the pairs that were still open.
      glue.LibraryError(broken) => report_error(3, broken.message)
      UnusableReply(_) => report_error(3, "the prober gave no usable reply")
    }
  }
}
