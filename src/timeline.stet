// Runs the checks: paces them, feeds their outcomes back, and prints each event as it happens, or
// else a summary at the end.
import ./candidates { Candidate, Component }
import ./checklist { Attempts, Check, Checklist }
import ./pacer { Interval, Pacer }
import ./pairs { Pair }
import ./prober { Outcome, Prober, Session, Socket }
import ./report { Latest }

// The prober broke, so nothing can be said about the pairs that were still open.
pub data ProberError { message: Text }

pub data Plan {
  interval: Interval,
  attempts: Attempts,
  summarizes: Bool = false,  // Whether a summary is printed in place of the timeline.
}

// With nothing to send, only an outcome matters, so this is just how often to ask again.
const idle_wait = 1s

// Whether the prober has said that this check succeeded.
spec fn was_reported(check: Check) -> Bool {
  any Prober.next_outcome returned reply {
    reply is :ok(some(outcome)) and outcome.check == check and outcome.verdict is :succeeded
  }
}

spec fn was_reported_both_ways(pair: Size) -> Bool {
  was_reported(Check { pair, from: :local }) and was_reported(Check { pair, from: :remote })
}

// The claims have their own wording of a check's route, so that a slip in `Socket.of`,
// `Pair.candidate` or `Side.other` can't pass.
spec fn stands_for(socket: Socket, candidate: Candidate) -> Bool {
  socket.side == candidate.side
    and socket.address == "{candidate.address}"
    and socket.base == "{candidate.base}"
}

spec fn is_route_of(check: Check, ranked: [Pair], from: Socket, to: Socket) -> Bool {
  pair = ranked.get(check.pair) else return false
  match check.from {
    :local => stands_for(from, pair.local) and stands_for(to, pair.remote)
    :remote => stands_for(from, pair.remote) and stands_for(to, pair.local)
  }
}

spec fn was_sent(check: Check, ranked: [Pair]) -> Bool {
  any Prober.send(_, sent, from, to) returned reply {
    reply is :ok and sent == check and is_route_of(check, ranked, from, to)
  }
}

// Whether a check was sent from one candidate to the other, and the prober said that it succeeded.
spec fn got_through(source: Candidate, target: Candidate) -> Bool {
  any Prober.send(_, check, from, to) returned reply {
    reply is :ok and stands_for(from, source) and stands_for(to, target) and was_reported(check)
  }
}

spec fn is_connected(ranked: [Pair], index: Size) -> Bool {
  index < ranked.size
    and got_through(ranked[index].local, ranked[index].remote)
    and got_through(ranked[index].remote, ranked[index].local)
}

// How many times the prober has said that this check failed.
spec fn reported_failures(check: Check) -> Int {
  Prober.next_outcome.calls.count(
    call => call.result is some(:ok(some(outcome)))
      and outcome.check == check
      and outcome.verdict is not :succeeded
  )
}

spec fn failed_every_time(check: Check, attempts: Int) -> Bool {
  reported_failures(check) == attempts and not was_reported(check)
}

spec fn is_blocked(pair: Size, attempts: Int) -> Bool {
  failed_every_time(Check { pair, from: :local }, attempts)
    or failed_every_time(Check { pair, from: :remote }, attempts)
}

spec fn was_announced(pair: Size) -> Bool {
  any report.nomination(_, _, announced) returned _ { announced == pair }
}

// Whether each check so far was followed by a line that says that it started.
spec fn has_shown_each_start() -> Bool {
  after Prober.send(_, check, _, _) returned _ {
    any report.start(_, _, shown, _) returned _ { shown == check }
  }
}

spec fn has_shown_each_outcome() -> Bool {
  after Prober.next_outcome returned :ok(some(outcome)) {
    any report.outcome(_, _, shown) returned _ { shown == outcome }
  }
}

// The calls in which the prober reported this check's outcomes, in order.
spec fn reports_of(check: Check) -> [CallOf<Prober.next_outcome>] {
  Prober.next_outcome.calls.filter(
    call => call.result is some(:ok(some(outcome))) and outcome.check == check
  )
}

spec fn agrees_with_prober(latest: Map<Check, Latest>) -> Bool {
  every check: Check {
    reports = reports_of(check)
    match latest.get(check) {
      none => reports.size == 0
      some(ended) => ended.attempt == reports.size
        and reports.last() is some(call)
        and call.result is some(:ok(some(outcome)))
        and outcome.verdict == ended.verdict
    }
  }
}

// Returns when no check is left to send or to wait for.
pub fn run(session: Session, ranked: [Pair], plan: Plan) -> Checklist {
  // Every check goes between the two addresses of the pair that it names, in the direction it
  // names.
  claim before Prober.send(_, check, from, to) { is_route_of(check, ranked, from, to) }

  // The prober's outcomes are held to a list of checks that have all really been sent.
  claim before Prober.next_outcome(_, in_flight, _) {
    every check in in_flight { was_sent(check, ranked) }
  }

  // A pair is only nominated after the prober has reported success in both directions.
  claim before report.nomination(_, shown, pair) {
    shown == ranked and was_reported_both_ways(pair) and is_connected(ranked, pair)
  }

  claim if succeeds {
    every component: Component {
      if result.nominee(component) is some(pair) {
        was_reported_both_ways(pair) and is_connected(ranked, pair)
      }
    }
  }

  // A pair is only passed over, for a lower one or for none, if every attempt in one direction
  // failed.
  claim if succeeds {
    every index, pair in ranked {
      (result.nominee(pair.local.component) is some(nominee) and nominee <= index)
        or is_blocked(index, plan.attempts)
    }
  }

  // The timeline announces just the nominations that are returned.
  claim if succeeds {
    every index, pair in ranked {
      (result.nominee(pair.local.component) == index) == was_announced(index)
    }
  }

  // The timeline shows each check before the next is sent, and each outcome as it was reported.
  claim before Prober.send { has_shown_each_start() }
  claim if succeeds { has_shown_each_start() and has_shown_each_outcome() }
  claim before report.start(_, shown, check, _) {
    shown == ranked and last Prober.send(_, sent, _, _) returned :ok and sent == check
  }

  // The summary has each check's last outcome, and that attempt's number in the timeline. It comes
  // last, so a run that stops with an error has none.
  claim before report.summary(shown, latest) { shown == ranked and agrees_with_prober(latest) }
  claim before report.start(_, _, check, attempt) { attempt == reports_of(check).size + 1 }
  claim before report.outcome { not report.summary called }
  claim report.summary.calls.size == if succeeds and plan.summarizes { 1 } else { 0 }

  // No component has a second nomination.
  claim before report.nomination(_, _, pair) {
    every report.nomination(_, _, earlier) returned _ {
      ranked[earlier].local.component != ranked[pair].local.component
    }
  }

  // Before a check is sent, the clock has shown a whole interval since each earlier one had left.
  claim before Prober.send {
    last Clock.monotonic returned now
      and after Prober.send returned _ {
        any Clock.monotonic returned sent { now - sent >= plan.interval }
      }
  }

  var checks = Checklist(ranked, plan.attempts, false)
  var pace = Pacer(plan.interval)
  var latest = Map<Check, Latest>()
  began = Clock.monotonic()

  loop {
    invariant every check: Check { checks.has_succeeded(check) == was_reported(check) }

    invariant checks.max_attempts == plan.attempts
    invariant every check: Check { checks.failures(check) == reported_failures(check) }

    invariant every check: Check {
      if checks.is_in_flight(check) or checks.has_succeeded(check) { was_sent(check, ranked) }
    }

    invariant checks.pairs == ranked
    invariant every report.nomination(_, _, pair) returned _ {
      pair < ranked.size and checks.nominee(ranked[pair].component()) == pair
    }

    invariant every component: Component {
      if checks.nominee(component) is some(pair) { was_announced(pair) }
    }

    invariant has_shown_each_start() and has_shown_each_outcome()
    invariant agrees_with_prober(latest)

    invariant pace.interval() == plan.interval
    invariant after Prober.send returned _ {
      any Clock.monotonic returned sent { pace.last_start == sent }
    }

    next = checks.next_check()
    in_flight = checks.in_flight()
    if next is none and in_flight.is_empty() {
      proof checklist.ends_with_the_best(checks)
      if plan.summarizes { Console.print(report.summary(ranked, latest)) }
      return checks
    }

    // Outcomes come first, since one may make the next check needless.
    wait = if next is none { idle_wait } else { pace.delay(Clock.monotonic()) }
    if receive(session, in_flight, wait) is some(outcome) {
      elapsed = Clock.monotonic() - began
      show(plan, report.outcome(elapsed, ranked, outcome))
      attempt = checks.attempts(outcome.check)
      latest[outcome.check] = Latest { verdict: outcome.verdict, attempt }
      if checks.record(outcome.check, outcome.verdict is :succeeded) is some(index) {
        show(plan, report.nomination(elapsed, ranked, index))
      }
    } else if next is some(check) and pace.is_ready(Clock.monotonic()) {
      send(session, check, ranked[check.pair])
      sent = Clock.monotonic()
      pace.count_start(sent)
      attempt = checks.start(check)
      show(plan, report.start(sent - began, ranked, check, attempt))
    }
  }
}

fn show(plan: Plan, line: Str) {
  if not plan.summarizes { Console.print(line) }
}

fn send(session: Session, check: Check, pair: Pair) {
  from = Socket.of(pair.candidate(check.from))
  to = Socket.of(pair.candidate(check.from.other()))
  match session.send(check, from, to) {
    :ok => {}
    :failed(e) => fail ProberError { message: e.message }
    :timed_out | :canceled | :malformed => fail no_reply()
  }
}

fn receive(session: Session, in_flight: [Check], wait: Duration) -> Outcome? {
  match session.next_outcome(in_flight, wait) {
    :ok(outcome) => outcome
    :failed(e) => fail ProberError { message: e.message }
    :timed_out | :canceled | :malformed => fail no_reply()
  }
}

fn no_reply() -> ProberError { ProberError { message: "the prober gave no usable reply" } }
