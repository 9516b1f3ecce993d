// The words in which claims say what has happened in a run: what the prober was told and what it
// replied, what the timeline has shown, and what the clock has read. They go by those calls, and
// not by the run's own books, which they're here to check.
import ./candidates { Candidate }
import ./checklist { Check }
import ./pairs { Pair }
import ./prober { Latest, Prober, Socket, Verdict }
import ./report

// The claims have their own wording of a check's route, so that a slip in `Socket.of`,
// `Pair.candidate` or `Side.other` can't pass.
spec fn stands_for(socket: Socket, candidate: Candidate) -> Bool {
  socket.side == candidate.side
    and socket.address == "{candidate.address}"
    and socket.base == "{candidate.base}"
}

pub spec fn is_route_of(check: Check, pair: Pair, from: Socket, to: Socket) -> Bool {
  match check.from {
    :local => stands_for(from, pair.local) and stands_for(to, pair.remote)
    :remote => stands_for(from, pair.remote) and stands_for(to, pair.local)
  }
}

pub spec fn was_sent(check: Check, pair: Pair) -> Bool {
  any Prober.send(_, sent, from, to) returned reply {
    reply is :ok and sent == check and is_route_of(check, pair, from, to)
  }
}

pub spec fn times_sent(check: Check) -> Int {
  Prober.send.calls.count(call => call.args.check == check)
}

// The calls in which the prober reported this check's outcomes, in order.
pub spec fn reports_of(check: Check) -> [CallOf<Prober.next_outcome>] {
  Prober.next_outcome.calls.filter(
    call => call.result is some(:ok(some(outcome))) and outcome.check == check
  )
}

pub spec fn last_verdict(check: Check) -> Verdict? {
  if reports_of(check).last() is some(call) and call.result is some(:ok(some(outcome))) {
    outcome.verdict
  } else {
    none
  }
}

pub spec fn agrees_with_prober(latest: Map<Check, Latest>) -> Bool {
  every check: Check {
    reports = reports_of(check)
    match latest.get(check) {
      none => reports.size == 0
      some(ended) => ended.attempt == reports.size
        and reports.last() is some(call)
        and call.result is some(:ok(some(outcome)))
        and outcome.verdict == ended.verdict
    }
  }
}

// Whether the prober has said that this check succeeded.
pub spec fn was_reported(check: Check) -> Bool {
  any Prober.next_outcome returned reply {
    reply is :ok(some(outcome)) and outcome.check == check and outcome.verdict is :succeeded
  }
}

pub spec fn was_reported_both_ways(pair: Size) -> Bool {
  was_reported(Check { pair, from: :local }) and was_reported(Check { pair, from: :remote })
}

// Whether a check was sent from one candidate to the other, and the prober said that it succeeded.
spec fn got_through(source: Candidate, target: Candidate) -> Bool {
  any Prober.send(_, check, from, to) returned reply {
    reply is :ok and stands_for(from, source) and stands_for(to, target) and was_reported(check)
  }
}

pub spec fn is_connected(known: [Pair], index: Size) -> Bool {
  index < known.size
    and got_through(known[index].local, known[index].remote)
    and got_through(known[index].remote, known[index].local)
}

// How many times the prober has said that this check failed.
pub spec fn reported_failures(check: Check) -> Int {
  Prober.next_outcome.calls.count(
    call => call.result is some(:ok(some(outcome)))
      and outcome.check == check
      and outcome.verdict is not :succeeded
  )
}

spec fn failed_every_time(check: Check, attempts: Int) -> Bool {
  reported_failures(check) == attempts and not was_reported(check)
}

pub spec fn is_blocked(pair: Size, attempts: Int) -> Bool {
  failed_every_time(Check { pair, from: :local }, attempts)
    or failed_every_time(Check { pair, from: :remote }, attempts)
}

spec fn has_attempt_left(check: Check, attempts: Int) -> Bool {
  times_sent(check) < attempts and not was_reported(check)
}

pub spec fn has_check_left(pair: Size, attempts: Int) -> Bool {
  has_attempt_left(Check { pair, from: :local }, attempts)
    or has_attempt_left(Check { pair, from: :remote }, attempts)
}

// Whether these are the ranking's pairs, and then just those that the timeline has said were
// learned.
pub spec fn is_every_pair(known: [Pair], ranked: [Pair]) -> Bool {
  ranked.is_prefix_of(known)
    and (every report.learning(_, index, pair) returned _ { known.get(index) == pair })
    and every index in ranked.size..known.size {
      any report.learning(_, shown, pair) returned _ { shown == index and pair == known[index] }
    }
}

pub spec fn was_announced(pair: Size) -> Bool {
  any report.nomination(_, _, announced) returned _ { announced == pair }
}

// The timeline's clock: the time from the run's first reading of the clock to its latest.
pub spec fn timeline_time() -> Duration? {
  readings = Clock.monotonic.calls
  if readings.first()?.result is some(first) and readings.last()?.result is some(latest) {
    latest - first
  } else {
    none
  }
}

pub spec fn has_reached(deadline: Duration?) -> Bool {
  deadline is some(limit) and timeline_time() is some(time) and time >= limit
}
