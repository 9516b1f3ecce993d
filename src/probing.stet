// Sends the checks at their pace and feeds their outcomes back, showing each event as it happens.
import addr { Endpoint }
import ./candidates { Component, Side }
import ./checklist { Check, Checklist }
import ./history {
  agrees_with_prober, is_every_pair, is_route_of, reported_failures, reports_of, timeline_time,
  times_sent, was_announced, was_reported, was_sent,
}
import ./pacer { Pacer }
import ./pairs { Pair, Sighting, identity, is_news, is_ranking, is_well_formed, joins }
import ./plan { Plan }
import ./prober { Latest, Outcome, Prober, Session, Socket, UnusableReply }
import ./report

// How things stood when the last outcome was in.
pub data Probed {
  checks: Checklist,
  latest: Map<Check, Latest>,
  stopped_at: Duration?,  // The timeline's time, if it was the deadline that stopped the checks.
}

// With nothing to send, only an outcome matters, so this is just how often to ask again.
const idle_wait = 1s

// Returns when no check is in flight, and either none is left to send or the deadline has come.
pub fn probe(session: Session, ranked: [Pair], plan: Plan) -> Probed {
  proved require is_ranking(ranked, plan.controlling)

  // Each check is sent on its own pair's route, at the plan's pace, and is waited for.
  claim before Prober.send(_, check, from, to) {
    follows_its_pair(check, from, to, ranked) and has_waited(plan.interval)
  }

  claim before Prober.next_outcome(_, in_flight, _) { were_all_sent(in_flight) }
  claim if succeeds { has_all_outcomes() }

  // The deadline stops checks from starting, and only a check in flight is waited for past it.
  claim before Prober.send { is_in_time(plan.deadline) }
  claim before Prober.next_outcome(_, in_flight, wait) {
    if in_flight.is_empty() { ends_in_time(wait, plan.deadline) }
  }

  claim before Prober.restart_deadline { plan.deadline is not none and Clock.monotonic called }

  // A pair is learned just when a check has something to teach.
  claim before pairs.learn(known, seen, _) { is_every_pair(known, ranked) and was_just_seen(seen) }
  claim before report.learning(_, index, pair) {
    plan.learns and was_just_taught(pair, ranked, plan.controlling) and is_new(index, pair, ranked)
  }

  claim if succeeds and plan.learns { has_learned_all(result.checks.pairs) }

  // The timeline shows each check before the next is sent, and each outcome as it was reported.
  claim before Prober.send { has_shown_each_start() }
  claim if succeeds { has_shown_each_start() and has_shown_each_outcome() }
  claim before report.start(elapsed, shown, check, attempt) {
    is_every_pair(shown, ranked) and was_just_sent(check, attempt) and timeline_time() == elapsed
  }

  var checks = Checklist(ranked, plan.attempts, plan.learns)
  var pace = Pacer(plan.interval)
  var latest = Map<Check, Latest>()
  began = Clock.monotonic()
  if plan.deadline is not none { session.restart_deadline() }

  loop {
    invariant checks.max_attempts == plan.attempts and checks.is_learning == plan.learns
    invariant not checks.is_cut_short
    invariant has_noted_each_outcome(checks) and agrees_with_prober(latest)
    invariant has_noted_each_start(checks)
    invariant has_noted_each_pair(checks.pairs, ranked, plan.controlling)
    invariant if plan.learns { has_learned_all(checks.pairs) }
    invariant has_shown_each_start() and has_shown_each_outcome() and has_shown_each_nominee(checks)
    invariant Clock.monotonic.calls.first()?.result == began
    invariant pace.interval() == plan.interval and has_noted_last_start(pace)

    next = checks.next_check()
    in_flight = checks.in_flight()
    now = Clock.monotonic()
    is_sending = next is not none and not plan.is_late(now - began)
    if not is_sending and in_flight.is_empty() {
      return Probed { checks, latest, stopped_at: if next is none { none } else { now - began } }
    }

    // Outcomes come first, since one may make the next check needless.
    wait = if is_sending { plan.limit_wait(pace.delay(now), now - began) } else { idle_wait }
    if prober.receive(session, in_flight, wait) is some(outcome) {
      elapsed = Clock.monotonic() - began
      plan.show(report.outcome(elapsed, checks.pairs, outcome))
      attempt = checks.attempts(outcome.check)
      latest[outcome.check] = Latest { verdict: outcome.verdict, attempt }
      if plan.learns
          and sighting(outcome) is some(seen)
          and pairs.learn(checks.pairs, seen, plan.controlling) is some(pair) {
        index = checks.add(pair)
        plan.show(report.learning(elapsed, index, pair))
      }

      if checks.record(outcome.check, outcome.verdict is :succeeded) is some(index) {
        plan.show(report.nomination(elapsed, checks.pairs, index))
      }
    } else if next is some(check) and may_start(plan, pace, began) {
      prober.send(session, check, checks.pairs[check.pair])
      sent = Clock.monotonic()
      pace.count_start(sent)
      attempt = checks.start(check)
      plan.show(report.start(sent - began, checks.pairs, check, attempt))
    }
  }
}

// This reads the clock afresh, since the wait for an outcome may have run past the deadline.
fn may_start(plan: Plan, pace: Pacer, began: MonotonicTime) -> Bool {
  now = Clock.monotonic()
  pace.is_ready(now) and not plan.is_late(now - began)
}

fn sighting(outcome: Outcome) -> Sighting? {
  claim if succeeds { result == sighted(outcome) }

  :seen_as(text) = outcome.verdict else return none
  source = candidates.read_address(text) else fail UnusableReply {}
  Sighting { pair: outcome.check.pair, from: outcome.check.from, source }
}

// The rest of this file gives the words of those claims, in their order.

// Whether the check goes between the two addresses of the pair that it names, in its own direction.
spec fn follows_its_pair(check: Check, from: Socket, to: Socket, ranked: [Pair]) -> Bool {
  (ranked.get(check.pair) is some(pair) and is_route_of(check, pair, from, to))
    or any report.learning(_, index, pair) returned _ {
      index == check.pair and is_route_of(check, pair, from, to)
    }
}

// Whether the clock has shown a whole interval since each earlier check had left.
spec fn has_waited(interval: Duration) -> Bool {
  last Clock.monotonic returned now
    and after Prober.send returned _ {
      any Clock.monotonic returned sent { now - sent >= interval }
    }
}

// The prober's outcomes are held to the checks in flight, so those must really have been sent.
spec fn were_all_sent(in_flight: [Check]) -> Bool {
  every check in in_flight {
    any Prober.send(_, sent, _, _) returned :ok { sent == check }
  }
}

spec fn has_all_outcomes() -> Bool {
  every check: Check { times_sent(check) == reports_of(check).size }
}

// Whether the clock has been read since the last wait and is short of any deadline, which the
// prober has been told to count from the timeline's start.
spec fn is_in_time(deadline: Duration?) -> Bool {
  (after Prober.next_outcome returned _ { Clock.monotonic called })
    and if deadline is some(limit) {
      timeline_time() is some(time) and time < limit and Prober.restart_deadline called
    }
}

spec fn ends_in_time(wait: Duration, deadline: Duration?) -> Bool {
  if deadline is some(limit) {
    timeline_time() is some(time) and time < limit and time + wait <= limit
  }
}

// Where the prober said that a check arrived from, if that's how it failed.
spec fn sighted(outcome: Outcome) -> Sighting? {
  :seen_as(text) = outcome.verdict else return none
  written = try addr.parse_endpoint(text)
  source = Endpoint { address: written.address.unmapped(), port: written.port }
  Sighting { pair: outcome.check.pair, from: outcome.check.from, source }
}

spec fn was_just_seen(seen: Sighting) -> Bool {
  last Prober.next_outcome returned :ok(some(outcome)) and sighted(outcome) == seen
}

// Whether this is the pair that `pairs.learn` promises, for a check on one of the ranking's that
// has just been reported as arriving from its address.
spec fn was_just_taught(pair: Pair, ranked: [Pair], controlling: Side) -> Bool {
  last pairs.learn returned taught
    and taught == pair
    and is_well_formed(pair, controlling)
    and last Prober.next_outcome returned :ok(some(outcome))
    and sighted(outcome) is some(seen)
    and ranked.get(seen.pair) is some(teacher)
    and joins(pair, seen, teacher)
}

// Whether the pair has the next unused number, and hasn't been listed before.
spec fn is_new(index: Size, pair: Pair, ranked: [Pair]) -> Bool {
  index == ranked.size + report.learning.calls.size
    and (every other in ranked { identity(other) != identity(pair) })
    and every report.learning(_, _, other) returned _ { identity(other) != identity(pair) }
}

spec fn has_learned_all(known: [Pair]) -> Bool {
  every Prober.next_outcome returned reply {
    if reply is :ok(some(outcome)) and sighted(outcome) is some(seen) {
      seen.pair < known.size and not is_news(seen, known)
    }
  }
}

// Whether each check so far was followed by a line that says that it started.
spec fn has_shown_each_start() -> Bool {
  after Prober.send(_, check, _, _) returned _ {
    any report.start(_, _, shown, _) returned _ { shown == check }
  }
}

spec fn has_shown_each_outcome() -> Bool {
  after Prober.next_outcome returned :ok(some(outcome)) {
    any report.outcome(_, _, shown) returned _ { shown == outcome }
  }
}

spec fn was_just_sent(check: Check, attempt: Int) -> Bool {
  last Prober.send(_, sent, _, _) returned :ok
    and sent == check
    and attempt == reports_of(check).size + 1
}

// These are only for the loop's invariants, which say that its books agree with what has happened.

spec fn has_noted_each_start(checks: Checklist) -> Bool {
  (every check: Check {
    if checks.is_in_flight(check) or checks.has_succeeded(check) {
      was_sent(check, checks.pairs[check.pair])
    }
  })
    and every check: Check {
      times_sent(check) == reports_of(check).size + if checks.is_in_flight(check) { 1 } else { 0 }
    }
}

spec fn has_noted_each_outcome(checks: Checklist) -> Bool {
  (every check: Check { checks.has_succeeded(check) == was_reported(check) })
    and (every check: Check { checks.failures(check) == reported_failures(check) })
    and every check: Check {
      reports_of(check).size
        == checks.failures(check) + if checks.has_succeeded(check) { 1 } else { 0 }
    }
}

spec fn has_noted_each_pair(known: [Pair], ranked: [Pair], controlling: Side) -> Bool {
  is_every_pair(known, ranked)
    and known.size == ranked.size + report.learning.calls.size
    and every index, pair in known {
      is_well_formed(pair, controlling) and (pair.learned_from is none) == (index < ranked.size)
    }
}

spec fn has_shown_each_nominee(checks: Checklist) -> Bool {
  (every report.nomination(_, _, pair) returned _ {
    pair < checks.pairs.size and checks.nominee(checks.pairs[pair].component()) == pair
  })
    and every component: Component {
      if checks.nominee(component) is some(pair) { was_announced(pair) }
    }
}

spec fn has_noted_last_start(pace: Pacer) -> Bool {
  after Prober.send returned _ {
    any Clock.monotonic returned sent { pace.last_start == sent }
  }
}
