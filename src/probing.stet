// Sends the checks at their pace and feeds their outcomes back, showing each event as it happens.
import addr { Endpoint }
import ./candidates { Component }
import ./checklist { Check, Checklist }
import ./history {
  agrees_with_prober, is_every_pair, is_route_of, reported_failures, reports_of, timeline_time,
  times_sent, was_announced, was_reported, was_sent,
}
import ./pacer { Pacer }
import ./pairs { Pair, Sighting, belongs_before, identity, is_news, is_well_formed, joins }
import ./plan { Plan }
import ./prober { Latest, Outcome, Prober, Session, UnusableReply }
import ./report

// How things stood when the last outcome was in.
pub data Probed {
  checks: Checklist,
  latest: Map<Check, Latest>,
  stopped_at: Duration?,  // The timeline's time, if it was the deadline that stopped the checks.
}

// With nothing to send, only an outcome matters, so this is just how often to ask again.
const idle_wait = 1s

// Returns when no check is in flight, and either none is left to send or the deadline has come.
pub fn probe(session: Session, ranked: [Pair], plan: Plan) -> Probed {
  proved require ranked.strictly_sorted(belongs_before) and ranked.all_distinct(identity)
  proved require every pair in ranked {
    is_well_formed(pair, plan.controlling) and pair.learned_from is none
  }

  // Every check goes between the two addresses of the pair that it names, in the direction it
  // names.
  claim before Prober.send(_, check, from, to) {
    (ranked.get(check.pair) is some(pair) and is_route_of(check, pair, from, to))
      or any report.learning(_, index, pair) returned _ {
        index == check.pair and is_route_of(check, pair, from, to)
      }
  }

  // A pair is only learned from a check on one of the ranking's that has just been reported as
  // arriving from its address.
  claim before report.learning(_, _, pair) {
    plan.learns
      and is_well_formed(pair, plan.controlling)
      and last Prober.next_outcome returned :ok(some(outcome))
      and sighted(outcome) is some(seen)
      and ranked.get(seen.pair) is some(teacher)
      and joins(pair, seen, teacher)
  }

  // Its candidate is the one that `pairs.learn` promises, given all the pairs so far.
  claim before pairs.learn(known, seen, _) {
    is_every_pair(known, ranked)
      and last Prober.next_outcome returned :ok(some(outcome))
      and sighted(outcome) == seen
  }

  claim before report.learning(_, _, pair) { last pairs.learn returned taught and taught == pair }

  // No check that has something to teach is ignored.
  claim if succeeds and plan.learns { has_learned_all(result.checks.pairs) }

  // It takes the next unused number, and no pair is listed twice.
  claim before report.learning(_, index, pair) {
    index == ranked.size + report.learning.calls.size
      and (every other in ranked { identity(other) != identity(pair) })
      and every report.learning(_, _, other) returned _ { identity(other) != identity(pair) }
  }

  // The prober's outcomes are held to a list of checks that have all really been sent.
  claim before Prober.next_outcome(_, in_flight, _) {
    every check in in_flight {
      any Prober.send(_, sent, _, _) returned :ok { sent == check }
    }
  }

  // Before a check is sent, the timeline's clock is short of the deadline, and has been read since
  // the last wait.
  claim before Prober.send {
    if plan.deadline is some(deadline) { timeline_time() is some(time) and time < deadline }
  }

  claim before Prober.send {
    after Prober.next_outcome returned _ { Clock.monotonic called }
  }

  claim before report.start(elapsed, _, _, _) { timeline_time() == elapsed }

  // The prober counts the deadline from after the timeline's clock has started, and before any
  // check.
  claim before Prober.send { plan.deadline is none or Prober.restart_deadline called }
  claim before Prober.restart_deadline { plan.deadline is not none and Clock.monotonic called }

  // Every check that was sent is waited for, and nothing else is waited for past the deadline.
  claim if succeeds {
    every check: Check { times_sent(check) == reports_of(check).size }
  }

  claim before Prober.next_outcome(_, in_flight, wait) {
    if in_flight.is_empty() and plan.deadline is some(deadline) {
      timeline_time() is some(time) and time < deadline and time + wait <= deadline
    }
  }

  // The timeline shows each check before the next is sent, and each outcome as it was reported.
  claim before Prober.send { has_shown_each_start() }
  claim if succeeds { has_shown_each_start() and has_shown_each_outcome() }
  claim before report.start(_, shown, check, _) {
    is_every_pair(shown, ranked) and last Prober.send(_, sent, _, _) returned :ok and sent == check
  }

  claim before report.start(_, _, check, attempt) { attempt == reports_of(check).size + 1 }

  // Before a check is sent, the clock has shown a whole interval since each earlier one had left.
  claim before Prober.send {
    last Clock.monotonic returned now
      and after Prober.send returned _ {
        any Clock.monotonic returned sent { now - sent >= plan.interval }
      }
  }

  var checks = Checklist(ranked, plan.attempts, plan.learns)
  var pace = Pacer(plan.interval)
  var latest = Map<Check, Latest>()
  began = Clock.monotonic()
  if plan.deadline is not none { session.restart_deadline() }

  loop {
    invariant every check: Check { checks.has_succeeded(check) == was_reported(check) }

    invariant checks.max_attempts == plan.attempts and checks.is_learning == plan.learns
    invariant every check: Check { checks.failures(check) == reported_failures(check) }

    invariant every check: Check {
      if checks.is_in_flight(check) or checks.has_succeeded(check) {
        was_sent(check, checks.pairs[check.pair])
      }
    }

    invariant is_every_pair(checks.pairs, ranked)
    invariant checks.pairs.size == ranked.size + report.learning.calls.size
    invariant every index, pair in checks.pairs {
      is_well_formed(pair, plan.controlling)
        and (pair.learned_from is none) == (index < ranked.size)
    }

    invariant if plan.learns { has_learned_all(checks.pairs) }
    invariant every report.nomination(_, _, pair) returned _ {
      pair < checks.pairs.size and checks.nominee(checks.pairs[pair].component()) == pair
    }

    invariant every component: Component {
      if checks.nominee(component) is some(pair) { was_announced(pair) }
    }

    invariant has_shown_each_start() and has_shown_each_outcome()
    invariant every check: Check {
      reports_of(check).size
        == checks.failures(check) + if checks.has_succeeded(check) { 1 } else { 0 }
    }

    invariant every check: Check {
      times_sent(check) == reports_of(check).size + if checks.is_in_flight(check) { 1 } else { 0 }
    }

    invariant agrees_with_prober(latest)

    invariant not checks.is_cut_short
    invariant Clock.monotonic.calls.first()?.result == began

    invariant pace.interval() == plan.interval
    invariant after Prober.send returned _ {
      any Clock.monotonic returned sent { pace.last_start == sent }
    }

    next = checks.next_check()
    in_flight = checks.in_flight()
    now = Clock.monotonic()
    is_sending = next is not none and not plan.is_late(now - began)
    if not is_sending and in_flight.is_empty() {
      return Probed { checks, latest, stopped_at: if next is none { none } else { now - began } }
    }

    // Outcomes come first, since one may make the next check needless.
    wait = if is_sending { plan.limit_wait(pace.delay(now), now - began) } else { idle_wait }
    if prober.receive(session, in_flight, wait) is some(outcome) {
      elapsed = Clock.monotonic() - began
      plan.show(report.outcome(elapsed, checks.pairs, outcome))
      attempt = checks.attempts(outcome.check)
      latest[outcome.check] = Latest { verdict: outcome.verdict, attempt }
      if plan.learns
          and sighting(outcome) is some(seen)
          and pairs.learn(checks.pairs, seen, plan.controlling) is some(pair) {
        index = checks.add(pair)
        plan.show(report.learning(elapsed, index, pair))
      }

      if checks.record(outcome.check, outcome.verdict is :succeeded) is some(index) {
        plan.show(report.nomination(elapsed, checks.pairs, index))
      }
    } else if next is some(check) and may_start(plan, pace, began) {
      prober.send(session, check, checks.pairs[check.pair])
      sent = Clock.monotonic()
      pace.count_start(sent)
      attempt = checks.start(check)
      plan.show(report.start(sent - began, checks.pairs, check, attempt))
    }
  }
}

// This reads the clock afresh, since the wait for an outcome may have run past the deadline.
fn may_start(plan: Plan, pace: Pacer, began: MonotonicTime) -> Bool {
  now = Clock.monotonic()
  pace.is_ready(now) and not plan.is_late(now - began)
}

fn sighting(outcome: Outcome) -> Sighting? {
  claim if succeeds { result == sighted(outcome) }

  :seen_as(text) = outcome.verdict else return none
  source = candidates.read_address(text) else fail UnusableReply {}
  Sighting { pair: outcome.check.pair, from: outcome.check.from, source }
}

// Where the prober said that a check arrived from, if that's how it failed.
spec fn sighted(outcome: Outcome) -> Sighting? {
  :seen_as(text) = outcome.verdict else return none
  written = try addr.parse_endpoint(text)
  source = Endpoint { address: written.address.unmapped(), port: written.port }
  Sighting { pair: outcome.check.pair, from: outcome.check.from, source }
}

spec fn has_learned_all(known: [Pair]) -> Bool {
  every Prober.next_outcome returned reply {
    if reply is :ok(some(outcome)) and sighted(outcome) is some(seen) {
      seen.pair < known.size and not is_news(seen, known)
    }
  }
}

// Whether each check so far was followed by a line that says that it started.
spec fn has_shown_each_start() -> Bool {
  after Prober.send(_, check, _, _) returned _ {
    any report.start(_, _, shown, _) returned _ { shown == check }
  }
}

spec fn has_shown_each_outcome() -> Bool {
  after Prober.next_outcome returned :ok(some(outcome)) {
    any report.outcome(_, _, shown) returned _ { shown == outcome }
  }
}
