// A whole run: the checks, and then what comes of them, up to the Result.
import ./candidates { Component }
import ./checklist { Check, Checklist, is_best_first }
import ./doubts { Doubt, find_doubts, has_asked_for_late_answers, lists_each_doubt }
import ./history {
  agrees_with_prober, has_check_left, has_reached, is_blocked, is_connected, is_every_pair,
  last_verdict, reports_of, times_sent, was_announced, was_reported_both_ways,
}
import ./pairs { Pair, is_ranking }
import ./plan { Plan }
import ./prober { Prober, Session }
import ./probing { Probed, probe }
import ./report

pub data Ending { checks: Checklist, doubts: List<Doubt> }

// The rules for sending checks, for learning pairs and for the timeline's lines are claims of
// `probe`.
pub fn run(session: Session, ranked: [Pair], plan: Plan) -> Ending {
  proved require is_ranking(ranked, plan.controlling)

  // It probes once, as it was asked to, and ends with the pairs that were probed.
  claim before probe(_, given, its_plan) {
    given == ranked and its_plan == plan and not probe called
  }

  claim if succeeds {
    last probe returned probed and probed.checks.pairs == result.checks.pairs
  }

  claim if succeeds { is_every_pair(result.checks.pairs, ranked) }

  // A component's one nomination goes to its best pair that works, unless it's out of time.
  claim before report.nomination(_, shown, pair) {
    is_every_pair(shown, ranked) and may_nominate(shown, pair, plan.learns)
  }

  claim if succeeds { has_announced_just_the_nominees(result.checks) }
  claim if succeeds { passes_over_only_the_blocked(result.checks, plan.attempts) }
  claim if succeeds { follows_the_reports(result.checks, plan.attempts) }
  claim if succeeds { result.checks.holds_back_with_cause() }
  claim if succeeds { says_what_is_out_of_time(result.checks, plan) }

  // The doubts follow the prober's reports, and late answers are only asked for after the checks.
  claim if succeeds { lists_each_doubt(result.doubts, result.checks) }
  claim if succeeds { has_asked_for_late_answers(result.checks) }
  claim before Prober.next_outcome { not Prober.answered_late called }
  claim before Prober.send { not Prober.answered_late called }

  // The summary has every pair, best first, with each check's last outcome, and that attempt's
  // number in the timeline. It comes last, so a run that stops with an error has none.
  claim before report.summary(shown, order, latest) {
    is_every_pair(shown, ranked) and is_best_first(order, shown) and agrees_with_prober(latest)
  }

  claim before report.outcome { not report.summary called }
  claim report.summary.calls.size == if succeeds and plan.summarizes { 1 } else { 0 }

  Probed { checks: as_probed, latest, stopped_at } = probe(session, ranked, plan)
  var checks = as_probed
  if stopped_at is some(elapsed) { cut_short(edit checks, plan, elapsed) }

  proof checklist.ending_is_fair(checks)
  prove checks.holds_back_with_cause()

  prove every index, pair in checks.pairs {
    (checks.nominee(pair.local.component) == index) == was_announced(index)
  }

  prove follows_the_reports(checks, plan.attempts)
  prove every index in 0..checks.pairs.size {
    checks.has_check_left(index) == has_check_left(index, plan.attempts)
  }

  prove every check: Check { latest.get(check)?.verdict == last_verdict(check) }
  doubts = find_doubts(session, checks, latest)
  if plan.summarizes {
    Console.print(report.summary(checks.pairs, checks.order, latest))
  }

  Ending { checks, doubts }
}

// Gives up on the checks that the deadline stopped, and announces the pairs that were waiting for
// them.
fn cut_short(edit checks: Checklist, plan: Plan, elapsed: Duration) {
  proved require every check: Check { not checks.is_in_flight(check) }

  nominated = checks.cut_short()
  for at, index in nominated {
    invariant every report.nomination(_, _, pair) returned _ { nominated[..at].has(pair) }
    invariant every pair in nominated[..at] { was_announced(pair) }

    plan.show(report.nomination(elapsed, checks.pairs, index))
  }
}

// Whether the pair has succeeded both ways between its own addresses, and is its component's first
// nomination. When pairs are being learned, all of that component's checks must have their
// outcomes.
spec fn may_nominate(known: [Pair], pair: Size, learns: Bool) -> Bool {
  was_reported_both_ways(pair)
    and is_connected(known, pair)
    and (every report.nomination(_, _, earlier) returned _ {
      known[earlier].local.component != known[pair].local.component
    })
    and every check: Check {
      if learns and known.get(check.pair)?.local.component == known[pair].local.component {
        times_sent(check) == reports_of(check).size
      }
    }
}

// Whether the nominees are the pairs that the timeline announced, and have succeeded both ways.
spec fn has_announced_just_the_nominees(checks: Checklist) -> Bool {
  (every index, pair in checks.pairs {
    (checks.nominee(pair.local.component) == index) == was_announced(index)
  })
    and every component: Component {
      if checks.nominee(component) is some(pair) {
        was_reported_both_ways(pair) and is_connected(checks.pairs, pair)
      }
    }
}

// Whether each pair that's passed over failed every attempt in one direction, unless its component
// is out of time.
spec fn passes_over_only_the_blocked(checks: Checklist, attempts: Int) -> Bool {
  every index, pair in checks.pairs {
    if checks.is_passed_over(index) {
      is_blocked(index, attempts) or checks.is_out_of_time(pair.local.component)
    }
  }
}

// Whether the checklist takes a pair to work, or to be blocked, just when the prober has said so.
spec fn follows_the_reports(checks: Checklist, attempts: Int) -> Bool {
  every index in 0..checks.pairs.size {
    checks.is_blocked(index) == is_blocked(index, attempts)
      and checks.works(index) == was_reported_both_ways(index)
  }
}

// Whether a component is out of time just if the deadline left it with no nominee and a check to
// send.
spec fn says_what_is_out_of_time(checks: Checklist, plan: Plan) -> Bool {
  (every component: Component {
    if checks.is_out_of_time(component) {
      has_reached(plan.deadline)
        and checks.nominee(component) is none
        and any index, pair in checks.pairs {
          pair.local.component == component and has_check_left(index, plan.attempts)
        }
    }
  })
    and every index, pair in checks.pairs {
      if checks.nominee(pair.local.component) is none and has_check_left(index, plan.attempts) {
        checks.is_out_of_time(pair.local.component)
      }
    }
}
