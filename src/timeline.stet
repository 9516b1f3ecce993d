// A whole run: the checks, and then what comes of them, up to the Result.
import ./candidates { Component }
import ./checklist { Check, Checklist, is_best_first }
import ./doubts { Doubt, find_doubts, is_in_rank_order, reported_doubt, was_asked_for_late_answers }
import ./history {
  agrees_with_prober, has_check_left, has_reached, is_blocked, is_connected, is_every_pair,
  last_verdict, reports_of, times_sent, was_announced, was_reported_both_ways,
}
import ./pairs { Pair, belongs_before, identity, is_well_formed }
import ./plan { Plan }
import ./prober { Prober, Session }
import ./probing { Probed, probe }
import ./report

pub data Ending { checks: Checklist, doubts: List<Doubt> }

// The rules for sending checks, for learning pairs and for the timeline's lines are claims of
// `probe`.
pub fn run(session: Session, ranked: [Pair], plan: Plan) -> Ending {
  proved require ranked.strictly_sorted(belongs_before) and ranked.all_distinct(identity)
  proved require every pair in ranked {
    is_well_formed(pair, plan.controlling) and pair.learned_from is none
  }

  // It probes once, as it was asked to.
  claim before probe(_, given, its_plan) {
    given == ranked and its_plan == plan and not probe called
  }

  claim if succeeds {
    last probe returned probed and probed.checks.pairs == result.checks.pairs
  }

  claim if succeeds { is_every_pair(result.checks.pairs, ranked) }

  // A pair is only nominated after the prober has reported success in both directions.
  claim before report.nomination(_, shown, pair) {
    is_every_pair(shown, ranked) and was_reported_both_ways(pair) and is_connected(shown, pair)
  }

  claim if succeeds {
    every component: Component {
      if result.checks.nominee(component) is some(pair) {
        was_reported_both_ways(pair) and is_connected(result.checks.pairs, pair)
      }
    }
  }

  // A pair is only passed over if every attempt in one direction failed, or its component is out of
  // time.
  claim if succeeds {
    every index, pair in result.checks.pairs {
      if result.checks.is_passed_over(index) {
        is_blocked(index, plan.attempts) or result.checks.is_out_of_time(pair.local.component)
      }
    }
  }

  // A pair that works is only left with no nomination for the sake of a better one that still
  // could.
  claim if succeeds {
    every index, pair in result.checks.pairs {
      if was_reported_both_ways(index) and result.checks.nominee(pair.local.component) is none {
        any better, other in result.checks.pairs {
          other.local.component == pair.local.component
            and belongs_before(other, pair)
            and not is_blocked(better, plan.attempts)
            and not was_reported_both_ways(better)
        }
      }
    }
  }

  // The timeline announces just the nominations that are returned.
  claim if succeeds {
    every index, pair in result.checks.pairs {
      (result.checks.nominee(pair.local.component) == index) == was_announced(index)
    }
  }

  // When pairs are being learned, a nomination waits for the outcome of every check in its
  // component.
  claim before report.nomination(_, shown, pair) {
    every check: Check {
      if plan.learns and shown.get(check.pair)?.local.component == shown[pair].local.component {
        times_sent(check) == reports_of(check).size
      }
    }
  }

  // No component has a second nomination.
  claim before report.nomination(_, shown, pair) {
    every report.nomination(_, _, earlier) returned _ {
      shown[earlier].local.component != shown[pair].local.component
    }
  }

  // A component is out of time just if the deadline left it with no nominee and a check to send.
  claim if succeeds {
    every component: Component {
      if result.checks.is_out_of_time(component) {
        has_reached(plan.deadline)
          and result.checks.nominee(component) is none
          and any index, pair in result.checks.pairs {
            pair.local.component == component and has_check_left(index, plan.attempts)
          }
      }
    }
  }

  claim if succeeds {
    every index, pair in result.checks.pairs {
      if result.checks.nominee(pair.local.component) is none
          and has_check_left(index, plan.attempts) {
        result.checks.is_out_of_time(pair.local.component)
      }
    }
  }

  // A pair is listed as in doubt exactly when it was passed over and is in doubt, with its reason.
  claim if succeeds {
    every doubt in result.doubts {
      result.checks.is_passed_over(doubt.pair) and reported_doubt(doubt.pair) == doubt.reason
    }
  }

  claim if succeeds {
    every pair: Size {
      if result.checks.is_passed_over(pair) and reported_doubt(pair) is not none {
        any doubt in result.doubts { doubt.pair == pair }
      }
    }
  }

  // A late answer that could matter is asked for, and only once all the checks have ended.
  claim if succeeds {
    every check: Check {
      if result.checks.is_passed_over(check.pair) and last_verdict(check) is some(:no_answer) {
        was_asked_for_late_answers(check.from)
      }
    }
  }

  claim before Prober.next_outcome { not Prober.answered_late called }
  claim before Prober.send { not Prober.answered_late called }

  // They're listed best first, and so once each.
  claim if succeeds { is_in_rank_order(result.doubts, result.checks.pairs) }

  // The summary has every pair, best first, with each check's last outcome, and that attempt's
  // number in the timeline. It comes last, so a run that stops with an error has none.
  claim before report.summary(shown, order, latest) {
    is_every_pair(shown, ranked) and is_best_first(order, shown) and agrees_with_prober(latest)
  }

  claim before report.outcome { not report.summary called }
  claim report.summary.calls.size == if succeeds and plan.summarizes { 1 } else { 0 }

  Probed { checks: probed, latest, stopped_at } = probe(session, ranked, plan)
  var checks = probed
  if stopped_at is some(elapsed) { cut_short(edit checks, plan, elapsed) }

  proof checklist.ending_is_fair(checks)
  prove checks.holds_back_with_cause()

  prove every index, pair in checks.pairs {
    (checks.nominee(pair.local.component) == index) == was_announced(index)
  }

  prove every index in 0..checks.pairs.size {
    checks.is_blocked(index) == is_blocked(index, plan.attempts)
      and checks.works(index) == was_reported_both_ways(index)
  }

  prove every index in 0..checks.pairs.size {
    checks.has_check_left(index) == has_check_left(index, plan.attempts)
  }

  prove every check: Check { latest.get(check)?.verdict == last_verdict(check) }
  doubts = find_doubts(session, checks, latest)
  if plan.summarizes {
    Console.print(report.summary(checks.pairs, checks.order, latest))
  }

  Ending { checks, doubts }
}

// Gives up on the checks that the deadline stopped, and announces the pairs that were waiting for
// them.
fn cut_short(edit checks: Checklist, plan: Plan, elapsed: Duration) {
  nominated = checks.cut_short()
  for at, index in nominated {
    invariant every report.nomination(_, _, pair) returned _ { nominated[..at].has(pair) }
    invariant every pair in nominated[..at] { was_announced(pair) }

    plan.show(report.nomination(elapsed, checks.pairs, index))
  }
}
