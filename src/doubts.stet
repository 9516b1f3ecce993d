// Finds the pairs that were passed over, though their checks don't show that they can't work.
import ./candidates { Side }
import ./checklist { Check, Checklist }
import ./history { last_verdict }
import ./pairs { Pair, belongs_before }
import ./prober { Latest, Prober, Session, Verdict }

// Why a pair that was passed over may work after all.
pub type Reason = not_sent(Text) | answered_late
pub data Doubt { pair: Size, reason: Reason }

// Returns the doubts about the pairs that were passed over, best first.
pub fn find_doubts(session: Session, checks: Checklist, latest: Map<Check, Latest>) -> List<Doubt> {
  claim if succeeds {
    every doubt in result {
      checks.is_passed_over(doubt.pair) and noted_doubt(doubt.pair, latest) == doubt.reason
    }
  }

  claim if succeeds {
    every pair: Size {
      if checks.is_passed_over(pair) and noted_doubt(pair, latest) is not none {
        any doubt in result { doubt.pair == pair }
      }
    }
  }

  claim if succeeds { is_in_rank_order(result, checks.pairs) }
  claim if succeeds {
    every check: Check {
      if checks.is_passed_over(check.pair) and latest.get(check)?.verdict is some(:no_answer) {
        was_asked_for_late_answers(check.from)
      }
    }
  }

  among = checks.passed_over()
  outward = pairs_answered_late(session, :local, among, latest)
  inward = pairs_answered_late(session, :remote, among, latest)
  prove every pair in among {
    reason_to_doubt(pair, latest, outward.has(pair) or inward.has(pair))
      == noted_doubt(pair, latest)
  }

  among.filter_map(pair => {
    is_late = outward.has(pair) or inward.has(pair)
    Doubt { pair, reason: try reason_to_doubt(pair, latest, is_late) }
  })
}

fn reason_to_doubt(pair: Size, latest: Map<Check, Latest>, is_late: Bool) -> Reason? {
  if latest.get(Check { pair, from: :local })?.verdict is some(:not_sent(why)) {
    :not_sent(why)
  } else if latest.get(Check { pair, from: :remote })?.verdict is some(:not_sent(why)) {
    :not_sent(why)
  } else if is_late {
    :answered_late
  } else {
    none
  }
}

// Returns those of the pairs on which this side's checks ended with no answer, but did get a late
// one. The side is only asked if there could be any, so that a run needn't wait on its helper.
fn pairs_answered_late(
  session: Session,
  from: Side,
  among: [Size],
  latest: Map<Check, Latest>,
) -> Set<Size> {
  silent = among.filter(pair => latest.get(Check { pair, from })?.verdict is some(:no_answer))
  if silent.is_empty() { return Set() }

  late = Set.of(prober.late_answers(session, from))
  Set.of(silent.filter(pair => late.has(Check { pair, from })))
}

// Whether these are just the pairs that were passed over and are in doubt, with their reasons.
// They're best first, and so once each.
pub spec fn lists_each_doubt(doubts: [Doubt], checks: Checklist) -> Bool {
  (every doubt in doubts {
    checks.is_passed_over(doubt.pair) and reported_doubt(doubt.pair) == doubt.reason
  })
    and (every pair: Size {
      if checks.is_passed_over(pair) and reported_doubt(pair) is not none {
        any doubt in doubts { doubt.pair == pair }
      }
    })
    and is_in_rank_order(doubts, checks.pairs)
}

// Whether the prober has been asked for each late answer that could matter.
pub spec fn has_asked_for_late_answers(checks: Checklist) -> Bool {
  every check: Check {
    if checks.is_passed_over(check.pair) and last_verdict(check) is some(:no_answer) {
      was_asked_for_late_answers(check.from)
    }
  }
}

spec fn was_answered_late(check: Check) -> Bool {
  any Prober.answered_late(_, from) returned reply {
    from == check.from and reply is :ok(late) and late.has(check)
  }
}

// What's in doubt about a pair whose two directions ended with these verdicts.
spec fn doubt_after(pair: Size, outward: Verdict?, inward: Verdict?) -> Reason? {
  match (outward, inward) {
    (some(:not_sent(why)), _) => :not_sent(why)
    (_, some(:not_sent(why))) => :not_sent(why)
    (some(:no_answer), _) if was_answered_late(Check { pair, from: :local }) => :answered_late
    (_, some(:no_answer)) if was_answered_late(Check { pair, from: :remote }) => :answered_late
    else => none
  }
}

// What's in doubt about a pair, going by the prober's own reports.
spec fn reported_doubt(pair: Size) -> Reason? {
  (outward, inward) = (Check { pair, from: :local }, Check { pair, from: :remote })
  doubt_after(pair, last_verdict(outward), last_verdict(inward))
}

// What's in doubt about a pair, going by the run's notes of those reports.
spec fn noted_doubt(pair: Size, latest: Map<Check, Latest>) -> Reason? {
  (outward, inward) = (Check { pair, from: :local }, Check { pair, from: :remote })
  doubt_after(pair, latest.get(outward)?.verdict, latest.get(inward)?.verdict)
}

spec fn was_asked_for_late_answers(side: Side) -> Bool {
  any Prober.answered_late(_, from) returned :ok(_) { from == side }
}

spec fn is_in_rank_order(doubts: [Doubt], known: [Pair]) -> Bool {
  every j in 0..doubts.size {
    every i in 0..j { belongs_before(known[doubts[i].pair], known[doubts[j].pair]) }
  }
}
