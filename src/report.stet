// Words what the command prints.
import unicode
import ./candidates { Candidate, Component, Side }
import ./checklist { Check }
import ./doubts { Doubt }
import ./pairs { Pair }
import ./prober { Latest, Outcome, Verdict }

// People count pairs from 1.
fn label(index: Size) -> Text { "#{index + 1}" }

fn describe(candidate: Candidate) -> Text { "{candidate.kind} {candidate.address}" }

fn ends(pair: Pair) -> Text { "{describe(pair.local)} <-> {describe(pair.remote)}" }

fn description(pair: Pair) -> Text {
  origin = pair.learned_from.map(teacher => ", learned from {label(teacher)}") else ""
  "component {pair.component()}, priority {pair.priority}, {ends(pair)}{origin}"
}

fn arrow(from: Side) -> Str {
  if from is :local { "-->" } else { "<--" }
}

fn wording(verdict: Verdict) -> Text {
  match verdict {
    :succeeded => "succeeded"
    :no_answer => "failed: no answer"
    :seen_as(address) => "failed: it arrived from {address}"
    :answered_from(address) => "failed: the answer came from {address}"
    :not_sent(reason) => "failed: not sent: {reason}"
  }
}

pub fn ranking(ranked: [Pair], controlling: Side) -> Text {
  var rows: List<List<Text>> = [["pair", "component", "priority", "local", "remote"]]
  for index, pair in ranked {
    rows.push([
      label(index),
      "{pair.component()}",
      "{pair.priority}",
      describe(pair.local),
      describe(pair.remote),
    ])
  }

  columns = unicode.format_table(rows, [:left, :right, :right])
  "Ranking, with the {controlling} side controlling\n{columns.trim_end()}"
}

// One line of the timeline.
fn event(elapsed: Duration, index: Size, text: Str) -> Text {
  milliseconds = "{elapsed.micros() / 1000}.{(elapsed.micros() % 1000).zero_pad(3)}"
  "{milliseconds.pad_start(10)} ms  {label(index)}  {text}"
}

// The local address is always on the left, and the arrow shows the direction.
fn route(known: [Pair], check: Check) -> Text {
  pair = known[check.pair]
  "{pair.local.address} {arrow(check.from)} {pair.remote.address}"
}

pub fn start(elapsed: Duration, known: [Pair], check: Check, attempt: Int) -> Text {
  event(elapsed, check.pair, "{route(known, check)}  started, attempt {attempt}")
}

pub fn outcome(elapsed: Duration, known: [Pair], reported: Outcome) -> Text {
  verdict = wording(reported.verdict)
  event(elapsed, reported.check.pair, "{route(known, reported.check)}  {verdict}")
}

pub fn learning(elapsed: Duration, index: Size, pair: Pair) -> Text {
  event(elapsed, index, description(pair))
}

pub fn nomination(elapsed: Duration, known: [Pair], index: Size) -> Text {
  event(elapsed, index, "nominated for component {known[index].component()}")
}

// What became of each pair, in the given order. `latest` has just the checks that were tried.
pub fn summary(known: [Pair], order: [Size], latest: Map<Check, Latest>) -> Text {
  var text = "Pairs"
  for index in order {
    text.add("\n{label(index)}  {description(known[index])}")
    for from in Side.all {
      fate = latest.get(Check { pair: index, from })
        .map(ended => "{wording(ended.verdict)} (attempt {ended.attempt})")
      text.add("\n  {arrow(from)} {fate else "not tried"}")
    }
  }

  text
}

// A component's part of the Result.
pub fn conclusion(
  known: [Pair],
  component: Component,
  nominee: Size?,
  is_out_of_time: Bool,
  doubts: [Doubt],
) -> Text {
  var text: Text = if nominee is some(index) {
    "component {component}: nominated {label(index)}, {ends(known[index])}"
  } else if is_out_of_time {
    "component {component}: out of time"
  } else if known.any(pair => pair.component() == component) {
    "component {component}: no pair succeeded in both directions"
  } else {
    "component {component}: no compatible pair"
  }

  for doubt in doubts { text.add("\n  {caveat(doubt)}") }
  text
}

fn caveat(doubt: Doubt) -> Text {
  reason = match doubt.reason {
    :not_sent(why) => "not sent: {why}"
    :answered_late => "an answer came after the timeout"
  }

  "{label(doubt.pair)} is in doubt: {reason}"
}
