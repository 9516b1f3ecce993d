// Words what the command prints.
import unicode
import ./candidates { Candidate, Component, Side }
import ./checklist { Check }
import ./pairs { Pair }
import ./prober { Outcome, Verdict }

// How a check's latest attempt ended, and which attempt that was.
pub data Latest { verdict: Verdict, attempt: Int }

// People count ranks from 1.
fn label(index: Size) -> Text { "#{index + 1}" }

fn describe(candidate: Candidate) -> Text { "{candidate.kind} {candidate.address}" }

fn ends(pair: Pair) -> Text { "{describe(pair.local)} <-> {describe(pair.remote)}" }

fn description(pair: Pair) -> Text {
  "component {pair.component()}, priority {pair.priority}, {ends(pair)}"
}

fn arrow(from: Side) -> Str {
  if from is :local { "-->" } else { "<--" }
}

fn wording(verdict: Verdict) -> Text {
  match verdict {
    :succeeded => "succeeded"
    :no_answer => "failed: no answer"
    :seen_as(address) => "failed: it arrived from {address}"
    :answered_from(address) => "failed: the answer came from {address}"
    :not_sent(reason) => "failed: not sent: {reason}"
  }
}

pub fn ranking(ranked: [Pair], controlling: Side) -> Text {
  var rows: List<List<Text>> = [["pair", "component", "priority", "local", "remote"]]
  for index, pair in ranked {
    rows.push([
      label(index),
      "{pair.component()}",
      "{pair.priority}",
      describe(pair.local),
      describe(pair.remote),
    ])
  }

  columns = unicode.format_table(rows, [:left, :right, :right])
  "Ranking, with the {controlling} side controlling\n{columns.trim_end()}"
}

// One line of the timeline.
fn event(elapsed: Duration, index: Size, text: Str) -> Text {
  milliseconds = "{elapsed.micros() / 1000}.{(elapsed.micros() % 1000).zero_pad(3)}"
  "{milliseconds.pad_start(10)} ms  {label(index)}  {text}"
}

// The local address is always on the left, and the arrow shows the direction.
fn route(ranked: [Pair], check: Check) -> Text {
  pair = ranked[check.pair]
  "{pair.local.address} {arrow(check.from)} {pair.remote.address}"
}

pub fn start(elapsed: Duration, ranked: [Pair], check: Check, attempt: Int) -> Text {
  event(elapsed, check.pair, "{route(ranked, check)}  started, attempt {attempt}")
}

pub fn outcome(elapsed: Duration, ranked: [Pair], reported: Outcome) -> Text {
  verdict = wording(reported.verdict)
  event(elapsed, reported.check.pair, "{route(ranked, reported.check)}  {verdict}")
}

pub fn nomination(elapsed: Duration, ranked: [Pair], index: Size) -> Text {
  event(elapsed, index, "nominated for component {ranked[index].component()}")
}

// What became of each pair. `latest` has just the checks that were tried.
pub fn summary(ranked: [Pair], latest: Map<Check, Latest>) -> Text {
  var text = "Pairs"
  for index, pair in ranked {
    text.add("\n{label(index)}  {description(pair)}")
    for from in Side.all {
      fate = latest.get(Check { pair: index, from })
        .map(ended => "{wording(ended.verdict)} (attempt {ended.attempt})")
      text.add("\n  {arrow(from)} {fate else "not tried"}")
    }
  }

  text
}

pub fn conclusion(ranked: [Pair], component: Component, nominee: Size?) -> Text {
  if nominee is some(index) {
    "component {component}: nominated {label(index)}, {ends(ranked[index])}"
  } else if ranked.any(pair => pair.component() == component) {
    "component {component}: no pair succeeded in both directions"
  } else {
    "component {component}: no compatible pair"
  }
}
