// Words what the command prints.
import unicode
import ./candidates { Candidate, Component, Side }
import ./checklist { Check }
import ./pairs { Pair }
import ./prober { Outcome }

// People count ranks from 1.
fn label(index: Size) -> Text { "#{index + 1}" }

fn describe(candidate: Candidate) -> Text { "{candidate.kind} {candidate.address}" }

pub fn ranking(ranked: [Pair], controlling: Side) -> Text {
  var rows: List<List<Text>> = [["pair", "component", "priority", "local", "remote"]]
  for index, pair in ranked {
    rows.push([
      label(index),
      "{pair.component()}",
      "{pair.priority}",
      describe(pair.local),
      describe(pair.remote),
    ])
  }

  columns = unicode.format_table(rows, [:left, :right, :right])
  "Ranking, with the {controlling} side controlling\n{columns.trim_end()}"
}

// One line of the timeline.
fn event(elapsed: Duration, index: Size, text: Str) -> Text {
  milliseconds = "{elapsed.micros() / 1000}.{(elapsed.micros() % 1000).zero_pad(3)}"
  "{milliseconds.pad_start(10)} ms  {label(index)}  {text}"
}

// The local address is always on the left, and the arrow shows the direction.
fn route(ranked: [Pair], check: Check) -> Text {
  pair = ranked[check.pair]
  arrow = if check.from is :local { "-->" } else { "<--" }
  "{pair.local.address} {arrow} {pair.remote.address}"
}

pub fn start(elapsed: Duration, ranked: [Pair], check: Check, attempt: Int) -> Text {
  event(elapsed, check.pair, "{route(ranked, check)}  started, attempt {attempt}")
}

pub fn outcome(elapsed: Duration, ranked: [Pair], reported: Outcome) -> Text {
  verdict: Text = match reported.verdict {
    :succeeded => "succeeded"
    :no_answer => "failed: no answer"
    :seen_as(address) => "failed: it arrived from {address}"
    :answered_from(address) => "failed: the answer came from {address}"
    :not_sent(reason) => "failed: not sent: {reason}"
  }

  event(elapsed, reported.check.pair, "{route(ranked, reported.check)}  {verdict}")
}

pub fn nomination(elapsed: Duration, ranked: [Pair], index: Size) -> Text {
  event(elapsed, index, "nominated for component {ranked[index].component()}")
}

pub fn conclusion(ranked: [Pair], component: Component, nominee: Size?) -> Text {
  if nominee is some(index) {
    ends = "{describe(ranked[index].local)} <-> {describe(ranked[index].remote)}"
    "component {component}: nominated {label(index)}, {ends}"
  } else if ranked.any(pair => pair.component() == component) {
    "component {component}: no pair succeeded in both directions"
  } else {
    "component {component}: no compatible pair"
  }
}
