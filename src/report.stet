// Words what the command prints.
import unicode
import ./candidates { Candidate, Side }
import ./pairs { Pair }

// People count ranks from 1.
fn label(index: Size) -> Text { "#{index + 1}" }

fn describe(candidate: Candidate) -> Text { "{candidate.kind} {candidate.address}" }

pub fn ranking(ranked: [Pair], controlling: Side) -> Text {
  var rows: List<List<Text>> = [["pair", "component", "priority", "local", "remote"]]
  for index, pair in ranked {
    rows.push([
      label(index),
      "{pair.component()}",
      "{pair.priority}",
      describe(pair.local),
      describe(pair.remote),
    ])
  }

  columns = unicode.format_table(rows, [:left, :right, :right])
  "Ranking, with the {controlling} side controlling\n{columns.trim_end()}"
}
