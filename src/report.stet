// The report that people read.

import unicode
import ./distribution { Distribution }
import ./fraction { Fraction, Percent }
import ./measures

// One way to run the request, which gets a column in the summary.
pub data Column { title: Text, request: Distribution }

pub fn usual_percentiles() -> List<Percent> {
  ["50", "90", "99", "99.9", "99.99"].map(digits => Percent.of(digits))
}

pub fn summary(columns: [Column], percentiles: [Percent]) -> Text {
  var rows = List<List<Text>>()
  rows.push([""] + columns.map(column => column.title))
  for percent in percentiles {
    rows.push(row("p{percent.digits}", columns, request => {
      time_text(measures.percentile(request, percent.share))
    }))
  }

  rows.append([
    row("answered", columns, request => measures.answer_odds(request).percent_text()),
    row("failed or timed out", columns, request => measures.failure_odds(request).percent_text()),
    row("first calls", columns, request => measures.first_calls(request).to_fixed(3)),
    row("backup calls", columns, request => measures.backup_calls(request).to_fixed(3)),
    row("extra traffic", columns, request => measures.extra_traffic(request).percent_text()),
  ])

  unicode.format_table(rows, [:left, :right, :right])
}

fn row(label: Str, columns: [Column], cell: fn(Distribution) -> Text) -> List<Text> {
  var cells: List<Text> = [label]
  for column in columns { cells.push(cell(column.request)) }
  cells
}

fn time_text(time: Size?) -> Text {
  if time is some(ms) { "{ms} ms" } else { "never" }
}

// Lists the odds of each time at which the request can end.
pub fn outcomes(request: Distribution) -> Text {
  var rows: List<List<Text>> = [["time", "answered", "failed", "answered by then"]]
  for outcome in measures.outcomes(request) {
    rows.push([
      time_text(outcome.ms),
      outcome.answered.percent_text(),
      outcome.failed.percent_text(),
      outcome.answered_by_then.percent_text(),
    ])
  }

  unicode.format_table(rows, [:right, :right, :right, :right])
}
