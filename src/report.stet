// The report that people read.

import unicode
import ./analysis { Analysis }
import ./distribution { Distribution }
import ./measures

// One way to run the request, which gets a column in the summary.
data Column { title: Text, request: read Distribution }

pub fn summary(analysis: Analysis) -> Text {
  title = if analysis.advice is :not_asked { "as planned" } else { "no auto backup" }
  var columns: List<Column> = [Column { title, request: analysis.baseline }]
  if analysis.advice is :send_after(delay, request) {
    columns.push(Column { title: "backup after {delay} ms", request })
  }

  figures = figure_table(columns, analysis)
  sentence = verdict(analysis) else return figures
  var text = "{figures}\n{sentence}\n"
  if analysis.auto_count > 1 {
    text.add("The plan's {analysis.auto_count} auto backups share one delay. ")
    text.add("Tuning one at a time may do better.\n")
  }

  text
}

fn verdict(analysis: Analysis) -> Text? {
  target = "p{analysis.goal.percentile.digits}"
  allowance = "{analysis.goal.allowance} extra traffic"
  delay = if analysis.goal.step == 1 { "delay" } else { "multiple of {analysis.goal.step} ms" }
  never_reason = "Within {allowance}, {target} is never for every {delay}, "
    + "so the failure odds decide, and then {target} of answered."
  match analysis.advice {
    :not_asked => none
    :send_after(ms, _) if analysis.is_percentile_never() =>
      "Send the backup after {ms} ms. {never_reason}"
    :no_backup if analysis.is_percentile_never() => "Send no auto backup. {never_reason}"
    :send_after(ms, _) =>
      "Send the backup after {ms} ms. Within {allowance}, no {delay} does more for {target}."
    :no_backup => "Send no auto backup. Within {allowance}, no {delay} lowers {target}, "
      + "and none lowers the failure odds without raising {target}."
    :over_allowance if analysis.has_retry => "Nothing can be recommended: "
      + "the plan's retries and any fixed backups already exceed {allowance}."
    :over_allowance =>
      "Nothing can be recommended: the plan's fixed backups already exceed {allowance}."
  }
}

fn figure_table(columns: [Column], analysis: Analysis) -> Text {
  var rows = List<List<Text>>()
  rows.push([""] + columns.map(column => column.title))
  for percent in analysis.percentiles() {
    rows.push(row("p{percent.digits}", columns, request => {
      time_text(measures.percentile(request, percent.share))
    }))
  }

  if analysis.is_percentile_never() {
    target = analysis.goal.percentile
    rows.push(row("p{target.digits} of answered", columns, request => {
      time_text(measures.answered_percentile(request, target.share))
    }))
  }

  rows.append([
    row("answered", columns, request => measures.answer_odds(request).percent_text()),
    row("failed or timed out", columns, request => measures.failure_odds(request).percent_text()),
    row("first calls", columns, request => measures.first_calls(request).to_fixed(3)),
    row("backup calls", columns, request => measures.backup_calls(request).to_fixed(3)),
  ])

  if analysis.has_retry {
    rows.push(row("retry calls", columns, request => measures.retry_calls(request).to_fixed(3)))
  }

  rows.push(
    row("extra traffic", columns, request => measures.extra_traffic(request).percent_text())
  )
  unicode.format_table(rows, [:left, :right, :right])
}

fn row(label: Str, columns: [Column], cell: fn(Distribution) -> Text) -> List<Text> {
  var cells: List<Text> = [label]
  for column in columns { cells.push(cell(column.request)) }
  cells
}

fn time_text(time: Size?) -> Text {
  if time is some(ms) { "{ms} ms" } else { "never" }
}

// Lists the odds of each time at which the request can end, with the recommended backup if any.
pub fn outcomes(analysis: Analysis) -> Text {
  var rows: List<List<Text>> = [["time", "answered", "failed", "answered by then"]]
  for outcome in measures.outcomes(analysis.advised()) {
    rows.push([
      time_text(outcome.ms),
      outcome.answered.percent_text(),
      outcome.failed.percent_text(),
      outcome.answered_by_then.percent_text(),
    ])
  }

  unicode.format_table(rows, [:right, :right, :right, :right])
}

pub fn cumulative_warning(service: Str) -> Text {
  "the counts of `{service}` never fall, but are read as ordinary buckets. "
    + "If they're running totals, write `cumulative` after its name."
}
