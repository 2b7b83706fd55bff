import cli
import io
import scan
import system
import ./analysis
import ./end_times { TooManyEnds, max_end_times }
import ./export
import ./fraction { Percent, Percentile }
import ./plan
import ./report
import ./series { TooLong }
import ./tuning

// Works out a request's exact response times from the histograms and the tree of calls in PLAN, and
// chooses the delay of any `backup auto` there.
data Options {
  plan: cli.FileOrDash,
  percentile: Percentile = Percent.of("99"),  // the percentile that backups should bring down
  allowance: Percent = Percent.of("5"),       // the most extra calls for every 100 first calls
  step: tuning.Step = 1,                      // try only delays that are multiples of MS
  distribution: Bool,                         // also list the odds of each time that it can end
  json: Bool,                                 // print JSON, with exact fractions
}

Options is cli.Cli {
  plan as "PLAN",
  percentile as "--percentile P",
  allowance as "--allowance PERCENT",
  step as "--step MS"
}

// The analysis is right for the tree that was read, and for the goal on the command line.
spec fn is_as_asked(found: analysis.Analysis, options: Options) -> Bool {
  found.goal.percentile == options.percentile
    and found.goal.allowance == options.allowance
    and found.goal.step == options.step
    and any plan.parse(_) returned written { found.is_right_for(written.request) }
}

data Output { report: Text, warnings: List<Text> }

fn analyze(text: Str, options: Options) -> Output {
  claim before report.summary(shown) { is_as_asked(shown, options) }
  claim before report.outcomes(shown) { is_as_asked(shown, options) }
  claim before export.to_json(shown, _) { is_as_asked(shown, options) }

  goal = tuning.Goal {
    percentile: options.percentile,
    allowance: options.allowance,
    step: options.step,
  }

  written = plan.parse(text)
  found = analysis.of(written.request, goal)
  Output {
    report: if options.json {
      export.to_json(found, options.distribution)
    } else if options.distribution {
      "{report.summary(found)}\n{report.outcomes(found)}"
    } else {
      report.summary(found)
    },
    warnings: written.look_cumulative.map(service => report.cumulative_warning(service)),
  }
}

fn main() -> u8 {
  options = cli.read<Options>("slowest") catch e { return cli.report(e) }
  bytes = io.reader_or_stdin(options.plan.path()).read_all() catch e {
    return io.report(2, "slowest: {options.plan}: {e.reason}")
  }

  text = bytes.utf8() else return io.report(1, "slowest: {options.plan}: the plan isn't UTF-8")
  output = analyze(text.trim_prefix("\u{feff}"), options) catch e {
    return match e {
      scan.ParseError(mistake) => {
        message = system.unquoted_line(mistake.message)
        io.report(1, "slowest: {options.plan}:{mistake.line}:{mistake.column}: {message}")
      }
      TooLong(_) => io.report(1, "slowest: {options.plan}: its times add up to more than 2^56 ms")
      TooManyEnds(_) => {
        message = "the request, or a part of it, can end at more than "
          + "{max_end_times.with_commas()} different times. A deadline would help: one of "
          + "{max_end_times / 1_000}s or less on the request is always enough"
        io.report(1, "slowest: {options.plan}: {system.unquoted_line(message)}")
      }
    }
  }

  for warning in output.warnings { io.print_error("slowest: warning: {warning}") }
  io.write_stdout(output.report) catch e { return io.report(3, "slowest: output was lost: {e}") }
  0
}
