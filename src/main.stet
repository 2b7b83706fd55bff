import cli
import io
import scan
import system
import ./plan
import ./report { Column }
import ./series { TooLong }

// Works out a request's exact response times from the histograms and the tree of calls in PLAN.
data Options {
  plan: cli.FileOrDash,
  distribution: Bool,  // also list the odds of every time at which the request can end
}

Options is cli.Cli { plan as "PLAN" }

fn analyze(text: Str, options: Options) -> Text {
  request = plan.parse(text).distribution(none)
  summary = report.summary([Column { title: "as planned", request }], report.usual_percentiles())
  if options.distribution { "{summary}\n{report.outcomes(request)}" } else { summary }
}

fn main() -> u8 {
  options = cli.read<Options>("slowest") catch e { return cli.report(e) }
  bytes = io.reader_or_stdin(options.plan.path()).read_all() catch e {
    return io.report(2, "slowest: {options.plan}: {e.reason}")
  }

  text = bytes.utf8() else return io.report(1, "slowest: {options.plan}: the plan isn't UTF-8")
  output = analyze(text.trim_prefix("\u{feff}"), options) catch e {
    return match e {
      scan.ParseError(mistake) => {
        message = system.unquoted_line(mistake.message)
        io.report(1, "slowest: {options.plan}:{mistake.line}:{mistake.column}: {message}")
      }
      TooLong(_) => io.report(1, "slowest: {options.plan}: its times add up to more than 2^56 ms")
    }
  }

  io.write_stdout(output) catch e { return io.report(3, "slowest: output was lost: {e}") }
  0
}
