// What the command refuses, and how it says so.
import random
import server/scenarios { CommandResult, run_command, write_file }
import ../main { lookup, with_tool }
import ../model { Group, Policy, Sample, Tree }

fn refusal(exit_code: Int, message: Str) -> CommandResult {
  CommandResult { exit_code, stderr: "slowest: {message}\n" }
}

test "a bad plan exits with 1, and a bad command with 2" with scenarios {
  with_tool(() => {
    expect run_command("-", input: "\nrequest db")
      == refusal(1, "-:2:9: no service named `db` is declared above")
    expect run_command("-", input: `service a { 50000000000000s: 1 } request sequence { a a }`)
      == refusal(1, "-: its times add up to more than 2^56 ms")
    write_file("binary", [0xff])
    expect run_command("binary") == refusal(1, "binary: the plan isn't UTF-8")
    expect run_command("absent") == refusal(2, "absent: no such file or folder")
    expect run_command("").exit_code == 2
  })
}

test "options are checked" with scenarios {
  with_tool(() => {
    option =
      each("--percentile 0", "--percentile 100.1", "--allowance=-1", "--allowance x", "--step 0")
    result = run_command("- {option}", input: "{lookup} db")
    expect result.exit_code == 2 and result.stdout == ""
    expect result.stderr.contains("must be")
  })
}

test "too many retries are told the range" with scenarios {
  with_tool(() => {
    expect run_command("-", input: "service a \{ 10ms: 97, 1ms: 3 failed }\nrequest retry 21 a\n")
      == refusal(1, "-:2:15: expected the number of retries, from 1 to 20")
  })
}

test "a mistake in a cumulative histogram exits with 1, and gives its place" with scenarios {
  with_tool(() => {
    falling = "service a cumulative \{\n  20ms: 7\n  10ms: 90\n  30ms: 100\n}\nrequest a\n"
    expect run_command("-", input: falling)
      == refusal(1, "-:2:3: a cumulative count can't be lower than that of an earlier time")

    repeated = "service a cumulative \{ 10ms: 90, 1s: 100, 1000ms: 100 }\nrequest a\n"
    expect run_command("-", input: repeated)
      == refusal(1, "-:1:43: this cumulative series already has a count for that time")
    expect run_command("-", input: "service a \{ 10ms: 90, +Inf: 90 }\nrequest a\n")
      == refusal(1, "-:1:23: `+Inf` is only for a service with `cumulative` after its name")
    expect run_command("-", input: "service a cumulative \{ 10ms: 0, +Inf: 0 }\nrequest a\n")
      == refusal(1, "-:1:9: `a` has no samples")
  })
}

test "calls that only `+Inf` counts are refused" with scenarios {
  with_tool(() => {
    plan = `service a cumulative { 10ms: 90, 1s: 96, +Inf: 100 } request a`
    message = "`+Inf` counts calls slower than every time in its cumulative series: add their time"
    expect run_command("-", input: plan) == refusal(1, "-:1:42: {message}")
  })
}

test "one call more than the widest fan-out is refused" with scenarios {
  with_tool(() => {
    plan = "service a \{ 10ms: 9000, 20ms: 1000 }\nrequest parallel \{ 714286 x a }"
    message = "this request makes too many calls: its odds could need over 10,000,000 bits"
    expect run_command("-", input: plan) == refusal(1, "-:2:9: {message}")
  })
}

test "a plan that's refused gets no warning" with scenarios {
  with_tool(() => {
    rising = `service a { 1ms: 1, 2ms: 2, 50000000000000s: 3 }`
    expect run_command("-", input: "{rising}\nrequest b")
      == refusal(1, "-:2:9: no service named `b` is declared above")
    expect run_command("-", input: "{rising} request sequence \{ a a }")
      == refusal(1, "-: its times add up to more than 2^56 ms")
  })
}

// ---- Too many end times ----

const too_many_ends = "-: the request, or a part of it, can end at more than 1,000,000 different "
  + "times. A deadline would help: one of 1000s or less on the request is always enough"

// Each step doubles the number of times at which the sequence can end.
fn doubling_plan(steps: Size, deadline: Str = "") -> Text {
  services = List.filled_by(steps, n => "service s{n} \{ 1ms: 1, {(1 << n) + 1}ms: 1 }")
  names = List.filled_by(steps, n => "s{n}")
  "{services.join("\n")}\nrequest {deadline} sequence \{ {names.join(" ")} }"
}

test "a short plan with too many end times is refused" with scenarios {
  with_tool(() => {
    expect run_command("-", input: doubling_plan(each(20, 30))) == refusal(1, too_many_ends)
  })
}

test "times after a deadline don't count toward the limit" with scenarios {
  with_tool(() => {
    expect run_command("-", input: doubling_plan(30, "deadline 100ms")).stdout == """
                             as planned
      p50                         never
      p90                         never
      p99                         never
      p99.9                       never
      p99.99                      never
      p99 of answered            100 ms
      answered              0.00000661%
      failed or timed out  99.99999339%
      first calls                 8.437
      backup calls                0.000
      extra traffic                  0%

      """
  })
}

// Each step is one digit of the end time, so no two runs end together, and there are over a
// million.
fn sprawling_sequence(edit rng: random.Rng) -> Tree {
  unit = [1, 7, 1_000][rng.below(3)]
  var steps = List<(Int, Tree)>(), ends = 1
  while ends <= 1_000_000 {
    digits = min(2 + rng.below(40), 1_000_000 / ends + 1)
    samples = List.filled_by(digits, n => Sample { ms: 1 + n * ends * unit, is_answered: true })
    steps.push((1, :service(samples)))
    ends *= digits
  }

  rng.shuffle(edit steps)
  :sequence(Group { trees: steps })
}

// Makes the tree a part of a larger one, which may hide its times but doesn't cut them short.
fn buried(edit rng: random.Rng, tree: Tree) -> Tree {
  var pair: List<(Int, Tree)> = [(1, tree), (1, model.random_tree(edit rng, 2))]
  rng.shuffle(edit pair)
  match rng.below(6) {
    0 => :sequence(Group { trees: pair })
    1 => :quorum(1 + rng.below(2), Group { trees: pair })
    2 => :deadline(1 << 40, tree)
    3 => :backup(rng.below(7), tree)
    4 => :backup(none, tree)
    else => :retry(Policy { retries: 1 + rng.below(3), wait: rng.below(7) }, tree)
  }
}

test "too many end times are refused anywhere in a plan, unless a deadline cuts them"
    with scenarios {
  set_time_limit(120s)
  with_tool(() => {
    for seed in 0..30 {
      var rng = random.new(u64(seed))
      var tree = sprawling_sequence(edit rng)
      for _ in 0..seed % 4 { tree = buried(edit rng, tree) }

      expect run_command("-", input: model.plan_text(tree)) == refusal(1, too_many_ends)
      expect run_command("-", input: model.plan_text(:deadline(50, tree))).exit_code == 0
    }
  })
}
