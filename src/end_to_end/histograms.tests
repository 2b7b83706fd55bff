// Cumulative histograms, and the warning for one that isn't marked as such.
import random
import server/scenarios { CommandResult, run_command }
import ../main { with_tool }
import ../model

test "a cumulative histogram can be copied as it was exported" with scenarios {
  with_tool(() => {
    plan = [
      `service shard cumulative {`,
      `  10ms: 7000, 15ms: 9000, 20ms: 9700, 40ms: 9900, 250ms: 9995, 1s: 10000, +Inf: 10000`,
      `}`,
      `request parallel { 40 x backup auto shard }`,
    ].join("\n")

    expect run_command("-", input: plan).stdout == """
                           no auto backup  backup after 20 ms
      p50                           40 ms               30 ms
      p90                          250 ms               40 ms
      p99                         1000 ms               60 ms
      p99.9                       1000 ms              250 ms
      p99.99                      1000 ms              270 ms
      answered                       100%                100%
      failed or timed out              0%                  0%
      first calls                  40.000              40.000
      backup calls                  0.000               1.200
      extra traffic                    0%               3.00%

      Send the backup after 20 ms. Within 5% extra traffic, no delay does more for p99.

      """
  })
}

test "cumulative failures have their own times, and can be retried" with scenarios {
  with_tool(() => {
    plan = [
      `service db cumulative {`,
      `  +Inf: 96, 100ms: 96, 25ms: 90, 5ms: 60`,
      `  1s: 4 failed, +Inf: 4 failed, 5ms: 3 failed`,
      `}`,
      `request retry 1 after 10ms db`,
    ].join("\n")

    expect run_command("- --json", input: plan).stdout
      == `{"advice":"not_asked","baseline":{`
        + `"percentiles_ms":{"50":5,"90":25,"99":1015,"99.9":null,"99.99":null},`
        + `"answered":"624/625","failed":"1/625","first_calls":"1/1",`
        + `"backup_calls":"0/1","retry_calls":"1/25","extra_traffic":"1/25"}}`
        + "\n"
  })
}

test "a plan may have services of both kinds" with scenarios {
  with_tool(() => {
    plan = [
      `service cumulative cumulative { 5ms: 0, 10ms: 8, 25ms: 8, 50ms: 10, 100ms: 10 }`,
      `service plain { 10ms: 3, 20ms: 1 }`,
      `request deadline 60ms sequence { cumulative plain }`,
    ].join("\n")

    expect run_command("-", input: plan).stdout == """
                           as planned
      p50                       20 ms
      p90                       60 ms
      p99                       never
      p99.9                     never
      p99.99                    never
      p99 of answered           60 ms
      answered                 95.00%
      failed or timed out       5.00%
      first calls               2.000
      backup calls              0.000
      extra traffic                0%

      """
  })
}

test "an ordinary service can still be named `cumulative`" with scenarios {
  with_tool(() => {
    plan = [`service cumulative { 10ms: 9, 20ms: 1 }`, `request cumulative`].join("\n")

    expect run_command("- --json", input: plan).stdout
      == `{"advice":"not_asked","baseline":{`
        + `"percentiles_ms":{"50":10,"90":10,"99":20,"99.9":20,"99.99":20},`
        + `"answered":"1/1","failed":"0/1","first_calls":"1/1",`
        + `"backup_calls":"0/1","extra_traffic":"0/1"}}`
        + "\n"
  })
}

test "cumulative histograms give the reports of the same calls, bucket by bucket" with scenarios {
  with_tool(() => {
    for seed in 0..300 {
      var rng = random.new(u64(seed))
      tree = model.random_tree(edit rng, 1 + seed % 4)
      command = "- --distribution --allowance 50{if rng.below(2) == 0 { " --json" } else { "" }}"
      expected = run_command(command, input: model.plan_text(tree))
      expect expected.exit_code == 0
      expect run_command(command, input: model.cumulative_plan_text(edit rng, tree)) == expected
    }
  })
}

// ---- A forgotten `cumulative` ----

fn warning(service: Str) -> Text {
  "slowest: warning: the counts of `{service}` never fall, but are read as ordinary buckets. "
    + "If they're running totals, write `cumulative` after its name.\n"
}

test "a forgotten `cumulative` gets a warning, and the report of ordinary buckets" with scenarios {
  with_tool(() => {
    plan = "service shard \{ 10ms: 7000, 15ms: 9000, 1s: 10000 }\nrequest shard\n"
    stdout = """
                           as planned
      p50                       15 ms
      p90                     1000 ms
      p99                     1000 ms
      p99.9                   1000 ms
      p99.99                  1000 ms
      answered                   100%
      failed or timed out          0%
      first calls               1.000
      backup calls              0.000
      extra traffic                0%

      """
    expect run_command("-", input: plan)
      == CommandResult { exit_code: 0, stdout, stderr: warning("shard") }
  })
}

test "the warning comes with JSON too, and ignores failures and the buckets' order" with scenarios {
  with_tool(() => {
    plan = [
      `service auth { 2ms: 90, 5ms: 9, 30ms: 1 }`,
      `service profile { 40ms: 99, 10ms: 90, 20ms: 99, 5ms: 1 failed }`,
      `request sequence { auth, profile }`,
    ].join("\n")

    stdout = `{"advice":"not_asked","baseline":{`
      + `"percentiles_ms":{"50":22,"90":42,"99":50,"99.9":null,"99.99":null},`
      + `"answered":"288/289","failed":"1/289","first_calls":"2/1",`
      + `"backup_calls":"0/1","extra_traffic":"0/1"}}`
      + "\n"
    expect run_command("- --json", input: plan)
      == CommandResult { exit_code: 0, stdout, stderr: warning("profile") }
  })
}

// A histogram's entry, as it's written.
data Written { ms: Int, count: Int, is_failure: Bool = false }

fn service_text(name: Str, entries: [Written]) -> Text {
  texts = entries.map(one => "{one.ms}ms: {one.count}{if one.is_failure { " failed" } else { "" }}")
  "service {name} \{ {texts.join(", ")} }\n"
}

// A plain model of the guess that README.md gives under "Cumulative histograms". As NOTES.md says,
// buckets at the same time are added first, and empty ones count.
fn model_looks_cumulative(entries: [Written]) -> Bool {
  answered = entries.filter(one => not one.is_failure)
  counts = Set.of(answered.map(one => one.ms))
    .keys()
    .sorted()
    .map(ms => answered.sum(one => if one.ms == ms { one.count } else { 0 }))
  counts.size >= 3 and counts.is_sorted() and counts[counts.size - 1] > counts[0]
}

test "just the services that look cumulative get a warning, in the order declared" with scenarios {
  with_tool(() => {
    var warned = 0
    for seed in 0..500 {
      var rng = random.new(u64(seed)), names = ["a", "b.2", "c-c", "cumulative"]
      rng.shuffle(edit names)
      var services = "service z cumulative \{ 1ms: 1, 2ms: 2, 3ms: 3 }\n", stderr = ""
      for name in names {
        entries = [Written { ms: 2, count: 1, is_failure: rng.below(2) == 0 }]
          + List.filled_by(rng.below(7), _ => Written {
            ms: 1 + rng.below(4),
            count: rng.below(3),
            is_failure: rng.below(6) == 0,
          })

        services.add(service_text(name, entries))
        if model_looks_cumulative(entries) { stderr.add(warning(name)) }
      }

      // Only `z` is called, so the others can't change the report.
      command = ["-", "- --json", "- --distribution"][rng.below(3)]
      alone = run_command(command, input: "service z \{ 1ms: 1, 2ms: 1, 3ms: 1 } request z")
      expect run_command(command, input: "{services} request z")
        == CommandResult { exit_code: 0, stdout: alone.stdout, stderr }
      warned += stderr.count("\n")
    }

    expect warned > 100
  })
}

test "running totals that rise over three or more times always get a warning" with scenarios {
  with_tool(() => {
    for seed in 0..200 {
      var rng = random.new(u64(seed)), entries = List<Written>(), ms = 0, count = 0
      size = 3 + rng.below(20)
      sure_rise = 1 + rng.below(size - 1)
      for at in 0..size {
        ms += 1 + rng.below(100)
        count += rng.below([1, 1_000][rng.below(2)]) + (if at == sure_rise { 1 } else { 0 })
        entries.push(Written { ms, count })
      }

      rng.shuffle(edit entries)
      expect run_command("-", input: "{service_text("a", entries)} request a").stderr
        == warning("a")
    }
  })
}
