// The delay that the command recommends, and the sentences that give it.
import random
import server/scenarios { run_command, write_file }
import ../main { lookup, with_tool }
import ../model

test "it recommends a delay, and shows what that changes" with scenarios {
  with_tool(() => {
    write_file("plan", "{lookup} backup auto db")
    expect run_command("plan --percentile 99.5 --allowance 10%").stdout == """
                           no auto backup  backup after 10 ms
      p50                           10 ms               10 ms
      p90                           10 ms               10 ms
      p99                           40 ms               20 ms
      p99.5                         never               40 ms
      p99.9                         never               40 ms
      p99.99                        never               50 ms
      answered                     99.00%            99.9900%
      failed or timed out           1.00%             0.0100%
      first calls                   1.000               1.000
      backup calls                  0.000               0.100
      extra traffic                    0%              10.00%

      Send the backup after 10 ms. Within 10% extra traffic, no delay does more for p99.5.

      """
    expect run_command("plan --step 25").stdout
      .ends_with("after 50 ms. Within 5% extra traffic, no multiple of 25 ms does more for p99.\n")
    expect run_command("plan --distribution").stdout.contains("\n 50 ms    0.900%")
  })
}

test "it says when no backup helps, or nothing fits" with scenarios {
  with_tool(() => {
    expect run_command("- --allowance 0.5", input: "{lookup} backup auto db").stdout.ends_with(
      "\nSend no auto backup. Within 0.5% extra traffic, no delay lowers p99, "
        + "and none lowers the failure odds without raising p99.\n"
    )

    expect run_command("-", input: "{lookup} backup auto backup 0ms db").stdout.ends_with(
      "\nNothing can be recommended: the plan's fixed backups already exceed 5% extra traffic.\n"
    )
  })
}

test "it doesn't deny that a delay lowers the failure odds, when one does" with scenarios {
  with_tool(() => {
    plan = [
      `service lookup { 2ms: 1, 20ms: 1 } service flaky { 1ms: 1, 1ms: 1 failed }`,
      `service login { 1ms: 1, 3ms: 1 failed } service archive { 100ms: 1 }`,
      `request quorum 1 {`,
      `  backup 6ms sequence { backup auto lookup, flaky }`,
      `  sequence { backup auto login, archive }`,
      `}`,
    ].join("\n")

    // A delay of 2 ms is within the allowance. It cuts the failures, but p62 goes up from 27 ms.
    tried = run_command("- --percentile 62 --json", input: plan.replace("auto", "2ms")).stdout
    expect tried.contains(`"62":101,`) and tried.contains(`"failed":"7/64"`)
    expect tried.contains(`"extra_traffic":"51/115"`)

    advised = run_command("- --percentile 62 --allowance 50", input: plan).stdout
    expect advised.contains(" 27 ms\n") and advised.contains(" 18.75%\n")
    expect advised.ends_with(
      "no delay lowers p62, and none lowers the failure odds without raising p62.\n"
        + "The plan's 2 auto backups share one delay. Tuning one at a time may do better.\n"
    )
  })
}

test "it tunes a backup that's inside another backup" with scenarios {
  with_tool(() => {
    plan = [
      `service a { 20ms: 80, 70ms: 17, 400ms: 3 }`,
      `service b { 5ms: 99, 2ms: 1 failed }`,
      `request backup 300ms sequence { backup auto a, b }`,
    ].join("\n")

    expect run_command("- --percentile 98", input: plan).stdout == """
                           no auto backup  backup after 70 ms
      p50                           25 ms               25 ms
      p90                           75 ms               75 ms
      p98                          325 ms               95 ms
      p99                          405 ms              405 ms
      p99.9                         never               never
      p99.99                        never               never
      answered                    99.030%             99.001%
      failed or timed out          0.970%              0.999%
      first calls                   1.971               1.999
      backup calls                  0.059               0.032
      extra traffic                 3.00%               1.59%

      Send the backup after 70 ms. Within 5% extra traffic, no delay does more for p98.

      """
  })
}

test "an allowance of 0.05 is 0.05%, and fixed backups can use it up" with scenarios {
  with_tool(() => {
    plan = [
      `service a { 10ms: 96, 500ms: 4 }`,
      `request sequence { backup 10ms a, backup auto a }`,
    ].join("\n")

    expect run_command("- --allowance 0.05", input: plan).stdout == """
                           no auto backup
      p50                           20 ms
      p90                           20 ms
      p99                          510 ms
      p99.9                        520 ms
      p99.99                       520 ms
      answered                       100%
      failed or timed out              0%
      first calls                   2.000
      backup calls                  0.040
      extra traffic                 2.00%

      Nothing can be recommended: the plan's fixed backups already exceed 0.05% extra traffic.

      """
  })
}

test "a backup rescues failures that come late, but not those that come before it" with scenarios {
  with_tool(() => {
    late = `service a { 10ms: 96, 1s: 4 failed } request backup auto a`
    expect run_command("-", input: late).stdout
      .contains("\nfailed or timed out           4.00%              0.160%\n")

    early = run_command("-", input: late.replace("1s", "2ms")).stdout
    expect early.contains("\nfailed or timed out           4.00%\n")
    expect early.contains("\nSend no auto backup.")
  })
}

test "a percentile of 0.99 is p0.99" with scenarios {
  with_tool(() => {
    report = run_command("- --percentile 0.99", input: "{lookup} backup auto db").stdout
    expect report.contains("\np0.99                         10 ms")
  })
}

test "the allowance has no effect on a plan with no auto backup" with scenarios {
  with_tool(() => {
    plan = "{lookup} backup 0ms db"
    expect run_command("- --allowance {each(0, 1, 500)}", input: plan)
      == run_command("-", input: plan)
  })
}

// ---- When the percentile is never reached ----

const flaky_auth = `service auth { 2ms: 98, 3ms: 2 failed }`
const forty_shards = `request sequence { auth parallel { 40 x backup auto shard } }`

test "when p99 is never, it doesn't wait longer just to save traffic" with scenarios {
  set_time_limit(120s)
  with_tool(() => {
    shard = `service shard { 10ms: 90, 250ms: 8, 10s: 1, 30s: 1 failed }`
    expect run_command("-", input: "{flaky_auth} {shard} {forty_shards}").stdout == """
                           no auto backup  backup after 250 ms
      p50                        10002 ms               262 ms
      p90                           never               262 ms
      p99                           never                never
      p99.9                         never                never
      p99.99                        never                never
      p99 of answered            10002 ms             10002 ms
      answered                     65.56%               97.61%
      failed or timed out          34.44%                2.39%
      first calls                  40.200               40.200
      backup calls                  0.000                0.784
      extra traffic                    0%                1.95%

      Send the backup after 250 ms. Within 5% extra traffic, p99 is never for every delay, so the failure odds decide, and then p99 of answered.

      """
  })
}

test "when p99 is never, it sends a backup that speeds up the answers" with scenarios {
  with_tool(() => {
    shard = `service shard { 10ms: 97, 20ms: 2, 250ms: 1 }`
    expect run_command("-", input: "{flaky_auth} {shard} {forty_shards}").stdout == """
                           no auto backup  backup after 10 ms
      p50                           22 ms               22 ms
      p90                          252 ms               22 ms
      p99                           never               never
      p99.9                         never               never
      p99.99                        never               never
      p99 of answered              252 ms               32 ms
      answered                     98.00%              98.00%
      failed or timed out           2.00%               2.00%
      first calls                  40.200              40.200
      backup calls                  0.000               1.176
      extra traffic                    0%               2.93%

      Send the backup after 10 ms. Within 5% extra traffic, p99 is never for every delay, so the failure odds decide, and then p99 of answered.

      """
  })
}

test "when the percentile is never, no backup is advised in the goal's own terms" with scenarios {
  with_tool(() => {
    plan = `service a { 10ms: 97, 1ms: 3 failed } request backup auto a`
    expect run_command("- --percentile 99.9 --step 5", input: plan).stdout == """
                           no auto backup
      p50                           10 ms
      p90                           10 ms
      p99                           never
      p99.9                         never
      p99.99                        never
      p99.9 of answered             10 ms
      answered                     97.00%
      failed or timed out           3.00%
      first calls                   1.000
      backup calls                  0.000
      extra traffic                    0%

      Send no auto backup. Within 5% extra traffic, p99.9 is never for every multiple of 5 ms, so the failure odds decide, and then p99.9 of answered.

      """
  })
}

test "when p99 is never and nothing fits, only the table changes" with scenarios {
  with_tool(() => {
    plan = `service a { 10ms: 97, 1ms: 3 failed } request backup auto backup 0ms a`
    report = run_command("- --percentile 100", input: plan).stdout
    expect report.contains("\np100 of answered              10 ms\nanswered ")
    expect report.ends_with("the plan's fixed backups already exceed 5% extra traffic.\n")
  })
}

test "there's no p99 of answered when the backup brings p99 within reach" with scenarios {
  with_tool(() => {
    plan = `service a { 10ms: 97, 100ms: 3 } request deadline 50ms backup auto a`
    expect run_command("-", input: plan).stdout == """
                           no auto backup  backup after 10 ms
      p50                           10 ms               10 ms
      p90                           10 ms               10 ms
      p99                           never               20 ms
      p99.9                         never               20 ms
      p99.99                        never               never
      answered                     97.00%            99.9100%
      failed or timed out           3.00%             0.0900%
      first calls                   1.000               1.000
      backup calls                  0.000               0.030
      extra traffic                    0%               3.00%

      Send the backup after 10 ms. Within 5% extra traffic, no delay does more for p99.

      """
  })
}

// ---- With retries ----

test "one retry brings the p99 of forty shards within reach" with scenarios {
  with_tool(() => {
    plan = [
      `service shard { 10ms: 9000, 15ms: 600, 20ms: 200, 40ms: 100, 250ms: 70, 1s: 5, 3ms: 25 failed }`,
      `request parallel { 40 x retry 1 after 5ms deadline 300ms backup auto shard }`,
    ].join("\n")

    expect run_command("-", input: plan).stdout == """
                           no auto backup  backup after 20 ms
      p50                           40 ms               30 ms
      p90                          250 ms               30 ms
      p99                          315 ms               40 ms
      p99.9                        325 ms              250 ms
      p99.99                        never               never
      answered                   99.9640%            99.9750%
      failed or timed out         0.0360%             0.0250%
      first calls                  40.000              40.000
      backup calls                  0.000               0.702
      retry calls                   0.120               0.100
      extra traffic                0.300%               2.00%

      Send the backup after 20 ms. Within 5% extra traffic, no delay does more for p99.

      """
  })
}

test "the allowance covers both the retries and the backups inside them" with scenarios {
  with_tool(() => {
    plan = `service a { 2ms: 75, 40ms: 20, 5ms: 5 failed } request retry 1 backup auto a`
    expect run_command("- --allowance 50", input: plan).stdout == """
                           no auto backup  backup after 5 ms
      p50                            2 ms               2 ms
      p90                           40 ms               7 ms
      p99                           45 ms              40 ms
      p99.9                         never              never
      p99.99                        never              never
      answered                    99.750%            99.750%
      failed or timed out          0.250%             0.250%
      first calls                   1.000              1.000
      backup calls                  0.000              0.210
      retry calls                   0.050              0.050
      extra traffic                 5.00%             26.00%

      Send the backup after 5 ms. Within 50% extra traffic, no delay does more for p99.

      """
  })
}

test "a backup that prevents retries can fit the allowance when no backup doesn't" with scenarios {
  with_tool(() => {
    plan = [
      `service c { 1ms: 1 }`,
      `service db { 10ms: 92, 500ms: 8 }`,
      `request retry 1 deadline 100ms sequence { 9 x c, backup auto db }`,
    ].join("\n")

    expect run_command("-", input: plan).stdout == """
                           no auto backup  backup after 10 ms
      p50                           19 ms               19 ms
      p90                           19 ms               19 ms
      p99                          119 ms               29 ms
      p99.9                         never              119 ms
      p99.99                        never              129 ms
      answered                    99.360%           99.99590%
      failed or timed out          0.640%            0.00410%
      first calls                  10.000              10.000
      backup calls                  0.000               0.081
      retry calls                   0.800               0.064
      extra traffic                 8.00%               1.45%

      Send the backup after 10 ms. Within 5% extra traffic, no delay does more for p99.

      """
  })
}

test "it says when the retries leave nothing within the allowance" with scenarios {
  with_tool(() => {
    plan = `service a { 10ms: 88, 100ms: 2, 1ms: 10 failed } request retry 2 backup auto a`
    expect run_command("-", input: plan).stdout == """
                           no auto backup
      p50                           10 ms
      p90                           11 ms
      p99                          100 ms
      p99.9                        102 ms
      p99.99                        never
      answered                    99.900%
      failed or timed out          0.100%
      first calls                   1.000
      backup calls                  0.000
      retry calls                   0.110
      extra traffic                11.00%

      Nothing can be recommended: the plan's retries and any fixed backups already exceed 5% extra traffic.

      """
  })
}

// ---- Auto backups that share a delay ----

test "when two auto backups get no delay, it says that they share one" with scenarios {
  with_tool(() => {
    plan = [
      `service a { 5ms: 96, 200ms: 4 }`,
      `service b { 500ms: 999, 600ms: 1 }`,
      `request sequence { backup auto a, backup auto b }`,
    ].join("\n")

    expect run_command("-", input: plan).stdout == """
                           no auto backup
      p50                          505 ms
      p90                          505 ms
      p99                          700 ms
      p99.9                        700 ms
      p99.99                       700 ms
      answered                       100%
      failed or timed out              0%
      first calls                   2.000
      backup calls                  0.000
      extra traffic                    0%

      Send no auto backup. Within 5% extra traffic, no delay lowers p99, and none lowers the failure odds without raising p99.
      The plan's 2 auto backups share one delay. Tuning one at a time may do better.

      """
  })
}

test "copies of an auto backup count once among those that share a delay" with scenarios {
  with_tool(() => {
    plan = [
      `service a { 5ms: 96, 200ms: 4 }`,
      `service b { 10ms: 97, 300ms: 3 }`,
      `request parallel { 3 x backup auto a, backup auto b }`,
    ].join("\n")

    expect run_command("-", input: plan).stdout == """
                           no auto backup  backup after 10 ms
      p50                           10 ms               10 ms
      p90                          200 ms               15 ms
      p99                          300 ms               20 ms
      p99.9                        300 ms              200 ms
      p99.99                       300 ms              300 ms
      answered                       100%                100%
      failed or timed out              0%                  0%
      first calls                   4.000               4.000
      backup calls                  0.000               0.150
      extra traffic                    0%               3.75%

      Send the backup after 10 ms. Within 5% extra traffic, no delay does more for p99.
      The plan's 2 auto backups share one delay. Tuning one at a time may do better.

      """
  })
}

test "whatever the advice, the line after it counts the auto backups that are written"
    with scenarios {
  with_tool(() => {
    var kinds = Set<Text>()
    for seed in 0..400 {
      var rng = random.new(u64(seed))
      plan = model.plan_text(model.random_tree(edit rng, 2 + seed % 12))
      command = "- --allowance {[0, 30, 400][rng.below(3)]}"
      lines =
        run_command("{command} --distribution", input: plan).stdout.lines().map(line => "{line}")
      written = plan.count("backup auto")
      expect lines.count(line => line.contains("share")) == (if written > 1 { 1 } else { 0 })
      expect not run_command("{command} --json", input: plan).stdout.contains("share")
      if written < 2 { continue }

      advice = lines.find_where(line => line.starts_with("Send") or line.starts_with("Nothing"))
        else panic("no advice")
      expect lines[advice + 1]
        == "The plan's {written} auto backups share one delay. Tuning one at a time may do better."
      kinds.add(lines[advice].first_bytes(7))
    }

    expect kinds.size == 3
  })
}
