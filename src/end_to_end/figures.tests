// The figures in the command's table and in its JSON.
import server/scenarios { run_command, write_file }
import ../main { lookup, with_tool }

test "it reports percentiles, failures and traffic" with scenarios {
  with_tool(() => {
    write_file("plan", "\u{feff}{lookup} backup 10ms db")
    expect run_command("plan").stdout == """
                           as planned
      p50                       10 ms
      p90                       10 ms
      p99                       20 ms
      p99.9                     40 ms
      p99.99                    50 ms
      answered               99.9900%
      failed or timed out     0.0100%
      first calls               1.000
      backup calls              0.100
      extra traffic            10.00%

      """
  })
}

test "--distribution lists every outcome, with the timeouts" with scenarios {
  with_tool(() => {
    expect run_command("- --distribution", input: "{lookup} db").stdout.ends_with("""
        time  answered  failed  answered by then
       10 ms    90.00%      0%            90.00%
       40 ms     9.00%      0%            99.00%
      100 ms        0%   1.00%            99.00%

      """)
  })
}

test "--json gives exact fractions" with scenarios {
  with_tool(() => {
    expect run_command("- --json --distribution", input: "{lookup} db").stdout
      == [
        `{"advice":"not_asked","baseline":{`,
        `"percentiles_ms":{"50":10,"90":10,"99":40,"99.9":null,"99.99":null},`,
        `"answered":"99/100","failed":"1/100",`,
        `"first_calls":"1/1","backup_calls":"0/1","extra_traffic":"0/1","outcomes":[`,
        `{"ms":10,"answered":"9/10","failed":"0/1"},`,
        `{"ms":40,"answered":"9/100","failed":"0/1"},`,
        `{"ms":100,"answered":"0/1","failed":"1/100"}]}}`,
        "\n",
      ].join("")

    tuned = run_command("- --json", input: "{lookup} backup auto db").stdout
    expect tuned.starts_with(`{"advice":"send_after","delay_ms":40,"baseline":{`)
    expect tuned.ends_with(
      [
        `"with_backup":{"percentiles_ms":{"50":10,"90":10,"99":40,"99.9":50,"99.99":80},`,
        `"answered":"9999/10000","failed":"1/10000",`,
        `"first_calls":"1/1","backup_calls":"1/100","extra_traffic":"1/100"}}`,
        "\n",
      ].join("")
    )
  })
}

test "when p99 is never, the JSON has that of the answered requests" with scenarios {
  with_tool(() => {
    tuned = `service a { 10ms: 77, 100ms: 3, 1ms: 20 failed } request backup auto a`
    expect run_command("- --json", input: tuned).stdout
      == [
        `{"advice":"send_after","delay_ms":10,"baseline":{`,
        `"percentiles_ms":{"50":10,"90":null,"99":null,"99.9":null,"99.99":null},`,
        `"answered_percentiles_ms":{"99":100},"answered":"4/5","failed":"1/5",`,
        `"first_calls":"1/1","backup_calls":"0/1","extra_traffic":"0/1"},"with_backup":{`,
        `"percentiles_ms":{"50":10,"90":null,"99":null,"99.9":null,"99.99":null},`,
        `"answered_percentiles_ms":{"99":20},"answered":"4/5","failed":"1/5",`,
        `"first_calls":"1/1","backup_calls":"3/100","extra_traffic":"3/100"}}`,
        "\n",
      ].join("")

    expect run_command("- --json", input: `service a { 10ms: 1 } request deadline 5ms a`).stdout
      == [
        `{"advice":"not_asked","baseline":{`,
        `"percentiles_ms":{"50":null,"90":null,"99":null,"99.9":null,"99.99":null},`,
        `"answered_percentiles_ms":{"99":null},"answered":"0/1","failed":"1/1",`,
        `"first_calls":"1/1","backup_calls":"0/1","extra_traffic":"0/1"}}`,
        "\n",
      ].join("")
  })
}

test "--distribution lists the outcomes with the recommended backup" with scenarios {
  with_tool(() => {
    plan = [
      `# Two of three replicas.`,
      `service replica { 10ms: 93, 200ms: 4, 3ms: 3 failed }`,
      `request deadline 100ms quorum 2 { 3 x backup auto replica }`,
    ].join("\n")

    write_file("read.plan", plan)
    expect run_command("read.plan --distribution").stdout == """
                           no auto backup  backup after 10 ms
      p50                           10 ms               10 ms
      p90                           10 ms               10 ms
      p99                           never               20 ms
      p99.9                         never               never
      p99.99                        never               never
      answered                     98.60%             99.684%
      failed or timed out           1.40%              0.316%
      first calls                   3.000               3.000
      backup calls                  0.000               0.016
      extra traffic                    0%              0.537%

      Send the backup after 10 ms. Within 5% extra traffic, no delay does more for p99.

        time  answered   failed  answered by then
        3 ms        0%   0.265%                0%
       10 ms    98.60%       0%            98.60%
       20 ms     1.09%       0%           99.684%
      100 ms        0%  0.0511%           99.684%

      """
  })
}

test "the JSON names a percentile as it was typed, and has both columns' outcomes" with scenarios {
  with_tool(() => {
    plan = `service a { 10ms: 90, 100ms: 10 } request backup auto a`
    command = "- --json --distribution --percentile 99.0 --allowance 10%"
    expect run_command(command, input: plan).stdout
      == [
        `{"advice":"send_after","delay_ms":10,"baseline":{`,
        `"percentiles_ms":{"50":10,"90":10,"99.0":100,"99.9":100,"99.99":100},`,
        `"answered":"1/1","failed":"0/1",`,
        `"first_calls":"1/1","backup_calls":"0/1","extra_traffic":"0/1","outcomes":[`,
        `{"ms":10,"answered":"9/10","failed":"0/1"},`,
        `{"ms":100,"answered":"1/10","failed":"0/1"}]},"with_backup":{`,
        `"percentiles_ms":{"50":10,"90":10,"99.0":20,"99.9":100,"99.99":100},`,
        `"answered":"1/1","failed":"0/1",`,
        `"first_calls":"1/1","backup_calls":"1/10","extra_traffic":"1/10","outcomes":[`,
        `{"ms":10,"answered":"9/10","failed":"0/1"},`,
        `{"ms":20,"answered":"9/100","failed":"0/1"},`,
        `{"ms":100,"answered":"1/100","failed":"0/1"}]}}`,
        "\n",
      ].join("")
  })
}

test "a failure that's too rare to round still shows" with scenarios {
  with_tool(() => {
    plan = [`service a { 10ms: 9999, 1ms: 1 failed }`, `request quorum 1 { 4 x a }`].join("\n")

    expect run_command("-", input: plan).stdout == """
                                  as planned
      p50                              10 ms
      p90                              10 ms
      p99                              10 ms
      p99.9                            10 ms
      p99.99                           10 ms
      answered             >99.999999999999%
      failed or timed out   <0.000000000001%
      first calls                      4.000
      backup calls                     0.000
      extra traffic                       0%

      """
  })
}

// ---- With retries ----

test "a deadline around a retry covers all its tries and waits" with scenarios {
  with_tool(() => {
    plan = [
      `service a { 5ms: 1, 5ms: 1 failed }`,
      `request deadline 85ms retry 5 after 10ms doubling a`,
    ].join("\n")

    expect run_command("- --json", input: plan).stdout
      == [
        `{"advice":"not_asked","baseline":{`,
        `"percentiles_ms":{"50":5,"90":null,"99":null,"99.9":null,"99.99":null},`,
        `"answered_percentiles_ms":{"99":45},"answered":"7/8","failed":"1/8",`,
        `"first_calls":"1/1","backup_calls":"0/1","retry_calls":"3/4","extra_traffic":"3/4"}}`,
        "\n",
      ].join("")
  })
}

test "a retry isn't sent once a quorum is settled" with scenarios {
  with_tool(() => {
    plan = [
      `service a { 2ms: 1 }`,
      `service b { 3ms: 3, 1ms: 1 failed }`,
      `service c { 3ms: 1, 4ms: 1, 50ms: 2 }`,
      `request quorum 1 { retry 2 sequence { a b } c }`,
    ].join("\n")

    expect run_command("- --json", input: plan).stdout
      == [
        `{"advice":"not_asked","baseline":{`,
        `"percentiles_ms":{"50":4,"90":8,"99":11,"99.9":50,"99.99":50},`,
        `"answered":"1/1","failed":"0/1",`,
        `"first_calls":"3/1","backup_calls":"0/1","retry_calls":"3/8","extra_traffic":"1/8"}}`,
        "\n",
      ].join("")
  })
}

test "a duplicate's retries are backup calls" with scenarios {
  with_tool(() => {
    plan = `service a { 10ms: 1, 1ms: 1 failed } request backup 2ms retry 1 after 3ms a`
    expect run_command("- --json", input: plan).stdout
      == [
        `{"advice":"not_asked","baseline":{`,
        `"percentiles_ms":{"50":10,"90":16,"99":null,"99.9":null,"99.99":null},`,
        `"answered_percentiles_ms":{"99":16},"answered":"15/16","failed":"1/16",`,
        `"first_calls":"1/1","backup_calls":"3/2","retry_calls":"1/2","extra_traffic":"2/1"}}`,
        "\n",
      ].join("")
  })
}

test "retry calls are reported even if the plan's retry is never sent" with scenarios {
  with_tool(() => {
    plan = `service a { 10ms: 1 } request sequence { retry 1 a, backup auto a }`
    expect run_command("-", input: plan).stdout.contains("\nretry calls                   0.000\n")
    expect run_command("- --json", input: plan).stdout.contains(`"retry_calls":"0/1"`)
  })
}
