// These tests run the real main on a simulated machine.
import server/scenarios { CommandResult, run_command, write_file }

const lookup = `service db { 10ms: 90, 40ms: 9, 900ms: 1 } request deadline 100ms `

fn with_tool(scene: fn()) { scenarios.run(main, autostart: false, scene) }

fn refusal(exit_code: Int, message: Str) -> CommandResult {
  CommandResult { exit_code, stderr: "slowest: {message}\n" }
}

test "it reports percentiles, failures and traffic" with scenarios {
  with_tool(() => {
    write_file("plan", "\u{feff}{lookup} backup 10ms db")
    expect run_command("plan").stdout == """
                           as planned
      p50                       10 ms
      p90                       10 ms
      p99                       20 ms
      p99.9                     40 ms
      p99.99                    50 ms
      answered               99.9900%
      failed or timed out     0.0100%
      first calls               1.000
      backup calls              0.100
      extra traffic            10.00%

      """
  })
}

test "--distribution lists every outcome, with the timeouts" with scenarios {
  with_tool(() => {
    expect run_command("- --distribution", input: "{lookup} db").stdout.ends_with("""
        time  answered  failed  answered by then
       10 ms    90.00%      0%            90.00%
       40 ms     9.00%      0%            99.00%
      100 ms        0%   1.00%            99.00%

      """)
  })
}

test "a bad plan exits with 1, and a bad command with 2" with scenarios {
  with_tool(() => {
    expect run_command("-", input: "\nrequest db")
      == refusal(1, "-:2:9: no service named `db` is declared above")
    expect run_command("-", input: `service a { 50000000000000s: 1 } request sequence { a a }`)
      == refusal(1, "-: its times add up to more than 2^56 ms")
    write_file("binary", [0xff])
    expect run_command("binary") == refusal(1, "binary: the plan isn't UTF-8")
    expect run_command("absent") == refusal(2, "absent: no such file or folder")
    expect run_command("").exit_code == 2
  })
}
