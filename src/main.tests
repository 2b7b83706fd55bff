// Runs the real main on a simulated machine. The tests that do so are in end_to_end/, by subject.
import server/scenarios { run_command, write_file }

pub const lookup = `service db { 10ms: 90, 40ms: 9, 900ms: 1 } request deadline 100ms `

pub fn with_tool(scene: fn()) { scenarios.run(main, autostart: false, scene) }

const readme: [u8] = embed "../README.md"
const example: [u8] = embed "../examples/search.plan"

test "README.md shows the example and its real report" with scenarios {
  with_tool(() => {
    write_file("plan", example)
    result = run_command("plan --allowance 5%")
    expect result.exit_code == 0
    for line in result.stdout.lines() + example.utf8_lossy().lines() {
      expect readme.contains(line)
    }
  })
}
