// These tests run the real main on a simulated machine.
import server/scenarios { CommandResult, run_command }

fn with_tool(scene: fn()) { scenarios.run(main, autostart: false, scene) }

test "a file that can't be read exits with 2" with scenarios {
  with_tool(() => {
    expect run_command("x")
      == CommandResult { exit_code: 2, stderr: "robot-check: \"x\": no such file or folder\n" }
    expect run_command("-", input: "\n<robot>")
      == CommandResult { exit_code: 2, stdout: "-:2: error: <robot> is never closed\n" }
    expect run_command("--help").stdout.contains("usage")
  })
}
