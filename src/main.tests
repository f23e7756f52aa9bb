// These tests run the real main on a simulated machine.
import server/scenarios { CommandResult, run_command }

fn with_tool(scene: fn()) { scenarios.run(main, autostart: false, scene) }

test "a file that's missing or wrong is refused" with scenarios {
  with_tool(() => {
    expect run_command("x")
      == CommandResult { exit_code: 2, stderr: "crew: \"x\": no such file or folder\n" }
    expect run_command("-", input: `{"beds": 5001}`)
      == CommandResult { exit_code: 2, stderr: "crew: \"beds\": must be 0 to 5000\n" }
  })
}
