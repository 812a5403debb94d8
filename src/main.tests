// These tests run the real main on a simulated machine.
import server/scenarios { CommandResult, run_command }

fn with_tool(scene: fn()) { scenarios.run(main, autostart: false, scene) }

test "a bad trace exits with 1, and one that can't be read with 2" with scenarios {
  with_tool(() => {
    expect run_command("-", input: "\n0 0 1 close x")
      == CommandResult { exit_code: 1, stderr: "retrace: line 2: expected a file descriptor\n" }
    expect run_command("x")
      == CommandResult { exit_code: 2, stderr: "retrace: \"x\": no such file or folder\n" }
  })
}
