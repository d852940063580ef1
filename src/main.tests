// These tests run the real main on a simulated machine.
import server/scenarios { CommandResult, run_command }

fn with_tool(scene: fn()) {
  scenarios.run(main, autostart: false, files: [("stacks", "a: 1 2\n\n3\n")], scene)
}

test "counts reports, and stops at a bad line" with scenarios {
  with_tool(() => {
    expect run_command("stacks") == CommandResult { stdout: "2 reports\n" }
    expect run_command("", input: "1\nx\n") == CommandResult {
      exit_code: 1,
      stderr: "squeeze: line 2: 'x' isn't a function number from 0 to 4294967295\n",
    }
  })
}
