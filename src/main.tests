// These tests run the real main on a simulated machine.
import server/scenarios { CommandResult, run_command, start_command }

const three_tasks = "fast 70 50 20 100\nmedium 80 80 20 200\nslow 200 100 35 400\n"

// Runs a test's commands on a machine that has `three_tasks` in the file `in`.
fn with_tool(scene: fn()) {
  scenarios.run(main, autostart: false, files: [("in", three_tasks)], scene)
}

fn refusal(exit_code: u8, message: Str) -> CommandResult {
  CommandResult { exit_code, stderr: "thresholds: {message}\n" }
}

test "tasks come from a file or from standard input" with scenarios {
  with_tool(() => {
    expected = CommandResult { stdout: "3 tasks\n" }
    expect run_command("in") == expected
    expect run_command("", input: three_tasks) == expected
    expect run_command("-", input: three_tasks) == expected
  })
}

test "bad input exits with 2" with scenarios {
  with_tool(() => {
    expect run_command("x") == refusal(2, "\"x\": no such file or folder")
    expect run_command("") == refusal(2, "no tasks are listed")
    expect run_command("", input: "\na 5 5 0 1")
      == refusal(2, "line 2: the cost must be a whole number from 1 to 1000000000000000")
    expect run_command("--nonsense").exit_code == 2
  })
}

test "a reader that goes away ends the tool with 141" with scenarios {
  with_tool(() => {
    process = start_command("in")
    process.close_output()
    expect process.wait_for_exit(1m) == 141
  })
}
