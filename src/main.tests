// These tests run the real main on a simulated machine, to try its options, input and output. Those
// in end_to_end/ use the same helpers to try its answers.
import server/scenarios { CommandResult, run_command, start_command }

pub const three_tasks = "fast 70 50 20 100\nmedium 80 80 20 200\nslow 200 100 35 400\n"

// The responses are the ones in Wang and Saksena's paper.
const three_tasks_report = """
  Every deadline is met, at a processor load of 71.1%.
  Pairs of tasks in which one can preempt the other: 1 of 3
  Sum of all the stack sizes: 700 bytes
  Stack requirement: 500 bytes

  task    priority  threshold  blocking  response  simulated  deadline
  fast           2          2        20        40         40        50
  medium         1          2        35        75         75        80
  slow           0          1         0        95         95       100

  The heaviest chain, in which each task is preempted by the next:
  task  frame  total
  slow    400    400
  fast    100    500

  Simulated 14 jobs in 4 runs, and none missed its deadline.
  Deepest simulated stack: 500 bytes

  """

// Runs a test's commands on a machine that has `three_tasks` in the file `in`.
pub fn with_tool(scene: fn()) {
  scenarios.run(main, autostart: false, files: [("in", three_tasks)], scene)
}

pub fn failure(exit_code: u8, message: Str) -> CommandResult {
  CommandResult { exit_code, stderr: "thresholds: {message}\n" }
}

pub fn refusal(cause: Str) -> CommandResult {
  failure(1, "no setting meets every deadline, since {cause}")
}

pub const too_many_steps = "a busy period takes more steps to analyze than --max-steps allows"
pub const too_long = "a busy period lasts more than 1000000000000000000 ticks"

pub fn undecided(cause: Str) -> CommandResult {
  failure(4, "can't tell whether the deadlines can be met, since {cause}")
}

test "tasks come from a file or from standard input" with scenarios {
  with_tool(() => {
    expected = CommandResult { stdout: three_tasks_report }
    expect run_command("in --runs 0") == expected
    expect run_command("--runs 0", input: three_tasks) == expected
    expect run_command("--runs 0 -", input: three_tasks) == expected
  })
}

test "a seed repeats its random runs" with scenarios {
  with_tool(() => {
    first = run_command("in")
    expect first.stdout.contains("jobs in 104 runs")
    expect run_command("in --seed 1") == first and run_command("in --seed 2") != first
  })
}

test "it says when simulated runs were cut short" with scenarios {
  with_tool(() => {
    stdout = """
      Every deadline is met, at a processor load of 71.1%.
      Pairs of tasks in which one can preempt the other: 1 of 3
      Sum of all the stack sizes: 700 bytes
      Stack requirement: 500 bytes

      task    priority  threshold  blocking  response  simulated  deadline
      fast           2          2        20        40         40        50
      medium         1          2        35        75         75        80
      slow           0          1         0        95         75       100

      The heaviest chain, in which each task is preempted by the next:
      task  frame  total
      slow    400    400
      fast    100    500

      Simulated 11 jobs in 4 runs, and none missed its deadline.
      Deepest simulated stack: 500 bytes
      Runs that were too long to finish (see --max-jobs): 2

      """

    expect run_command("--runs 0 --max-jobs 3", input: three_tasks) == CommandResult { stdout }
    expect run_command("in --runs 0 --max-jobs 1").stdout.ends_with("(see --max-jobs): 2\n")

    // Only the higher handler's worst case has a single job.
    input = "job 9 9 1 0\nlow 9 9 1 0 irq=0\nhigh 9 9 1 0 irq=1"
    expect run_command("--runs 0 --max-jobs 1", input: input).stdout
      .ends_with("(see --max-jobs): 2\n")
  })
}

test "bad input exits with 2" with scenarios {
  with_tool(() => {
    expect run_command("x") == failure(2, "\"x\": no such file or folder")
    expect run_command("") == failure(2, "no tasks are listed")
    expect run_command("", input: "\na 5 5 0 1")
      == failure(2, "line 2: the cost must be a whole number from 1 to 1000000000000000")
    expect run_command("--nonsense").exit_code == 2
  })
}

test "a bad level, or a list of only handlers, exits with 2" with scenarios {
  with_tool(() => {
    form = "only irq=LEVEL can follow the stack size, where LEVEL is a whole number from 0 to 255"
    expect run_command("", input: "job 100 100 10 100\nadc 50 50 3 32 irq=256\n")
      == failure(2, "line 2: {form}")
    expect run_command("", input: "adc 50 50 3 32 irq=0\n") == failure(2, "no tasks are listed")
  })
}

test "a limit on jobs or steps can be any Size but 0" with scenarios {
  with_tool(() => {
    for option in ["--max-jobs", "--max-steps"] {
      out_of_range = failure(2, "{option} must be at least 1, and not too large (see --help)")
      expect run_command("in {option} 0") == out_of_range
      expect run_command("in {option} {Size.largest()}").exit_code == 0
      expect run_command("in {option} {Size.largest() + 1}") == out_of_range
    }

    expect run_command("--help").stdout.count("(at least 1)") == 2
  })
}

test "the help is printed in whole lines, on standard output" with scenarios {
  with_tool(() => {
    help = run_command("--help")
    expect help == CommandResult { stdout: help.stdout } and run_command("-h") == help
    expect help.stdout.starts_with("usage: thresholds [options] [FILE]\nAssigns priorities")
    expect help.stdout.ends_with("\n  -h, --help\n")
  })
}

test "a reader that goes away ends the tool with 141" with scenarios {
  with_tool(() => {
    process = start_command("in")
    process.close_output()
    expect process.wait_for_exit(1m) == 141
  })
}
