// Lists that are damaged or cut short.
import server/scenarios { CommandResult, run_command, write_file }
import ../main { failure, refusal, with_tool }

test "a comment that ends in a bare CR doesn't hide the next task" with scenarios {
  with_tool(() => {
    problem = "the comment has a line break in it, but lines must end in LF or CR LF"

    // Together these overload the processor, and the first alone doesn't.
    expect run_command("", input: "a 10 10 6 100 # fast\rb 10 10 6 100 # slow\r")
      == failure(2, "line 1: {problem}")

    // It's reported before the deadline of 0.
    expect run_command("", input: "log 100 100 10 512\nadc 50 0 3 32 # fast\ruart 90 90 4 64\n")
      == failure(2, "line 2: {problem}")
  })
}

test "zero bytes that begin in a comment don't hide the lines that they cover" with scenarios {
  with_tool(() => {
    zeros = "\u{0}".repeat(21)
    input = "meter 20000 20000 150 512\nlog 100000 100000 120 1024 # fl{zeros} irq=2\n"
    expect run_command("", input: input)
      == failure(2, "line 2: the comment has a zero byte in it, so the list may be damaged")
  })
}

test "a repeated name is reported before a zero byte in its line's comment" with scenarios {
  with_tool(() => {
    write_file(
      "meter.tasks",
      "\u{feff}# a meter\r\nadc 250 250 20 96 irq=2\r\n\r\nadc 1000 1000 30 64 # \u{0}\r\n",
    )
    expect run_command("meter.tasks") == failure(2, "line 4: the name was already used on line 2")
  })
}

fn cut_short_warning(line: Int) -> Text {
  "thresholds: warning: line {line} has no line ending, so the list may be cut short\n"
}

test "a list that stops before a handler's level gets a warning with its report" with scenarios {
  with_tool(() => {
    stdout = """
      Every deadline is met, at a processor load of 8.1%.
      Pairs of tasks in which one can preempt the other: 0 of 1
      Sum of all the stack sizes: 1120 bytes
      Stack requirement: 1024 bytes

      task  priority  threshold  blocking  response  simulated  deadline
      adc          1          1       120       140        140       250
      log          0          1         0       140        140    100000

      The heaviest chain, in which each task is preempted by the next:
      task  frame  total
      log    1024   1024

      Simulated 5 jobs in 3 runs, and none missed its deadline.
      Deepest simulated stack: 1024 bytes

      """

    expect run_command("--runs 0", input: "log 100000 100000 120 1024\nadc 250 250 20 96")
      == CommandResult { stdout, stderr: cut_short_warning(2) }
  })
}

test "the warning comes before a refusal, even for a last line that has no task" with scenarios {
  with_tool(() => {
    refused = refusal("the processor's load is over 100% (about 105.0%)")
    for last_line in ["# the hand", "  ", "\r"] {
      expect run_command("", input: "meter 10 10 6 100\nlog 20 20 9 32\n\n{last_line}")
        == CommandResult { ..refused, stderr: cut_short_warning(4) + refused.stderr }
    }
  })
}

test "a list that's cut anywhere inside a line is bad input, or else gets a warning first"
    with scenarios {
  with_tool(() => {
    // With its last line, the list has no solution.
    lines = ["# meter\n", "log 900 900 12 1024 # x\r\n", "adc 25 25 2 96 irq=12\n", "b 9 1 2 16\n"]
    var whole_lines = "", exit_codes = Set<Int>()
    for index, line in lines {
      for size in 1..line.size {
        input = whole_lines + line[..size]
        for options in ["--runs 0", "--max-steps 1"] {
          var expected = run_command(options, input: input + "\n")
          expect not expected.stderr.contains("warning")
          if expected.exit_code != 2 { expected.stderr.insert(0, cut_short_warning(index + 1)) }
          expect run_command(options, input: input) == expected
          exit_codes.add(expected.exit_code)
        }
      }

      whole_lines.add(line)
    }

    expect exit_codes.keys().sorted() == [0, 1, 2, 4]
  })
}
