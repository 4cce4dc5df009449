// These tests run the real main on a simulated machine.
import server/scenarios { CommandResult, run_command, start_command }

const three_tasks = "fast 70 50 20 100\nmedium 80 80 20 200\nslow 200 100 35 400\n"

// The responses are the ones in Wang and Saksena's paper.
const three_tasks_report = """
  Every deadline is met, at a processor load of 71.1%.
  Pairs of tasks in which one can preempt the other: 1 of 3
  Sum of all the stack sizes: 700 bytes
  Stack requirement: 500 bytes

  task    priority  threshold  blocking  response  simulated  deadline
  fast           2          2        20        40         40        50
  medium         1          2        35        75         75        80
  slow           0          1         0        95         95       100

  The heaviest chain, in which each task is preempted by the next:
  task  frame  total
  slow    400    400
  fast    100    500

  Simulated 14 jobs in 4 runs, and none missed its deadline.
  Deepest simulated stack: 500 bytes

  """

// Runs a test's commands on a machine that has `three_tasks` in the file `in`.
fn with_tool(scene: fn()) {
  scenarios.run(main, autostart: false, files: [("in", three_tasks)], scene)
}

fn failure(exit_code: u8, message: Str) -> CommandResult {
  CommandResult { exit_code, stderr: "thresholds: {message}\n" }
}

fn refusal(cause: Str) -> CommandResult {
  failure(1, "no setting meets every deadline, since {cause}")
}

const too_many_steps = "a busy period takes more steps to analyze than --max-steps allows"
const too_long = "a busy period lasts more than 1000000000000000000 ticks"

fn undecided(cause: Str) -> CommandResult {
  failure(4, "can't tell whether the deadlines can be met, since {cause}")
}

fn margin_undecided(percent: Int, cause: Str) -> CommandResult {
  doubt = "can't tell whether costs can grow by {percent}%"
  failure(4, "the deadlines can be met as listed, but {doubt}, since {cause}")
}

test "tasks come from a file or from standard input" with scenarios {
  with_tool(() => {
    expected = CommandResult { stdout: three_tasks_report }
    expect run_command("in --runs 0") == expected
    expect run_command("--runs 0", input: three_tasks) == expected
    expect run_command("--runs 0 -", input: three_tasks) == expected
  })
}

test "handlers add their frames to the requirement, and get a table of their own" with scenarios {
  with_tool(() => {
    input = """
      adc 250 250 20 96 irq=2
      uart 1000 500 30 64 irq=1
      meter 20000 20000 150 512
      log 100000 100000 120 1024

      """

    stdout = """
      Every deadline is met, at a processor load of 11.9%.
      Pairs of tasks in which one can preempt the other: 0 of 1
      Sum of all the stack sizes: 1696 bytes
      Stack requirement: 1184 bytes

      handler  level  blocking  response  simulated  deadline
      adc          2         0        20         20       250
      uart         1         0        50         50       500

      task   priority  threshold  blocking  response  simulated  deadline
      meter         1          1       120       340        340     20000
      log           0          1         0       340        340    100000

      The heaviest chain, in which each task is preempted by the next:
      task  frame  total
      log    1024   1024
      uart     64   1088
      adc      96   1184

      Simulated 16 jobs in 5 runs, and none missed its deadline.
      Deepest simulated stack: 1184 bytes

      """

    expect run_command("--runs 0", input: input) == CommandResult { stdout }
  })
}

test "handlers that share a level block each other, and only the heaviest is in the chain"
    with scenarios {
  with_tool(() => {
    input = """
      # name period deadline cost stack
      uart 100 60 6 80 irq=3
      meter 400 400 50 512
      radio 200 90 15 200 irq=3  # shares a level
      brownout 1000 5 4 48 irq=255
      spi 150 100 9 200 irq=3
      tick 50 50 2 0 irq=0
      log 2000 2000 100 1024

      """

    stdout = """
      Every deadline is met, at a processor load of 41.4%.
      Pairs of tasks in which one can preempt the other: 0 of 1
      Sum of all the stack sizes: 2064 bytes
      Stack requirement: 1272 bytes

      handler   level  blocking  response  simulated  deadline
      brownout    255         0         4          4         5
      uart          3        15        25         25        60
      radio         3         9        34         34        90
      spi           3         0        34         34       100
      tick          0         0        36         36        50

      task   priority  threshold  blocking  response  simulated  deadline
      meter         1          1       100       230        230       400
      log           0          1         0       230        230      2000

      The heaviest chain, in which each task is preempted by the next:
      task      frame  total
      log        1024   1024
      radio       200   1224
      brownout     48   1272

      Simulated 50 jobs in 8 runs, and none missed its deadline.
      Deepest simulated stack: 1272 bytes

      """

    expect run_command("--runs 0", input: input) == CommandResult { stdout }
  })
}

test "a handler's time can force one task to preempt another" with scenarios {
  with_tool(() => {
    input = """
      fast 100 50 20 100
      slow 200 200 28 400
      adc 25 25 2 32 irq=0

      """

    stdout = """
      Every deadline is met, at a processor load of 42.0%.
      Pairs of tasks in which one can preempt the other: 1 of 1
      Sum of all the stack sizes: 532 bytes
      Stack requirement: 532 bytes

      handler  level  blocking  response  simulated  deadline
      adc          0         0         2          2        25

      task  priority  threshold  blocking  response  simulated  deadline
      fast         1          1         0        22         22        50
      slow         0          0         0        54         54       200

      The heaviest chain, in which each task is preempted by the next:
      task  frame  total
      slow    400    400
      fast    100    500
      adc      32    532

      Simulated 11 jobs in 4 runs, and none missed its deadline.
      Deepest simulated stack: 532 bytes

      """

    expect run_command("--runs 0", input: input) == CommandResult { stdout }
  })
}

test "a handler's jobs can queue up behind another of its level" with scenarios {
  with_tool(() => {
    input = """
      rx 10 25 4 40 irq=1
      dma 50 50 13 72 irq=1
      work 100 100 10 300

      """

    stdout = """
      Every deadline is met, at a processor load of 76.0%.
      Pairs of tasks in which one can preempt the other: 0 of 0
      Sum of all the stack sizes: 412 bytes
      Stack requirement: 372 bytes

      handler  level  blocking  response  simulated  deadline
      rx           1        13        17         17        25
      dma          1         0        17         17        50

      task  priority  threshold  blocking  response  simulated  deadline
      work         0          0         0        39         39       100

      The heaviest chain, in which each task is preempted by the next:
      task  frame  total
      work    300    300
      dma      72    372

      Simulated 16 jobs in 4 runs, and none missed its deadline.
      Deepest simulated stack: 372 bytes

      """

    expect run_command("--runs 0", input: input) == CommandResult { stdout }
  })
}

test "a seed repeats its random runs" with scenarios {
  with_tool(() => {
    first = run_command("in")
    expect first.stdout.contains("jobs in 104 runs")
    expect run_command("in --seed 1") == first and run_command("in --seed 2") != first
  })
}

test "it says when simulated runs were cut short" with scenarios {
  with_tool(() => {
    expect run_command("in --runs 0 --max-jobs 1").stdout.ends_with("(see --max-jobs): 2\n")

    // Only the higher handler's worst case has a single job.
    input = "job 9 9 1 0\nlow 9 9 1 0 irq=0\nhigh 9 9 1 0 irq=1"
    expect run_command("--runs 0 --max-jobs 1", input: input).stdout
      .ends_with("(see --max-jobs): 2\n")
  })
}

test "bad input exits with 2" with scenarios {
  with_tool(() => {
    expect run_command("x") == failure(2, "\"x\": no such file or folder")
    expect run_command("") == failure(2, "no tasks are listed")
    expect run_command("", input: "\na 5 5 0 1")
      == failure(2, "line 2: the cost must be a whole number from 1 to 1000000000000000")
    expect run_command("--nonsense").exit_code == 2
  })
}

test "a bad level, or a list of only handlers, exits with 2" with scenarios {
  with_tool(() => {
    form = "only irq=LEVEL can follow the stack size, where LEVEL is a whole number from 0 to 255"
    expect run_command("", input: "job 100 100 10 100\nadc 50 50 3 32 irq=256\n")
      == failure(2, "line 2: {form}")
    expect run_command("", input: "adc 50 50 3 32 irq=0\n") == failure(2, "no tasks are listed")
  })
}

test "a comment that ends in a bare CR doesn't hide the next task" with scenarios {
  with_tool(() => {
    // Together these overload the processor, and the first alone doesn't.
    expect run_command("", input: "a 10 10 6 100 # fast\rb 10 10 6 100 # slow\r")
      == failure(2, "line 1: the comment has a line break in it, but lines must end in LF or CR LF")
  })
}

test "zero bytes that begin in a comment don't hide the lines that they cover" with scenarios {
  with_tool(() => {
    zeros = "\u{0}".repeat(21)
    input = "meter 20000 20000 150 512\nlog 100000 100000 120 1024 # fl{zeros} irq=2\n"
    expect run_command("", input: input)
      == failure(2, "line 2: the comment has a zero byte in it, so the list may be damaged")
  })
}

fn cut_short_warning(line: Int) -> Text {
  "thresholds: warning: line {line} has no line ending, so the list may be cut short\n"
}

test "a list that stops before a handler's level gets a warning with its report" with scenarios {
  with_tool(() => {
    stdout = """
      Every deadline is met, at a processor load of 8.1%.
      Pairs of tasks in which one can preempt the other: 0 of 1
      Sum of all the stack sizes: 1120 bytes
      Stack requirement: 1024 bytes

      task  priority  threshold  blocking  response  simulated  deadline
      adc          1          1       120       140        140       250
      log          0          1         0       140        140    100000

      The heaviest chain, in which each task is preempted by the next:
      task  frame  total
      log    1024   1024

      Simulated 5 jobs in 3 runs, and none missed its deadline.
      Deepest simulated stack: 1024 bytes

      """

    expect run_command("--runs 0", input: "log 100000 100000 120 1024\nadc 250 250 20 96")
      == CommandResult { stdout, stderr: cut_short_warning(2) }
  })
}

test "the warning comes before a refusal, even for a last line that has no task" with scenarios {
  with_tool(() => {
    refused = refusal("the processor's load is over 100% (about 105.0%)")
    for last_line in ["# the hand", "  ", "\r"] {
      expect run_command("", input: "meter 10 10 6 100\nlog 20 20 9 32\n\n{last_line}")
        == CommandResult { ..refused, stderr: cut_short_warning(4) + refused.stderr }
    }
  })
}

test "a list that's cut anywhere inside a line is bad input, or else gets a warning first"
    with scenarios {
  with_tool(() => {
    // With its last line, the list has no solution.
    lines = ["# meter\n", "log 900 900 12 1024 # x\r\n", "adc 25 25 2 96 irq=12\n", "b 9 1 2 16\n"]
    var whole_lines = "", exit_codes = Set<Int>()
    for index, line in lines {
      for size in 1..line.size {
        input = whole_lines + line[..size]
        for options in ["--runs 0", "--max-steps 1"] {
          var expected = run_command(options, input: input + "\n")
          expect not expected.stderr.contains("warning")
          if expected.exit_code != 2 { expected.stderr.insert(0, cut_short_warning(index + 1)) }
          expect run_command(options, input: input) == expected
          exit_codes.add(expected.exit_code)
        }
      }

      whole_lines.add(line)
    }

    expect exit_codes.keys().sorted() == [0, 1, 2, 4]
  })
}

test "impossible tasks exit with 1, and say why" with scenarios {
  with_tool(() => {
    expect run_command("", input: "a 2 9 1 0\nb 4 9 3 0\n")
      == refusal("the processor's load is over 100% (about 125.0%)")
    expect run_command("", input: "a 9 2 3 0\nb 9 9 1 0\n")
      == refusal("a costs more than its deadline")
    expect run_command("", input: "a 99 5 3 0\nb 99 99 1 0\nc 99 5 3 0\n")
      == refusal("none of these can be below all the others: a, c")
  })
}

test "with handlers, the load is blamed first, then late handlers, and then tasks" with scenarios {
  with_tool(() => {
    overloaded = refusal("the processor's load is over 100% (about 105.0%)")
    expect run_command("", input: "job 10 10 6 100\nadc 20 20 9 32 irq=4\n") == overloaded
    expect run_command("", input: "job 10 10 6 100\nadc 20 1 9 32 irq=4\n") == overloaded

    blocked = "job 1000 1000 10 100\nadc 100 20 5 32 irq=1\nflash 1000 1000 16 64 irq=1\n"
    expect run_command("", input: blocked) == refusal("these handlers can be late: adc")
    expect run_command(
      "",
      input: "job 9 1 2 0\na 9 1 1 0 irq=0\nb 9 1 1 0 irq=0\nc 9 1 2 0 irq=7\n",
    ) == refusal("these handlers can be late: c, a, b")

    adc = "adc 50 50 3 32 irq=0\n"
    expect run_command("", input: "job 100 12 10 100\n{adc}")
      == refusal("job is late with only the handlers above it")
    expect run_command("", input: "job 100 10 10 100\n{adc}")
      == refusal("job is late with only the handlers above it")
    expect run_command("", input: "job 100 9 10 100\n{adc}")
      == refusal("job costs more than its deadline")
    expect run_command("", input: "a 99 8 3 0\n{adc}b 99 99 1 0\nc 99 8 3 0\n")
      == refusal("none of these can be below all the others: a, c")
  })
}

test "the tasks that cost more than their deadlines are named, and no others" with scenarios {
  with_tool(() => {
    expect run_command("", input: "fast 100 100 10 100\nslow 1000 150 200 400\n")
      == refusal("slow costs more than its deadline")

    // Only the margin would take edge past its deadline.
    input = """
      slow 1000 150 200 400
      edge 100 10 10 100
      relay 500 20 21 64
      adc 250 250 20 96 irq=2
      tariff 2000 90 91 448

      """

    expect run_command("--margin 10", input: input)
      == refusal("these tasks cost more than their deadlines: slow, relay, tariff")
  })
}

test "a cost past its deadline is blamed after the load and the handlers, but before giving up"
    with scenarios {
  with_tool(() => {
    expect run_command("", input: "job 10 5 11 100\n")
      == refusal("the processor's load is over 100% (about 110.0%)")
    expect run_command("", input: "job 100 5 6 100\nadc 100 5 7 32 irq=1\n")
      == refusal("these handlers can be late: adc")
    expect run_command("--max-steps 2", input: "{three_tasks}typo 900 1 2 0\n")
      == refusal("typo costs more than its deadline")
  })
}

test "the limit on steps applies to a handler" with scenarios {
  with_tool(() => {
    // The task is refused without an analysis, and rx has a hundred jobs in its busy period.
    input = "job 9999 1 2 0\nrx 2 999 1 0 irq=1\ndma 9999 9999 100 0 irq=1"
    expect run_command("--max-steps 1000", input: input).exit_code == 1
    expect run_command("--max-steps 100", input: input).exit_code == 4
  })
}

test "an analysis that can't finish exits with 4" with scenarios {
  with_tool(() => {
    expect run_command("in --max-steps 2") == undecided(too_many_steps)

    half_each = """
      a 200000000000002 1000000000000000 100000000000001 0
      b 200000000000000 1000000000000000 100000000000000 0

      """

    expect run_command("", input: half_each) == undecided(too_long)
  })
}

test "a margin can add a preemption that the listed costs don't call for" with scenarios {
  with_tool(() => {
    input = """
      fast 100 50 20 100
      slow 200 200 30 400
      crypto 400 400 5 1024

      """

    stdout = """
      Every deadline is met, at a processor load of 36.3%.
      Pairs of tasks in which one can preempt the other: 1 of 3
      Sum of all the stack sizes: 1524 bytes
      Stack requirement: 1024 bytes
      Costs can grow by 10%: yes

      task    priority  threshold  blocking  response  simulated  deadline
      fast           2          2         5        25         25        50
      slow           1          1         5        55         55       200
      crypto         0          2         0        55         55       400

      The heaviest chain, in which each task is preempted by the next:
      task    frame  total
      crypto   1024   1024

      Simulated 9 jobs in 4 runs, and none missed its deadline.
      Deepest simulated stack: 1024 bytes

      """

    expect run_command("--runs 0 --margin 10", input: input) == CommandResult { stdout }
  })
}

test "the example meter has room for 10% in the same stack" with scenarios {
  with_tool(() => {
    input = """
      # An electricity meter. Times are in microseconds, and stack sizes in bytes.
      # name        period     deadline   cost    stack
      sample        250        250        35      96
      power_fail    1000000    400        60      128
      radio_rx      5000       2000       180     384
      pulse_led     10000      1500       40      64
      metrology     20000      20000      2400    512
      optical_port  10000      10000      450     320
      tamper        100000     50000      900     256
      relay         500000     30000      1200    192
      mesh_routing  200000     100000     9000    1280
      display       250000     250000     7000    640
      tariff        1000000    500000     5000    448
      dlms_server   500000     400000     28000   2048
      encryption    1000000    600000     45000   1536
      load_profile  900000000  5000000    60000   1024

      """

    stdout = """
      Every deadline is met, at a processor load of 53.6%.
      Pairs of tasks in which one can preempt the other: 50 of 91
      Sum of all the stack sizes: 8928 bytes
      Stack requirement: 2944 bytes
      Costs can grow by 10%: yes

      task          priority  threshold  blocking  response  simulated  deadline
      sample              13         13       180       215        215       250
      power_fail          12         13       180       275        275       400
      pulse_led           11         13       900      1175       1175      1500
      radio_rx            10         13      1200      1725       1725      2000
      optical_port         9         11      5000      6890       6890     10000
      metrology            8          9      9000     15330      15330     20000
      relay                7         10      9000     16705      16705     30000
      tamper               6         11      9000     17745      17745     50000
      mesh_routing         5          8     45000     85380      85380    100000
      display              4          8     60000    121340     121340    250000
      dlms_server          3          5     60000    166420     166420    400000
      tariff               2          9     60000    172480     172480    500000
      encryption           1          5     60000    244460     244460    600000
      load_profile         0          4         0    256135     256135   5000000

      The heaviest chain, in which each task is preempted by the next:
      task         frame  total
      dlms_server   2048   2048
      metrology      512   2560
      radio_rx       384   2944

      Simulated 5207 jobs in 15 runs, and none missed its deadline.
      Deepest simulated stack: 2944 bytes

      """

    expect run_command("--runs 0 --margin 10", input: input) == CommandResult { stdout }
  })
}

test "a cost may grow to exactly its deadline" with scenarios {
  with_tool(() => {
    input = """
      job 200 110 100 256

      """

    stdout = """
      Every deadline is met, at a processor load of 50.0%.
      Pairs of tasks in which one can preempt the other: 0 of 0
      Sum of all the stack sizes: 256 bytes
      Stack requirement: 256 bytes
      Costs can grow by 10%: yes

      task  priority  threshold  blocking  response  simulated  deadline
      job          0          0         0       100        100       110

      The heaviest chain, in which each task is preempted by the next:
      task  frame  total
      job     256    256

      Simulated 2 jobs in 2 runs, and none missed its deadline.
      Deepest simulated stack: 256 bytes

      """

    expect run_command("--runs 0 --margin 10", input: input) == CommandResult { stdout }
  })
}

test "the answer is no if a handler's cost, rounded up, would make it late" with scenarios {
  with_tool(() => {
    input = """
      job 100 100 10 256
      adc 50 3 3 32 irq=1

      """

    stdout = """
      Every deadline is met, at a processor load of 16.0%.
      Pairs of tasks in which one can preempt the other: 0 of 0
      Sum of all the stack sizes: 288 bytes
      Stack requirement: 288 bytes
      Costs can grow by 1%: no

      handler  level  blocking  response  simulated  deadline
      adc          1         0         3          3         3

      task  priority  threshold  blocking  response  simulated  deadline
      job          0          0         0        13         13       100

      The heaviest chain, in which each task is preempted by the next:
      task  frame  total
      job     256    256
      adc      32    288

      Simulated 5 jobs in 3 runs, and none missed its deadline.
      Deepest simulated stack: 288 bytes

      """

    expect run_command("--runs 0 --margin 1", input: input) == CommandResult { stdout }
  })
}

test "a handler's growth can force one task to preempt another" with scenarios {
  with_tool(() => {
    input = """
      fast 100 43 10 100
      slow 300 300 20 200
      crypto 400 400 10 1024
      adc 100 100 10 32 irq=0

      """

    stdout = """
      Every deadline is met, at a processor load of 29.2%.
      Pairs of tasks in which one can preempt the other: 1 of 3
      Sum of all the stack sizes: 1356 bytes
      Stack requirement: 1056 bytes
      Costs can grow by 10%: yes

      handler  level  blocking  response  simulated  deadline
      adc          0         0        10         10       100

      task    priority  threshold  blocking  response  simulated  deadline
      fast           2          2        10        30         30        43
      slow           1          1        10        50         50       300
      crypto         0          2         0        50         50       400

      The heaviest chain, in which each task is preempted by the next:
      task    frame  total
      crypto   1024   1024
      adc        32   1056

      Simulated 14 jobs in 5 runs, and none missed its deadline.
      Deepest simulated stack: 1056 bytes

      """

    expect run_command("--runs 0 --margin 10", input: input) == CommandResult { stdout }
  })
}

test "a margin that would overload the processor gets the usual settings" with scenarios {
  with_tool(() => {
    input = """
      meter 100 100 30 512
      log 200 200 50 1024

      """

    stdout = """
      Every deadline is met, at a processor load of 55.0%.
      Pairs of tasks in which one can preempt the other: 0 of 1
      Sum of all the stack sizes: 1536 bytes
      Stack requirement: 1024 bytes
      Costs can grow by 100%: no

      task   priority  threshold  blocking  response  simulated  deadline
      meter         1          1        50        80         80       100
      log           0          1         0        80         80       200

      The heaviest chain, in which each task is preempted by the next:
      task  frame  total
      log    1024   1024

      Simulated 5 jobs in 3 runs, and none missed its deadline.
      Deepest simulated stack: 1024 bytes

      """

    expect run_command("--runs 0 --margin 100", input: input) == CommandResult { stdout }
  })
}

test "a margin that isn't a whole number from 1 to 100 exits with 2" with scenarios {
  with_tool(() => {
    input = "job 100 100 10 100\n"
    for percent in ["0", "101", "-1"] {
      expect run_command("--margin {percent}", input: input)
        == failure(2, "--margin must be 1 to 100 (see --help)")
    }

    for percent in ["2.5", "10%", "ten"] {
      expect run_command("--margin {percent}", input: input)
        == failure(2, "--margin has to be an integer (see --help)")
    }
  })
}

test "a margin never adds to the stack requirement" with scenarios {
  with_tool(() => {
    // For 10%, fast has to preempt slow. That's only free if its frame is empty.
    slow = "\nslow 200 200 30 400\n"
    expect run_command("--margin 10", input: "fast 100 50 20 0{slow}").stdout
      .contains("Stack requirement: 400 bytes\nCosts can grow by 10%: yes\n")

    input = "fast 100 50 20 1{slow}"
    expect run_command("--margin 10", input: input) == without_room(input, 10)
  })
}

// Returns the usual report, with the line that says no.
fn without_room(input: Str, percent: Int) -> CommandResult {
  usual = run_command("", input: input).stdout
  (summary, some(rest)) = usual.cut_text("\n\n") else panic("the list was refused")
  CommandResult { stdout: "{summary}\nCosts can grow by {percent}%: no\n\n{rest}" }
}

test "a cost that grows past the longest time gets a no" with scenarios {
  with_tool(() => {
    input = "job 1000000000000000 1000000000000000 999999999999999 8\n"
    expect run_command("--margin 1", input: input) == without_room(input, 1)
  })
}

test "a margin changes no refusal" with scenarios {
  with_tool(() => {
    expect run_command("--margin 20", input: "meter 10 10 6 100\nlog 20 20 9 32\n")
      == refusal("the processor's load is over 100% (about 105.0%)")

    // Once they're grown, both of these would be refused for another reason.
    expect run_command("--margin 50", input: "job 100 12 10 100\nadc 50 50 3 32 irq=0\n")
      == refusal("job is late with only the handlers above it")
    expect run_command("--margin 1", input: "job 99 99 1 0\na 99 3 1 0 irq=0\nb 99 1 2 0 irq=1\n")
      == refusal("these handlers can be late: b")

    expect run_command("in --max-steps 2 --margin 100") == run_command("in --max-steps 2")
    expect run_command("--margin 10") == failure(2, "no tasks are listed")
  })
}

test "giving up on the grown list exits with 4, unless the list is refused anyway" with scenarios {
  with_tool(() => {
    // At double the cost, rx has a hundred jobs in its busy period.
    irqs = "rx 5 999 2 0 irq=1\ndma 9999 9999 50 0 irq=1\n"
    input = "{irqs}job 9999 9999 2 0\n"
    expect run_command("--max-steps 100", input: input).exit_code == 0
    expect run_command("--margin 100", input: input).stdout.contains("by 100%: yes\n")

    expect run_command("--max-steps 100 --margin 100", input: input)
      == margin_undecided(100, too_many_steps)
    expect run_command("--max-steps 100 --margin 100", input: "{irqs}job 9999 1 2 0\n")
      == refusal("job costs more than its deadline")
  })
}

test "giving up on a margin doesn't blame the list, unless it gives up on that too" with scenarios {
  with_tool(() => {
    // The answer is the same where the margin takes d past its deadline.
    for deadline in [81680, 2000] {
      input = """
        a 8072 80720 1009 100
        b 8104 81040 1013 100
        c 8152 81520 1019 100
        d 8168 {deadline} 1021 100

        """

      expect run_command("--margin 100 --max-steps 100000", input: input)
        == margin_undecided(100, too_many_steps)
    }

    full_load = """
      a 8072 80720 2018 100
      b 8104 81040 2026 100
      c 8152 81520 2038 100
      d 8168 81680 2042 100

      """

    expect run_command("--margin 10 --max-steps 100000", input: full_load)
      == undecided(too_many_steps)
  })
}

test "a busy period that a margin makes too long doesn't blame the list" with scenarios {
  with_tool(() => {
    input = """
      a 200000000000010 1000000000000000 80000000000004 0
      b 200000000000000 1000000000000000 80000000000000 0

      """

    expect run_command("--margin 25", input: input) == margin_undecided(25, too_long)
  })
}

test "the help is printed in whole lines, on standard output" with scenarios {
  with_tool(() => {
    help = run_command("--help")
    expect help == CommandResult { stdout: help.stdout } and run_command("-h") == help
    expect help.stdout.starts_with("usage: thresholds [options] [FILE]\nAssigns priorities")
    expect help.stdout.ends_with("\n  -h, --help\n")
  })
}

test "a reader that goes away ends the tool with 141" with scenarios {
  with_tool(() => {
    process = start_command("in")
    process.close_output()
    expect process.wait_for_exit(1m) == 141
  })
}
