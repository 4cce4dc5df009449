// These tests run the real main on a simulated machine.
import server/scenarios { CommandResult, run_command, start_command }
import ./helpers { listing, plenty_of_steps, random_tasks, with_handlers }

const three_tasks = "fast 70 50 20 100\nmedium 80 80 20 200\nslow 200 100 35 400\n"

// The responses are the ones in Wang and Saksena's paper.
const three_tasks_report = """
  Every deadline is met, at a processor load of 71.1%.
  Pairs of tasks in which one can preempt the other: 1 of 3
  Sum of all the stack sizes: 700 bytes
  Stack requirement: 500 bytes

  task    priority  threshold  blocking  response  simulated  deadline
  fast           2          2        20        40         40        50
  medium         1          2        35        75         75        80
  slow           0          1         0        95         95       100

  The heaviest chain, in which each task is preempted by the next:
  task  frame  total
  slow    400    400
  fast    100    500

  Simulated 14 jobs in 4 runs, and none missed its deadline.
  Deepest simulated stack: 500 bytes

  """

// Runs a test's commands on a machine that has `three_tasks` in the file `in`.
fn with_tool(scene: fn()) {
  scenarios.run(main, autostart: false, files: [("in", three_tasks)], scene)
}

fn refusal(exit_code: u8, message: Str) -> CommandResult {
  CommandResult { exit_code, stderr: "thresholds: {message}\n" }
}

test "tasks come from a file or from standard input" with scenarios {
  with_tool(() => {
    expected = CommandResult { stdout: three_tasks_report }
    expect run_command("in --runs 0") == expected
    expect run_command("--runs 0", input: three_tasks) == expected
    expect run_command("--runs 0 -", input: three_tasks) == expected
  })
}

test "handlers add their frames to the requirement, and get a table of their own" with scenarios {
  with_tool(() => {
    input = """
      adc 250 250 20 96 irq=2
      uart 1000 500 30 64 irq=1
      meter 20000 20000 150 512
      log 100000 100000 120 1024
      """

    stdout = """
      Every deadline is met, at a processor load of 11.9%.
      Pairs of tasks in which one can preempt the other: 0 of 1
      Sum of all the stack sizes: 1696 bytes
      Stack requirement: 1184 bytes

      handler  level  blocking  response  simulated  deadline
      adc          2         0        20         20       250
      uart         1         0        50         50       500

      task   priority  threshold  blocking  response  simulated  deadline
      meter         1          1       120       340        340     20000
      log           0          1         0       340        340    100000

      The heaviest chain, in which each task is preempted by the next:
      task  frame  total
      log    1024   1024
      uart     64   1088
      adc      96   1184

      Simulated 16 jobs in 5 runs, and none missed its deadline.
      Deepest simulated stack: 1184 bytes

      """

    expect run_command("--runs 0", input: input) == CommandResult { stdout }
  })
}

test "handlers that share a level block each other, and only the heaviest is in the chain"
    with scenarios {
  with_tool(() => {
    input = """
      # name period deadline cost stack
      uart 100 60 6 80 irq=3
      meter 400 400 50 512
      radio 200 90 15 200 irq=3  # shares a level
      brownout 1000 5 4 48 irq=255
      spi 150 100 9 200 irq=3
      tick 50 50 2 0 irq=0
      log 2000 2000 100 1024
      """

    stdout = """
      Every deadline is met, at a processor load of 41.4%.
      Pairs of tasks in which one can preempt the other: 0 of 1
      Sum of all the stack sizes: 2064 bytes
      Stack requirement: 1272 bytes

      handler   level  blocking  response  simulated  deadline
      brownout    255         0         4          4         5
      uart          3        15        25         25        60
      radio         3         9        34         34        90
      spi           3         0        34         34       100
      tick          0         0        36         36        50

      task   priority  threshold  blocking  response  simulated  deadline
      meter         1          1       100       230        230       400
      log           0          1         0       230        230      2000

      The heaviest chain, in which each task is preempted by the next:
      task      frame  total
      log        1024   1024
      radio       200   1224
      brownout     48   1272

      Simulated 50 jobs in 8 runs, and none missed its deadline.
      Deepest simulated stack: 1272 bytes

      """

    expect run_command("--runs 0", input: input) == CommandResult { stdout }
  })
}

test "a handler's time can force one task to preempt another" with scenarios {
  with_tool(() => {
    input = """
      fast 100 50 20 100
      slow 200 200 28 400
      adc 25 25 2 32 irq=0
      """

    stdout = """
      Every deadline is met, at a processor load of 42.0%.
      Pairs of tasks in which one can preempt the other: 1 of 1
      Sum of all the stack sizes: 532 bytes
      Stack requirement: 532 bytes

      handler  level  blocking  response  simulated  deadline
      adc          0         0         2          2        25

      task  priority  threshold  blocking  response  simulated  deadline
      fast         1          1         0        22         22        50
      slow         0          0         0        54         54       200

      The heaviest chain, in which each task is preempted by the next:
      task  frame  total
      slow    400    400
      fast    100    500
      adc      32    532

      Simulated 11 jobs in 4 runs, and none missed its deadline.
      Deepest simulated stack: 532 bytes

      """

    expect run_command("--runs 0", input: input) == CommandResult { stdout }
  })
}

test "a handler's jobs can queue up behind another of its level" with scenarios {
  with_tool(() => {
    input = """
      rx 10 25 4 40 irq=1
      dma 50 50 13 72 irq=1
      work 100 100 10 300
      """

    stdout = """
      Every deadline is met, at a processor load of 76.0%.
      Pairs of tasks in which one can preempt the other: 0 of 0
      Sum of all the stack sizes: 412 bytes
      Stack requirement: 372 bytes

      handler  level  blocking  response  simulated  deadline
      rx           1        13        17         17        25
      dma          1         0        17         17        50

      task  priority  threshold  blocking  response  simulated  deadline
      work         0          0         0        39         39       100

      The heaviest chain, in which each task is preempted by the next:
      task  frame  total
      work    300    300
      dma      72    372

      Simulated 16 jobs in 4 runs, and none missed its deadline.
      Deepest simulated stack: 372 bytes

      """

    expect run_command("--runs 0", input: input) == CommandResult { stdout }
  })
}

test "a seed repeats its random runs" with scenarios {
  with_tool(() => {
    first = run_command("in")
    expect first.stdout.contains("jobs in 104 runs")
    expect run_command("in --seed 1") == first and run_command("in --seed 2") != first
  })
}

test "it says when simulated runs were cut short" with scenarios {
  with_tool(() => {
    expect run_command("in --runs 0 --max-jobs 1").stdout.ends_with("(see --max-jobs): 2\n")

    // Only the higher handler's worst case has a single job.
    input = "job 9 9 1 0\nlow 9 9 1 0 irq=0\nhigh 9 9 1 0 irq=1"
    expect run_command("--runs 0 --max-jobs 1", input: input).stdout
      .ends_with("(see --max-jobs): 2\n")
  })
}

test "bad input exits with 2" with scenarios {
  with_tool(() => {
    expect run_command("x") == refusal(2, "\"x\": no such file or folder")
    expect run_command("") == refusal(2, "no tasks are listed")
    expect run_command("", input: "\na 5 5 0 1")
      == refusal(2, "line 2: the cost must be a whole number from 1 to 1000000000000000")
    expect run_command("--nonsense").exit_code == 2
  })
}

test "a bad level, or a list of only handlers, exits with 2" with scenarios {
  with_tool(() => {
    form = "only irq=LEVEL can follow the stack size, where LEVEL is a whole number from 0 to 255"
    expect run_command("", input: "job 100 100 10 100\nadc 50 50 3 32 irq=256\n")
      == refusal(2, "line 2: {form}")
    expect run_command("", input: "adc 50 50 3 32 irq=0\n") == refusal(2, "no tasks are listed")
  })
}

test "a comment that ends in a bare CR doesn't hide the next task" with scenarios {
  with_tool(() => {
    // Together these overload the processor, and the first alone doesn't.
    expect run_command("", input: "a 10 10 6 100 # fast\rb 10 10 6 100 # slow\r")
      == refusal(2, "line 1: the comment has a line break in it, but lines must end in LF or CR LF")
  })
}

test "impossible tasks exit with 1, and say why" with scenarios {
  with_tool(() => {
    since = "no setting meets every deadline, since"
    expect run_command("", input: "a 2 9 1 0\nb 4 9 3 0")
      == refusal(1, "{since} the processor's load is over 100% (about 125.0%)")
    expect run_command("", input: "a 9 2 3 0\nb 9 9 1 0")
      == refusal(1, "{since} a costs more than its deadline")
    expect run_command("", input: "a 99 5 3 0\nb 99 99 1 0\nc 99 5 3 0")
      == refusal(1, "{since} none of these can be below all the others: a, c")
  })
}

test "with handlers, the load is blamed first, then late handlers, and then tasks" with scenarios {
  with_tool(() => {
    since = "no setting meets every deadline, since"
    overloaded = refusal(1, "{since} the processor's load is over 100% (about 105.0%)")
    expect run_command("", input: "job 10 10 6 100\nadc 20 20 9 32 irq=4\n") == overloaded
    expect run_command("", input: "job 10 10 6 100\nadc 20 1 9 32 irq=4\n") == overloaded

    blocked = "job 1000 1000 10 100\nadc 100 20 5 32 irq=1\nflash 1000 1000 16 64 irq=1\n"
    expect run_command("", input: blocked) == refusal(1, "{since} these handlers can be late: adc")
    expect run_command("", input: "job 9 1 2 0\na 9 1 1 0 irq=0\nb 9 1 1 0 irq=0\nc 9 1 2 0 irq=7")
      == refusal(1, "{since} these handlers can be late: c, a, b")

    adc = "adc 50 50 3 32 irq=0\n"
    expect run_command("", input: "job 100 12 10 100\n{adc}")
      == refusal(1, "{since} job is late with only the handlers above it")
    expect run_command("", input: "job 100 10 10 100\n{adc}")
      == refusal(1, "{since} job is late with only the handlers above it")
    expect run_command("", input: "job 100 9 10 100\n{adc}")
      == refusal(1, "{since} job costs more than its deadline")
    expect run_command("", input: "a 99 8 3 0\n{adc}b 99 99 1 0\nc 99 8 3 0")
      == refusal(1, "{since} none of these can be below all the others: a, c")
  })
}

// The search is the judge, since it's proved to say that only if no setting would do.
test "the tasks that the reason names are impossible even without the others" {
  var sizes = Set<Int>()
  for seed in 0..2000 {
    list = task_list.parse(listing(random_tasks(seed, 2 + seed % 5)))
    _ = find_plan(list, plenty_of_steps) catch Impossible(reason) {
      if reason is :overloaded { continue }
      words = why_impossible(list, reason).replace(",", "").words().map(word => "{word}")
      named = list.tasks.filter(task => words.has(list.name(task)))
      expect find_plan(task_list.parse(listing(named)), plenty_of_steps) fails Impossible(_)
      sizes.add(named.size)
      continue
    }
  }

  expect sizes.keys().sorted() == [2, 3, 4, 5, 6]
}

test "the tasks that are blamed under handlers are impossible with just those handlers" {
  var sizes = Set<Int>()
  for seed in 0..2000 {
    list = task_list.parse(listing(with_handlers(seed, random_tasks(seed, 3 + seed % 4), 2)))
    _ = find_plan(list, plenty_of_steps) catch Impossible(reason) {
      if reason is not :none_can_be_lowest(_) { continue }
      words = why_impossible(list, reason).replace(",", "").words().map(word => "{word}")
      named = list.tasks.filter(task => words.has(list.name(task)))
      expect named.all(task => not task.is_handler())

      kept = named + list.tasks.filter(task => task.is_handler())
      expect find_plan(task_list.parse(listing(kept)), plenty_of_steps) fails :none_can_be_lowest(_)
      sizes.add(named.size)
      continue
    }
  }

  expect sizes.keys().sorted() == [1, 2, 3, 4]
}

test "the limit on steps applies to a handler" with scenarios {
  with_tool(() => {
    // The task is refused without an analysis, and rx has a hundred jobs in its busy period.
    input = "job 9999 1 2 0\nrx 2 999 1 0 irq=1\ndma 9999 9999 100 0 irq=1"
    expect run_command("--max-steps 1000", input: input).exit_code == 1
    expect run_command("--max-steps 100", input: input).exit_code == 4
  })
}

test "an analysis that can't finish exits with 4" with scenarios {
  with_tool(() => {
    since = "can't tell whether the deadlines can be met, since a busy period"
    expect run_command("in --max-steps 2")
      == refusal(4, "{since} takes more steps to analyze than --max-steps allows")

    half_each = """
      a 200000000000002 1000000000000000 100000000000001 0
      b 200000000000000 1000000000000000 100000000000000 0
      """

    expect run_command("", input: half_each)
      == refusal(4, "{since} lasts more than 1000000000000000000 ticks")
  })
}

test "a reader that goes away ends the tool with 141" with scenarios {
  with_tool(() => {
    process = start_command("in")
    process.close_output()
    expect process.wait_for_exit(1m) == 141
  })
}
