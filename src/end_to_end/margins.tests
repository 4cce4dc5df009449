// What --margin does to a report, a refusal and giving up.
import server/scenarios { CommandResult, run_command }
import ../main { failure, refusal, too_long, too_many_steps, undecided, with_tool }

test "a margin can add a preemption that the listed costs don't call for" with scenarios {
  with_tool(() => {
    input = """
      fast 100 50 20 100
      slow 200 200 30 400
      crypto 400 400 5 1024

      """

    stdout = """
      Every deadline is met, at a processor load of 36.3%.
      Pairs of tasks in which one can preempt the other: 1 of 3
      Sum of all the stack sizes: 1524 bytes
      Stack requirement: 1024 bytes
      Costs can grow by 10%: yes

      task    priority  threshold  blocking  response  simulated  deadline
      fast           2          2         5        25         25        50
      slow           1          1         5        55         55       200
      crypto         0          2         0        55         55       400

      The heaviest chain, in which each task is preempted by the next:
      task    frame  total
      crypto   1024   1024

      Simulated 9 jobs in 4 runs, and none missed its deadline.
      Deepest simulated stack: 1024 bytes

      """

    expect run_command("--runs 0 --margin 10", input: input) == CommandResult { stdout }
  })
}

test "the example meter has room for 10% in the same stack" with scenarios {
  with_tool(() => {
    input = """
      # An electricity meter. Times are in microseconds, and stack sizes in bytes.
      # name        period     deadline   cost    stack
      sample        250        250        35      96
      power_fail    1000000    400        60      128
      radio_rx      5000       2000       180     384
      pulse_led     10000      1500       40      64
      metrology     20000      20000      2400    512
      optical_port  10000      10000      450     320
      tamper        100000     50000      900     256
      relay         500000     30000      1200    192
      mesh_routing  200000     100000     9000    1280
      display       250000     250000     7000    640
      tariff        1000000    500000     5000    448
      dlms_server   500000     400000     28000   2048
      encryption    1000000    600000     45000   1536
      load_profile  900000000  5000000    60000   1024

      """

    stdout = """
      Every deadline is met, at a processor load of 53.6%.
      Pairs of tasks in which one can preempt the other: 50 of 91
      Sum of all the stack sizes: 8928 bytes
      Stack requirement: 2944 bytes
      Costs can grow by 10%: yes

      task          priority  threshold  blocking  response  simulated  deadline
      sample              13         13       180       215        215       250
      power_fail          12         13       180       275        275       400
      pulse_led           11         13       900      1175       1175      1500
      radio_rx            10         13      1200      1725       1725      2000
      optical_port         9         11      5000      6890       6890     10000
      metrology            8          9      9000     15330      15330     20000
      relay                7         10      9000     16705      16705     30000
      tamper               6         11      9000     17745      17745     50000
      mesh_routing         5          8     45000     85380      85380    100000
      display              4          8     60000    121340     121340    250000
      dlms_server          3          5     60000    166420     166420    400000
      tariff               2          9     60000    172480     172480    500000
      encryption           1          5     60000    244460     244460    600000
      load_profile         0          4         0    256135     256135   5000000

      The heaviest chain, in which each task is preempted by the next:
      task         frame  total
      dlms_server   2048   2048
      metrology      512   2560
      radio_rx       384   2944

      Simulated 5207 jobs in 15 runs, and none missed its deadline.
      Deepest simulated stack: 2944 bytes

      """

    expect run_command("--runs 0 --margin 10", input: input) == CommandResult { stdout }
  })
}

test "a cost may grow to exactly its deadline" with scenarios {
  with_tool(() => {
    input = """
      job 200 110 100 256

      """

    stdout = """
      Every deadline is met, at a processor load of 50.0%.
      Pairs of tasks in which one can preempt the other: 0 of 0
      Sum of all the stack sizes: 256 bytes
      Stack requirement: 256 bytes
      Costs can grow by 10%: yes

      task  priority  threshold  blocking  response  simulated  deadline
      job          0          0         0       100        100       110

      The heaviest chain, in which each task is preempted by the next:
      task  frame  total
      job     256    256

      Simulated 2 jobs in 2 runs, and none missed its deadline.
      Deepest simulated stack: 256 bytes

      """

    expect run_command("--runs 0 --margin 10", input: input) == CommandResult { stdout }
  })
}

test "the answer is no if a handler's cost, rounded up, would make it late" with scenarios {
  with_tool(() => {
    input = """
      job 100 100 10 256
      adc 50 3 3 32 irq=1

      """

    stdout = """
      Every deadline is met, at a processor load of 16.0%.
      Pairs of tasks in which one can preempt the other: 0 of 0
      Sum of all the stack sizes: 288 bytes
      Stack requirement: 288 bytes
      Costs can grow by 1%: no

      handler  level  blocking  response  simulated  deadline
      adc          1         0         3          3         3

      task  priority  threshold  blocking  response  simulated  deadline
      job          0          0         0        13         13       100

      The heaviest chain, in which each task is preempted by the next:
      task  frame  total
      job     256    256
      adc      32    288

      Simulated 5 jobs in 3 runs, and none missed its deadline.
      Deepest simulated stack: 288 bytes

      """

    expect run_command("--runs 0 --margin 1", input: input) == CommandResult { stdout }
  })
}

test "a handler's growth can force one task to preempt another" with scenarios {
  with_tool(() => {
    input = """
      fast 100 43 10 100
      slow 300 300 20 200
      crypto 400 400 10 1024
      adc 100 100 10 32 irq=0

      """

    stdout = """
      Every deadline is met, at a processor load of 29.2%.
      Pairs of tasks in which one can preempt the other: 1 of 3
      Sum of all the stack sizes: 1356 bytes
      Stack requirement: 1056 bytes
      Costs can grow by 10%: yes

      handler  level  blocking  response  simulated  deadline
      adc          0         0        10         10       100

      task    priority  threshold  blocking  response  simulated  deadline
      fast           2          2        10        30         30        43
      slow           1          1        10        50         50       300
      crypto         0          2         0        50         50       400

      The heaviest chain, in which each task is preempted by the next:
      task    frame  total
      crypto   1024   1024
      adc        32   1056

      Simulated 14 jobs in 5 runs, and none missed its deadline.
      Deepest simulated stack: 1056 bytes

      """

    expect run_command("--runs 0 --margin 10", input: input) == CommandResult { stdout }
  })
}

test "a margin that would overload the processor gets the usual settings" with scenarios {
  with_tool(() => {
    input = """
      meter 100 100 30 512
      log 200 200 50 1024

      """

    stdout = """
      Every deadline is met, at a processor load of 55.0%.
      Pairs of tasks in which one can preempt the other: 0 of 1
      Sum of all the stack sizes: 1536 bytes
      Stack requirement: 1024 bytes
      Costs can grow by 100%: no

      task   priority  threshold  blocking  response  simulated  deadline
      meter         1          1        50        80         80       100
      log           0          1         0        80         80       200

      The heaviest chain, in which each task is preempted by the next:
      task  frame  total
      log    1024   1024

      Simulated 5 jobs in 3 runs, and none missed its deadline.
      Deepest simulated stack: 1024 bytes

      """

    expect run_command("--runs 0 --margin 100", input: input) == CommandResult { stdout }
  })
}

test "a margin that isn't a whole number from 1 to 100 exits with 2" with scenarios {
  with_tool(() => {
    input = "job 100 100 10 100\n"
    for percent in ["0", "101", "-1"] {
      expect run_command("--margin {percent}", input: input)
        == failure(2, "--margin must be 1 to 100 (see --help)")
    }

    for percent in ["2.5", "10%", "ten"] {
      expect run_command("--margin {percent}", input: input)
        == failure(2, "--margin has to be an integer (see --help)")
    }
  })
}

test "a margin never adds to the stack requirement" with scenarios {
  with_tool(() => {
    // For 10%, fast has to preempt slow. That's only free if its frame is empty.
    slow = "\nslow 200 200 30 400\n"
    expect run_command("--margin 10", input: "fast 100 50 20 0{slow}").stdout
      .contains("Stack requirement: 400 bytes\nCosts can grow by 10%: yes\n")

    stdout = """
      Every deadline is met, at a processor load of 35.0%.
      Pairs of tasks in which one can preempt the other: 0 of 1
      Sum of all the stack sizes: 401 bytes
      Stack requirement: 400 bytes
      Costs can grow by 10%: no

      task  priority  threshold  blocking  response  simulated  deadline
      fast         1          1        30        50         50        50
      slow         0          1         0        50         50       200

      The heaviest chain, in which each task is preempted by the next:
      task  frame  total
      slow    400    400

      Simulated 5 jobs in 3 runs, and none missed its deadline.
      Deepest simulated stack: 400 bytes

      """

    input = "fast 100 50 20 1{slow}"
    expect run_command("--runs 0 --margin 10", input: input) == CommandResult { stdout }
    expect run_command("--margin 10", input: input) == without_room(input, 10)
  })
}

// Returns the usual report, with the line that says no.
fn without_room(input: Str, percent: Int) -> CommandResult {
  usual = run_command("", input: input).stdout
  (summary, some(rest)) = usual.cut_text("\n\n") else panic("the list was refused")
  CommandResult { stdout: "{summary}\nCosts can grow by {percent}%: no\n\n{rest}" }
}

test "a cost that grows past the longest time gets a no" with scenarios {
  with_tool(() => {
    input = "job 1000000000000000 1000000000000000 999999999999999 8\n"
    expect run_command("--margin 1", input: input) == without_room(input, 1)
  })
}

test "a margin changes no refusal" with scenarios {
  with_tool(() => {
    expect run_command("--margin 20", input: "meter 10 10 6 100\nlog 20 20 9 32\n")
      == refusal("the processor's load is over 100% (about 105.0%)")

    // Once they're grown, both of these would be refused for another reason.
    expect run_command("--margin 50", input: "job 100 12 10 100\nadc 50 50 3 32 irq=0\n")
      == refusal("job is late with only the handlers above it")
    expect run_command("--margin 1", input: "job 99 99 1 0\na 99 3 1 0 irq=0\nb 99 1 2 0 irq=1\n")
      == refusal("these handlers can be late: b")

    expect run_command("in --max-steps 2 --margin 100") == run_command("in --max-steps 2")
    expect run_command("--margin 10") == failure(2, "no tasks are listed")
  })
}

fn margin_undecided(percent: Int, cause: Str) -> CommandResult {
  doubt = "can't tell whether costs can grow by {percent}%"
  failure(4, "the deadlines can be met as listed, but {doubt}, since {cause}")
}

test "giving up on the grown list exits with 4, unless the list is refused anyway" with scenarios {
  with_tool(() => {
    // At double the cost, rx has a hundred jobs in its busy period.
    irqs = "rx 5 999 2 0 irq=1\ndma 9999 9999 50 0 irq=1\n"
    input = "{irqs}job 9999 9999 2 0\n"
    expect run_command("--max-steps 100", input: input).exit_code == 0
    expect run_command("--margin 100", input: input).stdout.contains("by 100%: yes\n")

    expect run_command("--max-steps 100 --margin 100", input: input)
      == margin_undecided(100, too_many_steps)
    expect run_command("--max-steps 100 --margin 100", input: "{irqs}job 9999 1 2 0\n")
      == refusal("job costs more than its deadline")
  })
}

test "giving up on a margin doesn't blame the list, unless it gives up on that too" with scenarios {
  with_tool(() => {
    // The answer is the same where the margin takes d past its deadline.
    for deadline in [81680, 2000] {
      input = """
        a 8072 80720 1009 100
        b 8104 81040 1013 100
        c 8152 81520 1019 100
        d 8168 {deadline} 1021 100

        """

      expect run_command("--margin 100 --max-steps 100000", input: input)
        == margin_undecided(100, too_many_steps)
    }

    full_load = """
      a 8072 80720 2018 100
      b 8104 81040 2026 100
      c 8152 81520 2038 100
      d 8168 81680 2042 100

      """

    expect run_command("--margin 10 --max-steps 100000", input: full_load)
      == undecided(too_many_steps)
  })
}

test "a busy period that a margin makes too long doesn't blame the list" with scenarios {
  with_tool(() => {
    input = """
      a 200000000000010 1000000000000000 80000000000004 0
      b 200000000000000 1000000000000000 80000000000000 0

      """

    expect run_command("--margin 25", input: input) == margin_undecided(25, too_long)
  })
}
