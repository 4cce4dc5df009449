// Lists that get no settings, because none would do or the analysis gives up.
import server/scenarios { run_command }
import ../main { refusal, three_tasks, too_long, too_many_steps, undecided, with_tool }

test "impossible tasks exit with 1, and say why" with scenarios {
  with_tool(() => {
    expect run_command("", input: "a 2 9 1 0\nb 4 9 3 0\n")
      == refusal("the processor's load is over 100% (about 125.0%)")
    expect run_command("", input: "a 9 2 3 0\nb 9 9 1 0\n")
      == refusal("a costs more than its deadline")
    expect run_command("", input: "a 99 5 3 0\nb 99 99 1 0\nc 99 5 3 0\n")
      == refusal("none of these can be below all the others: a, c")
    expect run_command("", input: "relay 100 5 3 64\nlog 100 100 1 512\npulse 100 5 3 32\n")
      == refusal("none of these can be below all the others: relay, pulse")
  })
}

test "a release that coincides with a start can make tasks impossible" with scenarios {
  with_tool(() => {
    expect run_command("", input: "a 10 10 4 100\nb 8 8 2 100\nc 3 3 1 100\n")
      == refusal("none of these can be below all the others: c, b, a")
  })
}

test "with handlers, the load is blamed first, then late handlers, and then tasks" with scenarios {
  with_tool(() => {
    overloaded = refusal("the processor's load is over 100% (about 105.0%)")
    expect run_command("", input: "job 10 10 6 100\nadc 20 20 9 32 irq=4\n") == overloaded
    expect run_command("", input: "job 10 10 6 100\nadc 20 1 9 32 irq=4\n") == overloaded

    blocked = "job 1000 1000 10 100\nadc 100 20 5 32 irq=1\nflash 1000 1000 16 64 irq=1\n"
    expect run_command("", input: blocked) == refusal("these handlers can be late: adc")
    expect run_command(
      "",
      input: "job 9 1 2 0\na 9 1 1 0 irq=0\nb 9 1 1 0 irq=0\nc 9 1 2 0 irq=7\n",
    ) == refusal("these handlers can be late: c, a, b")

    adc = "adc 50 50 3 32 irq=0\n"
    expect run_command("", input: "job 100 12 10 100\n{adc}")
      == refusal("job is late with only the handlers above it")
    expect run_command("", input: "job 100 10 10 100\n{adc}")
      == refusal("job is late with only the handlers above it")
    expect run_command("", input: "job 100 9 10 100\n{adc}")
      == refusal("job costs more than its deadline")
    expect run_command("", input: "a 99 8 3 0\n{adc}b 99 99 1 0\nc 99 8 3 0\n")
      == refusal("none of these can be below all the others: a, c")
  })
}

test "the tasks that cost more than their deadlines are named, and no others" with scenarios {
  with_tool(() => {
    expect run_command("", input: "fast 100 100 10 100\nslow 1000 150 200 400\n")
      == refusal("slow costs more than its deadline")

    // Only the margin would take edge past its deadline.
    input = """
      slow 1000 150 200 400
      edge 100 10 10 100
      relay 500 20 21 64
      adc 250 250 20 96 irq=2
      tariff 2000 90 91 448

      """

    expect run_command("--margin 10", input: input)
      == refusal("these tasks cost more than their deadlines: slow, relay, tariff")
  })
}

test "a cost past its deadline is blamed after the load and the handlers, but before giving up"
    with scenarios {
  with_tool(() => {
    expect run_command("", input: "job 10 5 11 100\n")
      == refusal("the processor's load is over 100% (about 110.0%)")
    expect run_command("", input: "job 100 5 6 100\nadc 100 5 7 32 irq=1\n")
      == refusal("these handlers can be late: adc")
    expect run_command("--max-steps 2", input: "{three_tasks}typo 900 1 2 0\n")
      == refusal("typo costs more than its deadline")
  })
}

test "the limit on steps applies to a handler" with scenarios {
  with_tool(() => {
    // The task is refused without an analysis, and rx has a hundred jobs in its busy period.
    input = "job 9999 1 2 0\nrx 2 999 1 0 irq=1\ndma 9999 9999 100 0 irq=1\n"
    expect run_command("--max-steps 1000", input: input).exit_code == 1
    expect run_command("--max-steps 100", input: input) == undecided(too_many_steps)
  })
}

test "an analysis that can't finish exits with 4" with scenarios {
  with_tool(() => {
    expect run_command("in --max-steps 2") == undecided(too_many_steps)

    half_each = """
      a 200000000000002 1000000000000000 100000000000001 0
      b 200000000000000 1000000000000000 100000000000000 0

      """

    expect run_command("", input: half_each) == undecided(too_long)
  })
}
