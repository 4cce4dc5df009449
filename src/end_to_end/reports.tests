// Whole reports, with no margin.
import server/scenarios { CommandResult, run_command }
import ../main { with_tool }

test "a release that coincides with a start can force a preemption" with scenarios {
  with_tool(() => {
    input = """
      a 10 10 4 100
      b 8 8 1 100
      c 6 6 2 100

      """

    stdout = """
      Every deadline is met, at a processor load of 85.8%.
      Pairs of tasks in which one can preempt the other: 2 of 3
      Sum of all the stack sizes: 300 bytes
      Stack requirement: 200 bytes

      task  priority  threshold  blocking  response  simulated  deadline
      c            2          2         1         3          3         6
      b            1          2         0         3          3         8
      a            0          0         0        10         10        10

      The heaviest chain, in which each task is preempted by the next:
      task  frame  total
      a       100    100
      c       100    200

      Simulated 11 jobs in 4 runs, and none missed its deadline.
      Deepest simulated stack: 200 bytes

      """

    expect run_command("--runs 0 -", input: input) == CommandResult { stdout }
  })
}

test "handlers add their frames to the requirement, and get a table of their own" with scenarios {
  with_tool(() => {
    input = """
      adc 250 250 20 96 irq=2
      uart 1000 500 30 64 irq=1
      meter 20000 20000 150 512
      log 100000 100000 120 1024

      """

    stdout = """
      Every deadline is met, at a processor load of 11.9%.
      Pairs of tasks in which one can preempt the other: 0 of 1
      Sum of all the stack sizes: 1696 bytes
      Stack requirement: 1184 bytes

      handler  level  blocking  response  simulated  deadline
      adc          2         0        20         20       250
      uart         1         0        50         50       500

      task   priority  threshold  blocking  response  simulated  deadline
      meter         1          1       120       340        340     20000
      log           0          1         0       340        340    100000

      The heaviest chain, in which each task is preempted by the next:
      task  frame  total
      log    1024   1024
      uart     64   1088
      adc      96   1184

      Simulated 16 jobs in 5 runs, and none missed its deadline.
      Deepest simulated stack: 1184 bytes

      """

    expect run_command("--runs 0", input: input) == CommandResult { stdout }
  })
}

test "handlers that share a level block each other, and only the heaviest is in the chain"
    with scenarios {
  with_tool(() => {
    input = """
      # name period deadline cost stack
      uart 100 60 6 80 irq=3
      meter 400 400 50 512
      radio 200 90 15 200 irq=3  # shares a level
      brownout 1000 5 4 48 irq=255
      spi 150 100 9 200 irq=3
      tick 50 50 2 0 irq=0
      log 2000 2000 100 1024

      """

    stdout = """
      Every deadline is met, at a processor load of 41.4%.
      Pairs of tasks in which one can preempt the other: 0 of 1
      Sum of all the stack sizes: 2064 bytes
      Stack requirement: 1272 bytes

      handler   level  blocking  response  simulated  deadline
      brownout    255         0         4          4         5
      uart          3        15        25         25        60
      radio         3         9        34         34        90
      spi           3         0        34         34       100
      tick          0         0        36         36        50

      task   priority  threshold  blocking  response  simulated  deadline
      meter         1          1       100       230        230       400
      log           0          1         0       230        230      2000

      The heaviest chain, in which each task is preempted by the next:
      task      frame  total
      log        1024   1024
      radio       200   1224
      brownout     48   1272

      Simulated 50 jobs in 8 runs, and none missed its deadline.
      Deepest simulated stack: 1272 bytes

      """

    expect run_command("--runs 0", input: input) == CommandResult { stdout }
  })
}

test "a handler's time can force one task to preempt another" with scenarios {
  with_tool(() => {
    input = """
      fast 100 50 20 100
      slow 200 200 28 400
      adc 25 25 2 32 irq=0

      """

    stdout = """
      Every deadline is met, at a processor load of 42.0%.
      Pairs of tasks in which one can preempt the other: 1 of 1
      Sum of all the stack sizes: 532 bytes
      Stack requirement: 532 bytes

      handler  level  blocking  response  simulated  deadline
      adc          0         0         2          2        25

      task  priority  threshold  blocking  response  simulated  deadline
      fast         1          1         0        22         22        50
      slow         0          0         0        54         54       200

      The heaviest chain, in which each task is preempted by the next:
      task  frame  total
      slow    400    400
      fast    100    500
      adc      32    532

      Simulated 11 jobs in 4 runs, and none missed its deadline.
      Deepest simulated stack: 532 bytes

      """

    expect run_command("--runs 0", input: input) == CommandResult { stdout }
  })
}

test "a handler's jobs can queue up behind another of its level" with scenarios {
  with_tool(() => {
    input = """
      rx 10 25 4 40 irq=1
      dma 50 50 13 72 irq=1
      work 100 100 10 300

      """

    stdout = """
      Every deadline is met, at a processor load of 76.0%.
      Pairs of tasks in which one can preempt the other: 0 of 0
      Sum of all the stack sizes: 412 bytes
      Stack requirement: 372 bytes

      handler  level  blocking  response  simulated  deadline
      rx           1        13        17         17        25
      dma          1         0        17         17        50

      task  priority  threshold  blocking  response  simulated  deadline
      work         0          0         0        39         39       100

      The heaviest chain, in which each task is preempted by the next:
      task  frame  total
      work    300    300
      dma      72    372

      Simulated 16 jobs in 4 runs, and none missed its deadline.
      Deepest simulated stack: 372 bytes

      """

    expect run_command("--runs 0", input: input) == CommandResult { stdout }
  })
}
