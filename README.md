# Preemption Threshold Finder

This command helps a firmware engineer fit a smart meter's tasks in less memory. When tasks share one stack, a task that interrupts, or *preempts*, another puts its frame on top of the other's. So the fewer preemptions there are, the less stack the meter needs.

You list the tasks, and the command gives each a priority and a *preemption threshold*. A task that has started can only be preempted by one whose priority exceeds its threshold. The command finds settings that meet every deadline in the smallest stack, checks them by busy-period analysis, and confirms them in a simulated kernel.

## What it assumes
There's one processor and one stack. Each time that a task is *released*, or becomes ready, it runs one *job*, which holds its whole frame from its start to its end.

**A job may not wait for anything,** such as a lock, a message, a timer or a device. It may be preempted, but otherwise it runs to its end. If a job did wait, the one beneath it could resume and overwrite its frame, so tasks that wait can't share a stack in this way.

## Running it
Build it with `stet release -o out/thresholds`. List one task on each line, in a file or on standard input, with these five fields. A `#` starts a comment.

1. The **name** identifies the task in the report.
2. The **period** is the least time between two of its releases. It may be released later than that, and at any offset from the other tasks.
3. The **deadline** is how long a job has from its release to its end. It may be longer than the period, and the task's jobs then run in the order of their releases.
4. The **cost** is the most processor time that one job needs.
5. The **stack** size is the most stack that one job uses, which is its *frame*.

The times are whole numbers from 1 to 10^15, in any one unit. Stack sizes are in bytes, from 0 to 2^32 - 1.

    out/thresholds <<END
    # name  period  deadline  cost  stack
    fast    70      50        20    100
    medium  80      80        20    200
    slow    200     100       35    400
    END

That prints:

    Every deadline is met, at a processor load of 71.1%.
    Pairs of tasks in which one can preempt the other: 1 of 3
    Sum of all the stack sizes: 700 bytes
    Stack requirement: 500 bytes

    task    priority  threshold  blocking  response  simulated  deadline
    fast           2          2        20        40         40        50
    medium         1          2        35        75         75        80
    slow           0          1         0        95         95       100

    The heaviest chain, in which each task is preempted by the next:
    task  frame  total
    slow    400    400
    fast    100    500

    Simulated 385 jobs in 104 runs, and none missed its deadline.
    Deepest simulated stack: 500 bytes

A larger number is a higher priority. `blocking` is how long a lower task can hold this one up, `response` is its worst time from release to finish by the analysis, and `simulated` is the worst that the kernel saw. `out/thresholds examples/meter.tasks` fits a meter's 14 tasks, whose stacks add up to 8928 bytes, in 2944.

The simulated kernel runs the heaviest chain, each task's and handler's worst case, and then some random runs.

| Option | Default | Meaning |
|-|-|-|
| `--margin P` | none | It leaves room for every cost to grow by P percent, from 1 to 100, if that takes no more stack. |
| `--runs N` | 100 | It simulates this many random runs. |
| `--seed N` | 1 | It chooses the random runs by this number. |
| `--max-jobs N` | 1000000 | It cuts a simulated run short after this many jobs. The report says how many were cut. |
| `--max-steps N` | 100000000 | It gives up if analyzing one task or handler takes more steps, which needs a busy period of many millions of jobs. |

A *busy period* is a stretch of time in which the processor never catches up with a task and those above it. The analysis checks every job in it.

The command exits with 0 if it found settings, 1 if none meets every deadline, 2 for bad input, 3 if its report or its help was lost, 4 if the analysis gave up, and 141 if its pipe was closed. Nearly all of its time goes to the simulation, so that depends on how many jobs are run. A meter's tasks take milliseconds, and a thousand take seconds. If the periods span eight orders of magnitude, 14 tasks take seconds, and a thousand half a minute.

A refusal gives the first reason that applies: a load over 100%, handlers that can be late, tasks that cost more than their deadlines, or tasks that are in each other's way.

Two signs of damage are looked for. A zero byte is bad input, even in a comment. A last line with no line ending is still read, but gets a warning on standard error, before any other message, unless the list is bad input.

## Interrupt handlers
A line that ends in `irq=LEVEL` is a handler. LEVEL is from 0 to 255, and larger is more urgent. Handlers and tasks may be mixed in any order, but there has to be at least one task.

    out/thresholds <<END
    adc    250     250     20   96    irq=2
    uart   1000    500     30   64    irq=1
    meter  20000   20000   150  512
    log    100000  100000  120  1024
    END

A handler preempts any task, whatever its threshold, and any handler of a lower level. It never preempts one of its own level. There the first listed goes first, and can be blocked for the whole cost of a later one. The search never changes a level, and numbers the priorities and thresholds among the tasks alone.

The handlers get a table before the tasks', and the chain goes on with the heaviest handler of each level:

    handler  level  blocking  response  simulated  deadline
    adc          2         0        20         20       250
    uart         1         0        50         50       500

    task   priority  threshold  blocking  response  simulated  deadline
    meter         1          1       120       340        340     20000
    log           0          1         0       340        340    100000

    The heaviest chain, in which each task is preempted by the next:
    task  frame  total
    log    1024   1024
    uart     64   1088
    adc      96   1184

The load, the sum of the stack sizes, the requirement and the count of simulated jobs include handlers, and the pairs don't. If a handler can be late, the command exits with 1 and names each one that can.

## Room for costs to grow
The usual settings may only just meet a deadline. `--margin P` asks for ones that also suit the *grown list*, in which every cost, a handler's too, is raised by P percent and rounded up. With `out/thresholds --margin 10 examples/meter.tasks`, the report has one more line:

    Stack requirement: 2944 bytes
    Costs can grow by 10%: yes

With `yes`, the printed settings are the ones that the command chooses for the grown list, and meet all of its deadlines. They may have a preemption, or an order, that the listed costs don't call for. With `no`, they're the usual settings, which can miss a deadline of the grown list, and the exit code is still 0. Either way, the rest of the report is of the costs as listed.

**A margin never adds to the stack requirement.** So `no` means that no setting suits the grown list, or that all those that do need more stack. The example meter gets `no` for 11%, which would take 3264 bytes. To spend stack on room, raise the costs in the list itself.

A list that's refused without a margin is refused in the same way with one. `--max-steps` also applies to the grown list, and giving up on it exits with 4, with no report. The message then says that the deadlines can be met as listed.

## Limits
- **Tasks never share a priority.** "Impossible" speaks only of settings where each has its own. So `a 4 5 1 0`, `b 4 5 1 0` and `c 7 5 3 0` are refused, though they'd meet their deadlines on one priority, run in the order of their releases.
- **When a release coincides with a job's start, the analysis assumes the worse order each time.** So a kernel that always sees the release first may manage with less stack, or meet the deadlines of a list that's refused.
  - The tasks `a 10 10 4 100`, `b 8 8 1 100` and `c 6 6 2 100` get 200 bytes. On such a kernel they'd meet their deadlines in 100, with the priorities 0, 1 and 2, and every threshold at 2.
  - The tasks `a 10 10 4 100`, `b 8 8 2 100` and `c 3 3 1 100` are refused. On such a kernel they'd meet their deadlines with the priorities 0, 1 and 2, and the thresholds 1, 2 and 2.
- **Nothing is added for overhead.** A context switch, or the entry to a handler and the registers that it saves, belongs in that line's cost and stack size.
- **Not all damage is noticed.** A list that's cut between lines goes unnoticed, as does a line that's joined onto a comment, as when two files are joined and the first has no last line ending. Either can give too small a stack.
- **It gives up on a huge busy period,** with exit code 4, and has no second analysis to fall back on. That can happen at or very near 100% load, or where one cost spans millions of another line's periods. A larger `--max-steps` may get an answer, unless the busy period lasts more than 10^18.

## What's proved
These hold for any number of tasks and handlers. A setting *works* if each task has its own priority, the handlers run as their levels and their order say, and every job meets its deadline according to the busy-period inequalities in src/analysis.stet, with times that fit in 64 bits. The *usual settings* are the ones that it proposes without `--margin`.

### Deadlines
- The proposed settings work with the costs as listed, even with a margin, and have each task and handler exactly once.
- Every handler is above every task and can preempt it. Only a handler that's listed later on its own level can block it.
- It says "no setting meets every deadline" only if none works.
- When tasks are blamed and any costs more than its deadline, exactly those that do are blamed, in listed order.
- Each response is exactly the worst case that the inequalities give.
- A task's or handler's blocking is exactly the cost of the longest lower one that it can't preempt, or 0 if there's none.

### The stack
- The requirement is the exact sum of the frames in the heaviest chain that the thresholds and levels allow, however handlers nest on top of tasks.
- No setting that works needs less stack than the proposed one, with or without a margin.
- Raising any thresholds, with the same priorities, never increases the requirement.
- The simulated kernel's stack never exceeds the requirement, whatever is released and whenever.

### The usual settings
- One task can preempt another only if it can in every setting that works.
- Priorities are handed out from the lowest up. Where several tasks could take the next one, it goes to the longest deadline, and then to the task that's listed last.

### A margin
- The answer is `yes` exactly when the proposed settings also work with the grown costs.
- With `yes`, they follow the two rules for the usual settings, applied to the grown list.
- With `no`, they're the usual settings, and no setting works with the grown costs in that much stack. One with more stack may.
- It gives up on the listed deadlines exactly when it would without the margin. If it gives up on just the margin, some setting works with the costs as listed.

### Input and output
- A list with a zero byte anywhere never gets settings.
- A list that doesn't end in LF only gets them after a message on standard error.
- It only exits with 0 once its report or its help has been written, and exits with 3 if writing that fails.

The search and the analysis always end, and no sum of times overflows in them. But they may end by giving up, and nothing is proved about how long they take.

Apart from those on input and output, the proofs begin with the tasks and the options as they were read, and stop before the report is printed. That the inequalities describe a real kernel is only tested. They assume the worse order when a release coincides with a start, as described under Limits.

## What's checked on every run
The program panics if one of these fails.
- No simulated job takes longer than the analysis allows.
- The simulation's times and counts don't overflow. Nor do the totals of stack sizes and of pairs of tasks, which would take over 2^31 tasks.

## What's only tested
- **The inequalities describe a real kernel,** so a task that passes is never late, and one that's refused can be. For three or four small tasks, of which up to three are handlers, each response is exactly the slowest in any run, with releases on any tick and jobs that end early. For every setting of 730 sets of four or five, 300 of them with handlers, the analysis agrees with a model that plays each worst case tick by tick, and shares none of its code.
- **It gives an answer.** For 12 to 40 tasks, of which up to 8 are handlers, that are known to have a working setting, it finds one that the model accepts.
- **The simulated kernel is right.** It agrees with a model of its own, and reaches exactly the analysis's responses and stack requirement, also with times up to 10^15 and a busy period of nearly 10^18.
- **The report shows what was found.** Each column and count is compared with the model's, on lists of 1 to 16 tasks and up to 8 handlers, with no random runs. So is which handler of a level is in the chain.
- **A margin is read and reported correctly.** Its option and its line in the report are tested by examples, as are its refusals and its limit on steps. Of 6000 lists of three to six, those that have a solution get the answer that the model gives.
- **The list is read as it was written.** Drawn lists are read in full or refused, with each kind of line ending. Every Unicode character is tried in a name. The warning's words and its line number are checked on a list that's cut at every byte inside a line, and the message for a zero byte by examples.
- **A refusal gives the right reason.** On lists of two to six, the tasks that it names are impossible even without the other tasks. The order of the reasons, and the lists that are printed of late handlers and of tasks that cost more than their deadlines, are tested by examples.
