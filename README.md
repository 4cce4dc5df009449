# Preemption Threshold Finder

Assigns priorities and preemption thresholds to a smart meter's tasks, so that every deadline is met and their shared stack is as small as it can be. A task that has started can only be interrupted by one whose priority exceeds its threshold. The command finds the settings, checks them by busy-period analysis, and confirms them in a simulated kernel.

## Running it
Build it with `stet release -o out/thresholds`. List one task on each line, in a file or on standard input. The times are whole numbers in any one unit, stack sizes are in bytes, and `#` starts a comment.

    out/thresholds <<END
    # name  period  deadline  cost  stack
    fast    70      50        20    100
    medium  80      80        20    200
    slow    200     100       35    400
    END

That prints:

    Every deadline is met, at a processor load of 71.1%.
    Pairs of tasks in which one can preempt the other: 1 of 3
    Sum of all the stack sizes: 700 bytes
    Stack requirement: 500 bytes

    task    priority  threshold  blocking  response  simulated  deadline
    fast           2          2        20        40         40        50
    medium         1          2        35        75         75        80
    slow           0          1         0        95         95       100

    The heaviest chain, in which each task is preempted by the next:
    task  frame  total
    slow    400    400
    fast    100    500

    Simulated 385 jobs in 104 runs, and none missed its deadline.
    Deepest simulated stack: 500 bytes

A larger number is a higher priority. `blocking` is how long a lower task can hold this one up, `response` is its worst time from release to finish by the analysis, and `simulated` is the worst that the kernel saw. `out/thresholds examples/meter.tasks` fits a meter's 14 tasks, whose stacks add up to 8928 bytes, in 2944.

The kernel runs the heaviest chain, each task's worst case, and then some random runs.

| Option | Default | Meaning |
|-|-|-|
| `--runs N` | 100 | The number of random runs |
| `--seed N` | 1 | Chooses the random runs |
| `--max-jobs N` | 1000000 | Cuts a simulated run short after this many jobs. The report says how many were cut |
| `--max-steps N` | 100000000 | Gives up if analyzing one task takes more steps, which needs a busy period of many millions of jobs |

It exits with 0 if it found settings, 1 if none meets every deadline, 2 for bad input, 3 if its output was lost, and 4 if the analysis gave up. A meter's tasks take milliseconds, a thousand take seconds, and ten thousand about a minute, nearly all of it in the simulation.

## What's proved
- Any settings that it proposes have each task that was read exactly once, and pass the deadline analysis: the busy-period inequalities in src/analysis.stet hold for every job, with blocking by the longest lower task that can't be preempted. The deadlines are checked on every run, after the search, and it's that check that is proved.
- The stack requirement is the exact sum of the frames in the heaviest chain, the thresholds allow that chain, and they allow none that's heavier.
- Raising any thresholds, with the same priorities, never increases the requirement.
- The simulated kernel's stack never exceeds the requirement, whatever is released and whenever.

## What's only checked or tested
- That no simulated job takes longer than the analysis allows is checked on every run. Tests also show that the kernel reaches exactly the analysis's times and the stack requirement, and that it agrees with a model that goes tick by tick.
- That the search finds settings whenever there are any, and that no others need less stack, is argued at the top of src/search.stet. It's tested against trying every setting, on sets of four and five tasks.
- Reading the list, the test for overload and printing the report are tested.
