# Preemption Threshold Finder

Assigns priorities and preemption thresholds to a smart meter's tasks, so that every deadline is met and their shared stack is as small as it can be. A task that has started can only be interrupted by one whose priority exceeds its threshold. The command finds the settings, checks them by busy-period analysis, and confirms them in a simulated kernel.

## Running it
Build it with `stet release -o out/thresholds`. List one task on each line, in a file or on standard input. The times are whole numbers in any one unit, stack sizes are in bytes, and `#` starts a comment.

    out/thresholds <<END
    # name  period  deadline  cost  stack
    fast    70      50        20    100
    medium  80      80        20    200
    slow    200     100       35    400
    END

That prints:

    Every deadline is met, at a processor load of 71.1%.
    Pairs of tasks in which one can preempt the other: 1 of 3
    Sum of all the stack sizes: 700 bytes
    Stack requirement: 500 bytes

    task    priority  threshold  blocking  response  simulated  deadline
    fast           2          2        20        40         40        50
    medium         1          2        35        75         75        80
    slow           0          1         0        95         95       100

    The heaviest chain, in which each task is preempted by the next:
    task  frame  total
    slow    400    400
    fast    100    500

    Simulated 385 jobs in 104 runs, and none missed its deadline.
    Deepest simulated stack: 500 bytes

A larger number is a higher priority. `blocking` is how long a lower task can hold this one up, `response` is its worst time from release to finish by the analysis, and `simulated` is the worst that the kernel saw. `out/thresholds examples/meter.tasks` fits a meter's 14 tasks, whose stacks add up to 8928 bytes, in 2944.

The kernel runs the heaviest chain, each task's worst case, and then some random runs.

| Option | Default | Meaning |
|-|-|-|
| `--runs N` | 100 | The number of random runs |
| `--seed N` | 1 | Chooses the random runs |
| `--max-jobs N` | 1000000 | Cuts a simulated run short after this many jobs. The report says how many were cut |
| `--max-steps N` | 100000000 | Gives up if analyzing one task takes more steps, which needs a busy period of many millions of jobs |

It exits with 0 if it found settings, 1 if none meets every deadline, 2 for bad input, 3 if its output was lost, 4 if the analysis gave up, and 141 if its pipe was closed. Nearly all of its time goes to the simulation, so that depends on how many jobs are run. A meter's tasks take milliseconds, and a thousand take seconds. If the periods span eight orders of magnitude, 14 tasks take seconds, and a thousand half a minute.

## What's proved
These hold for any number of tasks. A setting *works* if each task has its own priority, and the busy-period inequalities in src/analysis.stet have a solution, in 64-bit times, that puts every job within its deadline.

- Any settings that it proposes have each task that was read exactly once, and work.
- It only says that no setting meets every deadline if none works.
- No setting that works needs less stack, or avoids any of the proposed preemptions.
- Where several tasks could take a priority, given the settings below it, it goes to the longest deadline, and then to the task that's listed last.
- Each response is the least that the inequalities allow. Each blocking time is exactly the cost of the longest lower task that can't be preempted, or 0 if there's none.
- The stack requirement is the exact sum of the frames in the heaviest chain, the thresholds allow that chain, and they allow none that's heavier.
- Raising any thresholds, with the same priorities, never increases the requirement.
- The simulated kernel's stack never exceeds the requirement, whatever is released and whenever.
- The search and the analysis always end, and no sum of times overflows in them.

The proofs begin with the tasks as they were read, and stop at the plan that's handed to the report. They don't say that there's an answer, since the analysis may give up, or how long it takes.

## What's checked on every run
The program panics if one of these fails.
- No simulated job takes longer than the analysis allows.
- The simulation's times and counts don't overflow. Nor do the totals of stack sizes and of pairs of tasks, which would take over 2^31 tasks.

## What's only tested
- **That the inequalities describe a real kernel,** so that a task which passes is never late, and one that's refused can be. For three or four small tasks, each response is exactly the slowest in any run, with releases on any tick and jobs that end early. For every setting of 430 sets of four or five, the analysis agrees with a model that plays each worst case tick by tick, and shares none of its code.
- **That it gives an answer.** For 12 to 40 tasks that are known to have a working setting, it finds one that the model accepts.
- **The kernel.** It agrees with a model of its own, and reaches exactly the analysis's responses and stack requirement, also with times up to 10^15 and a busy period of nearly 10^18.
- **The report.** Each column and count is compared with the model's, on lists of 1 to 16 tasks with no random runs.
- **Reading the list.** Drawn lists are read in full or refused, with each kind of line ending. Every Unicode character is tried in a name.
- **The reason that's given when tasks are impossible.** On lists of two to six, the tasks that it names are impossible even without the others.
