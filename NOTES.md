# Notes

## Open questions about the spec
- **Should a margin that takes a cost past its deadline always get `no`?** It does, unless the analysis of the grown list gives up first, and then the exit code is 4. Such a cost "doesn't count" as one that's more than its deadline, so it doesn't cut that analysis short, though `no` would be true. An example is `--margin 100` with `a 8072 80720 1009 100`, `b 8104 81040 1013 100`, `c 8152 81520 1019 100` and `d 8168 2000 1021 100`.

## Rules that must always hold
1. No task or handler misses its deadline under the printed settings, even when a lower task, or another handler of its level, has just started and blocks it.
2. Raising a threshold never makes the stack requirement larger.
3. The stack requirement is exactly the sum of the frames in the printed chain, and no possible chain is heavier, however handlers nest on top of tasks.
4. No simulated run uses more stack than the requirement.
5. Every task that I listed gets a setting, and no task or handler is dropped or repeated.
6. With my handlers as listed, I'm only told that the deadlines can't be met if no setting would do.
7. With my handlers as listed, no other setting that meets the deadlines needs less stack.
8. No threshold ever delays a handler, and the search never changes a handler's level.
9. With a margin, I'm told `yes` exactly when, under the printed settings, no task or handler would miss its deadline with the grown costs.
10. With a margin too, the printed settings meet every deadline with the costs as listed.
11. A list with a zero byte anywhere never gets settings, and one that doesn't end in LF never gets them without a warning.
12. When tasks are blamed and any costs more than its deadline, exactly those that do are named.

## Other rules
- There's one processor and one stack. A job runs to its end without waiting for anything, and holds its whole frame from its start until then.
- A period is the least time between releases. A task may be released later than that, and at any offset from the others.
- A deadline may be longer than its period. A task's jobs then run in the order of their releases.
- A lower task blocks for its whole cost, and not one tick less, since a release can come just after it starts. So the results hold even if events fall between ticks.
- When a release and a job's start coincide, the analysis takes the worse order.
- Priorities run from 0, with no gaps. They and the thresholds are numbered among the tasks alone.
- The usual settings leave only the preemptions that no working setting can avoid, even where removing one saves no stack. So they don't depend on the stack sizes.
- Where several tasks could take a priority in the usual settings, the lower one goes to the longer deadline, and then to the task that's listed later.
- A cost that grows past 10^15 isn't bad input. It's longer than any deadline, so the answer is `no`.
- With `--margin`, the list is first judged as it's listed. If the analysis then gives up on the grown list, or on the listed costs under its settings, the message says that the deadlines can be met as listed, and that only the margin is in doubt. The exit code is 4, with no report.
- Times are from 1 to 10^15, and stack sizes from 0 to 2^32 - 1, so that the arithmetic fits in 64 bits. For the same reason, the analysis gives up on a busy period of more than 10^18.
- Lines end in LF or CR LF. A comment that runs on past any other line break, such as a bare CR, is bad input, since it could hide a task.
- Only the first bad line is reported. A zero byte in its comment is blamed only if the line has no other mistake.
- A name is any printable UTF-8 with no `#` and no kind of space, and can't be used twice, even by a task and a handler. Case matters, but invisible characters and the way that an accent is encoded don't.
- Only `irq=LEVEL`, with a level from 0 to 255, can follow a line's stack size. Anything else there is bad input, and is reported before any other mistake in the line's fields.
- A list with no tasks is bad input, even if it has handlers.
- The load, the sum of the stack sizes and the count of simulated jobs include handlers. The pairs count only tasks.
- The handlers' table has the highest level first, and each level in listed order. A list without handlers has no such table.
- Above the tasks, the printed chain has the heaviest handler of each level, lowest level first. A tie goes to the first listed.
- A task or handler whose stack size is 0 is left out of the printed chain.
- A refusal gives the first reason that applies: a load over 100%, then every handler that can be late, in the table's order, then every task that costs more than its deadline, in listed order, and then the tasks that are in each other's way, or one that's late with only the handlers above it.
- A task that costs more than its deadline is blamed even where the analysis of the tasks would give up. A cost that equals its deadline doesn't count, nor does one that only a margin takes past it.
- If the analysis gives up on any handler, the exit code is 4 even if another is known to be late, since a refusal has to name them all.
