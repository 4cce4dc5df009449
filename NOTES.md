# Notes

## Open questions about the spec
- **May two tasks share a priority?** SPEC.md doesn't say. Here each task gets its own, since kernels differ in how they order equals. Rules 6 and 7 are only about such settings, and that can matter: `a 4 5 1 0`, `b 4 5 1 0` and `c 7 5 3 0` are called impossible, though they'd meet their deadlines on one priority, run in the order of their releases.
- **Where do interrupt handlers and context switches go?** SPEC.md lists only tasks. So a task's cost and stack size have to include its context switch, and the requirement has no allowance for interrupts.
- **Is it acceptable to give no answer when a busy period has many millions of jobs?** Here the search gives up at the first such task that it tries, even if a quicker argument would settle the list. At exactly 100% load, `a 1004 1004 251 0`, `b 4036 4036 1009 0`, `c 10012 10012 2503 0` and `d 40028 40028 10007 0` get no answer in 10^10 steps, though every setting makes some task's first job late. At 12% load, `log 1000 1000000000000 100 64` and `update 3600000000000 999999999999 60000000000 64` need a larger `--max-steps`. The alternative is a second analysis, by bounds, for such lists.

## Rules that must always hold
1. No task misses its deadline under the printed settings, even when a lower task has just started and blocks it.
2. Raising a threshold never makes the stack requirement larger.
3. The stack requirement is exactly the sum of the frames in the printed chain, and no possible chain is heavier.
4. No simulated run uses more stack than the requirement.
5. Every task that I listed gets a setting, and none is dropped or repeated.
6. I'm only told that my tasks can't meet their deadlines if no setting would do.
7. No other setting that meets the deadlines needs less stack.

## Other rules
- There's one processor and one stack. A job runs to its end without waiting for anything, and holds its whole frame from its start until then.
- A period is the least time between releases. A task may be released later than that, and at any offset from the others.
- A deadline may be longer than its period. A task's jobs then run in the order of their releases.
- A lower task blocks for its whole cost, and not one tick less, since a release can come just after it starts. So the results hold even if events fall between ticks.
- Priorities run from 0, with no gaps.
- The settings leave only the preemptions that no working setting can avoid, even where removing one saves no stack. So they don't depend on the stack sizes.
- Where several tasks could take a priority, the lower one goes to the longer deadline, and then to the task that's listed later.
- Times are from 1 to 10^15, and stack sizes from 0 to 2^32 - 1, so that the arithmetic fits in 64 bits. For the same reason, the analysis gives up on a busy period of more than 10^18.
- Lines end in LF or CR LF. A comment that runs on past any other line break, such as a bare CR, is bad input, since it could hide a task.
- A name is any printable UTF-8 with no `#` and no kind of space, and can't be used twice. Case matters, but invisible characters and the way that an accent is encoded don't.
- A list with no tasks is bad input.
- A task whose stack size is 0 is left out of the printed chain.
