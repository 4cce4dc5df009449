# Notes

## Rules that must always hold
1. With or without a margin, no task or handler misses its deadline under the printed settings with the costs as listed, even when a lower task, or another handler of its level, has just started and blocks it.
2. Raising a threshold never makes the stack requirement larger.
3. The stack requirement is exactly the sum of the frames in the printed chain, and no possible chain is heavier, however handlers nest on top of tasks.
4. No simulated run uses more stack than the requirement.
5. Every task that I listed gets a setting, and no task or handler is dropped or repeated.
6. With my handlers as listed, I'm only told that the deadlines can't be met if no setting would do.
7. With my handlers as listed, no other setting that meets the deadlines needs less stack.
8. No threshold ever delays a handler, and the search never changes a handler's level.
9. With a margin, I'm told `yes` exactly when, under the printed settings, no task or handler would miss its deadline with the grown costs.
10. A list with a zero byte anywhere never gets settings, and one that doesn't end in LF never gets them without a warning.
11. A refusal gives the first of these reasons that applies to the costs as listed:
    - The load is over 100%.
    - Handlers can be late. It names them all, in their table's order. So if the analysis gives up on any handler, the exit code is 4, even if another is known to be late.
    - Tasks cost more than their deadlines. It names exactly those, in listed order, even where the analysis of the tasks would give up. A cost that equals its deadline doesn't count.
    - Tasks are in each other's way, or one is late with only the handlers above it.

## Other rules
- Lines end in LF or CR LF. A comment that runs on past any other line break, such as a bare CR, is bad input, since it could hide a task.
- A name is any printable UTF-8 with no `#` and no kind of space, and can't be used twice, even by a task and a handler. Case matters, but invisible characters and the way that an accent is encoded don't.
- Anything but one `irq=LEVEL` after a line's stack size is bad input.
- Only the first bad line is reported, with the first of these mistakes that it has: a line break in its comment, too few fields, bad input after its stack size, a bad field (from left to right), a repeated name, and a zero byte in its comment.
- A lower task blocks for its whole cost, and not one tick less, since a release can come just after it starts. So the results hold even if events fall between ticks.
- The usual settings don't depend on the stack sizes, since a needless preemption is removed even where that saves no stack.
- A cost that only a margin takes past its deadline gets `no`, even if it grows past 10^15. But the exit code is 4 whenever the analysis gives up on the grown list, even one with such a cost, or on the listed costs under that list's settings.
- Priorities run from 0, with no gaps.
- The handlers' table has the highest level first, and each level in listed order. A list without handlers has no such table.
- Of a level's heaviest handlers, the printed chain has the first listed. It leaves out any task or handler whose stack size is 0.
