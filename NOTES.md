# Notes

## Open questions about the spec
- **May two tasks share a priority?** SPEC.md doesn't say. Here each task gets its own, since kernels differ in how they order equals.
- **Where do interrupt handlers and context switches go?** SPEC.md lists only tasks. So a task's cost and stack size have to include its context switch, and the requirement has no allowance for interrupts.

## Rules that must always hold
1. No task misses its deadline under the printed settings, even when a lower task has just started and blocks it.
2. Raising a threshold never makes the stack requirement larger.
3. The stack requirement is exactly the sum of the frames in the printed chain, and no possible chain is heavier.
4. No simulated run uses more stack than the requirement.
5. Every task that I listed gets a setting, and none is dropped or repeated.
6. I'm only told that my tasks can't meet their deadlines if no setting would do.
7. No other setting that meets the deadlines needs less stack.
