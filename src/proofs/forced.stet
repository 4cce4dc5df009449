// Every preemption that the search finds is one that no solution can do without.
part of search

spec fn is_forced(all: [Task], rival: Task, started: Task) -> Bool {
  every other: Settings {
    if is_solution(other, all) { preempts(other, rival, started) }
  }
}

spec fn are_all_forced(preemptors: [BitSet], all: [Task]) -> Bool {
  every started in all {
    started.id < preemptors.size and every rival in all {
      if is_known(preemptors, rival.id, started.id) { is_forced(all, rival, started) }
    }
  }
}

// The index of the one of these tasks that has the lowest priority.
spec fn lowest_in(settings: Settings, tasks: [Task]) -> Int {
  require tasks.size > 0

  claim 0 <= result < tasks.size
  claim every task in tasks {
    priority_in(settings, tasks[result]) <= priority_in(settings, task)
  }

  last = tasks.size - 1
  if last == 0 { return 0 }
  index = lowest_in(settings, tasks[..last])
  if priority_in(settings, tasks[index]) <= priority_in(settings, tasks[last]) {
    index
  } else {
    last
  }
}

proof fn bottom_rivals_are_listed(
  unplaced: [Task],
  ranked_handlers: [Task],
  task: Task,
  preemptors: BitSet,
) {
  require has_no_repeats(unplaced + ranked_handlers)

  claim is_subset(
    waiters(unplaced, task, preemptors) + interrupters(unplaced, preemptors) + ranked_handlers,
    unplaced + ranked_handlers,
  )
  claim is_subset(interrupters(unplaced, preemptors) + ranked_handlers, unplaced + ranked_handlers)

  prove has_no_repeats(unplaced)
}

// In a solution, the lowest of the unplaced tasks has all the rivals that the search gives it, and
// maybe more. `demoted` are other tasks that are above it there.
proof fn solutions_lowest_fits(
  all: [Task],
  other: Settings,
  unplaced: [Task],
  ranked_handlers: [Task],
  index: Int,
  preemptors: [BitSet],
  blocking: Size,
  demoted: [Task],
) {
  require has_no_repeats(all), is_solution(other, all), are_all_forced(preemptors, all)
  require is_subset(unplaced + ranked_handlers, all),
    is_subset(demoted, all),
    0 <= index < unplaced.size
  require unplaced.size + ranked_handlers.size <= Size.max_items(),
    has_no_handler(unplaced),
    are_handlers(ranked_handlers)
  require every rival in unplaced {
    priority_in(other, unplaced[index]) <= priority_in(other, rival)
  }

  require every rival in demoted {
    priority_in(other, unplaced[index]) < priority_in(other, rival)
      and every task in unplaced + ranked_handlers { task.id != rival.id }
  }

  require priority_in(other, unplaced[index]) < other.tasks.size
  require blocking
    <= rivals_of(other, priority_in(other, unplaced[index])).blocking + work(demoted, 1)

  claim can_be_lowest(unplaced, ranked_handlers, index, preemptors, blocking)

  order_is_ignored(all, other.tasks)
  task = unplaced[index]
  priority = priority_in(other, task)
  known = preemptors[task.id]
  easier = rivals_at_bottom(unplaced, ranked_handlers, task, known, blocking)
  harder = rivals_of(other, priority)
  bottom_rivals_are_listed(unplaced, ranked_handlers, task, known)

  // Every handler preempts it, since a solution keeps the levels.
  levels_decide(other)
  prove every handler in ranked_handlers { preempts(other, handler, task) }
  prove every handler in ranked_handlers { harder.higher[harder.waiting..].has(handler) }
  prove every rival in unplaced {
    if known.has(rival.id) { preempts(other, rival, task) }
  }

  prove every rival in interrupters(unplaced, known) { harder.higher[harder.waiting..].has(rival) }

  prove every rival in easier.higher { harder.higher.has(rival) }

  analysis.fewer_rivals_are_no_worse(easier, harder, demoted)
  analysis.easier_rivals_keep_response(task, easier, harder, task.deadline)
}

spec fn is_stuck(
  unplaced: [Task],
  ranked_handlers: [Task],
  preemptors: [BitSet],
  blocking: Size,
) -> Bool {
  unplaced.size > 0 and every index in 0..unplaced.size {
    not can_be_lowest(unplaced, ranked_handlers, index, preemptors, blocking)
  }
}

proof fn all_preempt_blocker(
  all: [Task],
  placed: [Task],
  unplaced: [Task],
  ranked_handlers: [Task],
  preemptors: [BitSet],
  priority: Int,
) {
  require is_split(all, placed, unplaced, ranked_handlers), 0 <= priority < placed.size
  require are_all_forced(preemptors, all),
    is_stuck(unplaced, ranked_handlers, preemptors, placed[priority].cost)

  claim every rival in unplaced { is_forced(all, rival, placed[priority]) }

  parts_are_apart(all, placed, unplaced + ranked_handlers)
  blocker = placed[priority]
  prove every other: Settings {
    if is_solution(other, all) {
      every rival in unplaced { preempts(other, rival, blocker) }
    }
  } by {
    index = lowest_in(other, unplaced)
    if priority_in(other, unplaced[index]) < priority_in(other, blocker) {
      // It would have to wait for the blocker.
      solutions_lowest_fits(
        all,
        other,
        unplaced,
        ranked_handlers,
        index,
        preemptors,
        blocker.cost,
        [blocker],
      )
    } else if not preempts(other, unplaced[index], blocker) {
      // It would be blocked.
      solutions_lowest_fits(
        all,
        other,
        unplaced,
        ranked_handlers,
        index,
        preemptors,
        blocker.cost,
        [],
      )
    }
  }
}

proof fn known_preemptions_are_needed(
  tasks: [Task],
  all: [Task],
  found: Settings,
  preemptors: [BitSet],
) {
  require has_no_repeats(tasks), is_permutation(all, tasks), is_permutation(found.tasks, all)
  require are_all_forced(preemptors, all), are_all_known(preemptors, found.tasks, found.thresholds)
  require keeps_levels(found)

  claim has_no_needless_preemption(found, tasks)
  claim no_solution_needs_less(tasks, most_bytes(found, 0))

  prove every other: Settings {
    if is_solution(other, all) {
      has_preemptions_of(other, found) and most_bytes(found, 0) <= most_bytes(other, 0)
    }
  } by {
    levels_decide(other)

    // Each preemption is either forced or a handler's, so every solution has it.
    prove has_preemptions_of(other, found)
    more_preemptions_need_more_stack(found, other, 0, 0)
  }
}

// Any chain of `found` that starts at `lowest` or above is a chain of `other` too.
proof fn more_preemptions_need_more_stack(
  found: Settings,
  other: Settings,
  lowest: Int,
  other_lowest: Int,
) {
  require is_subset(found.tasks, other.tasks), has_preemptions_of(other, found)
  require 0 <= lowest <= found.tasks.size, 0 <= other_lowest
  require every p in lowest..found.tasks.size { other_lowest <= priority_in(other, found.tasks[p]) }

  claim most_bytes(found, lowest) <= most_bytes(other, other_lowest)
  decreases found.tasks.size - lowest

  if lowest < found.tasks.size {
    there = priority_in(other, found.tasks[lowest])
    more_preemptions_need_more_stack(found, other, lowest + 1, other_lowest)
    more_preemptions_need_more_stack(
      found,
      other,
      found.thresholds[lowest] + 1,
      other.thresholds[there] + 1,
    )
    chain.higher_chains_weigh_less(other, other_lowest, there)
  }
}
