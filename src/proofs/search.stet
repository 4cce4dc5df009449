// The terms and lemmas on the state of a round, which the other proofs of the search share.
//
// A proof's lists have no limit, but the code's hold at most `Size.max_items()`. So where a proof
// joins tasks and handlers into a list of rivals, it has to be told that they fit in one.
part of search

// The tasks above `task` that aren't known to preempt it, and those that are.
spec fn waiters(unplaced: [Task], task: Task, preemptors: BitSet) -> [Task] {
  unplaced.filter(rival => rival.id != task.id and not preemptors.has(rival.id))
}

spec fn interrupters(unplaced: [Task], preemptors: BitSet) -> [Task] {
  unplaced.filter(rival => preemptors.has(rival.id))
}

proof fn order_is_ignored(tasks: [Task], reordered: [Task]) {
  require has_no_repeats(tasks), is_permutation(reordered, tasks)

  claim is_subset(reordered, tasks) and is_subset(tasks, reordered)
  claim every other: Settings { is_solution(other, reordered) == is_solution(other, tasks) }
}

proof fn parts_are_apart(all: [Task], placed: [Task], unplaced: [Task]) {
  require has_no_repeats(all), is_permutation(placed + unplaced, all)

  claim is_subset(placed, all) and is_subset(unplaced, all)
  claim every task in placed {
    every rival in unplaced { task.id != rival.id }
  }
}

proof fn rest_is_sustainable(all: [Task], placed: [Task], unplaced: [Task]) {
  require is_sustainable(all), is_permutation(placed + unplaced, all)

  claim is_sustainable(unplaced)

  analysis.slice_is_sustainable(placed + unplaced, placed.size, placed.size + unplaced.size)
}

// Each of `all` is in just one of the three parts, and the handlers are the last.
spec fn is_split(all: [Task], placed: [Task], unplaced: [Task], ranked_handlers: [Task]) -> Bool {
  has_no_repeats(all)
    and all.size <= Size.max_items()
    and is_permutation(placed + (unplaced + ranked_handlers), all)
    and has_no_handler(placed)
    and has_no_handler(unplaced)
    and are_handlers(ranked_handlers)
}

proof fn round_is_split(
  by_deadline: [Task],
  placed: [Task],
  unplaced: [Task],
  ranked_handlers: [Task],
) {
  spec all = by_deadline + ranked_handlers

  require is_sustainable(all), has_no_repeats(all), all.size <= Size.max_items()
  require is_permutation(placed + unplaced, by_deadline),
    has_no_handler(by_deadline),
    are_handlers(ranked_handlers)

  claim is_split(all, placed, unplaced, ranked_handlers)
  claim is_sustainable(unplaced + ranked_handlers) and has_no_repeats(unplaced + ranked_handlers)
  claim is_subset(placed, all) and is_subset(unplaced, all)

  rest_is_sustainable(all, placed, unplaced + ranked_handlers)
}

proof fn rivals_are_sustainable(
  unplaced: [Task],
  ranked_handlers: [Task],
  index: Int,
  preemptors: BitSet,
) {
  require is_sustainable(unplaced + ranked_handlers), 0 <= index < unplaced.size

  claim is_sustainable([unplaced[index]])
  claim is_sustainable(
    waiters(unplaced, unplaced[index], preemptors)
      + interrupters(unplaced, preemptors)
      + ranked_handlers
  )

  analysis.slice_is_sustainable(unplaced + ranked_handlers, index, index + 1)

  prove every time: Int {
    if time >= 0 {
      work(
        waiters(unplaced, unplaced[index], preemptors)
          + interrupters(unplaced, preemptors)
          + ranked_handlers,
        time,
      ) <= work(unplaced + ranked_handlers, time)
    }
  }
}

spec fn is_by_deadline(tasks: [Task]) -> Bool {
  every j in 0..tasks.size {
    every i in 0..j { not goes_lower(tasks[i], tasks[j]) }
  }
}

// The task with the id `rival` is known to preempt the one with the id `started`.
spec fn is_known(preemptors: [BitSet], rival: Size, started: Size) -> Bool {
  started < preemptors.size and preemptors[started].has(rival)
}

// The rivals that a task has if it goes below all the others.
spec fn rivals_at_bottom(
  unplaced: [Task],
  ranked_handlers: [Task],
  task: Task,
  preemptors: BitSet,
  blocking: Size,
) -> Rivals {
  require unplaced.size + ranked_handlers.size <= Size.max_items()

  waiting = waiters(unplaced, task, preemptors)
  higher = waiting + interrupters(unplaced, preemptors) + ranked_handlers
  Rivals { blocking, higher, waiting: waiting.size }
}

spec fn can_be_lowest(
  unplaced: [Task],
  ranked_handlers: [Task],
  index: Int,
  preemptors: [BitSet],
  blocking: Size,
) -> Bool {
  unplaced.size + ranked_handlers.size <= Size.max_items()
    and unplaced.get(index) is some(task)
    and task.id < preemptors.size
    and responds_within(
      task,
      rivals_at_bottom(unplaced, ranked_handlers, task, preemptors[task.id], blocking),
      task.deadline,
    )
}

proof fn lowest_waits_for_all(
  unplaced: [Task],
  ranked_handlers: [Task],
  index: Int,
  preemptors: [BitSet],
  blocking: Size,
) {
  require has_no_repeats(unplaced), 0 <= index < unplaced.size
  require unplaced[index].deadline < blocking + work(unplaced, 1) + work(ranked_handlers, 1)

  claim not can_be_lowest(unplaced, ranked_handlers, index, preemptors, blocking)

  if can_be_lowest(unplaced, ranked_handlers, index, preemptors, blocking) {
    task = unplaced[index]
    known = preemptors[task.id]
    rivals = rivals_at_bottom(unplaced, ranked_handlers, task, known, blocking)
    analysis.subset_works_less(
      unplaced,
      waiters(unplaced, task, known) + interrupters(unplaced, known) + [task],
      0,
      1,
    )
    analysis.first_job_waits_for_all(task, rivals, task.deadline)
  }
}

// The lowest part of the settings for `count` tasks. A threshold that's still rising is at the top.
spec fn is_partial(placed: [Task], thresholds: [Size], count: Int) -> Bool {
  thresholds.size == placed.size and every priority, threshold in thresholds {
    priority <= threshold and (threshold < placed.size or threshold == count - 1)
  }
}

// Each preemption that the thresholds allow among these tasks is a handler's, or a known one.
spec fn are_all_known(preemptors: [BitSet], placed: [Task], thresholds: [Size]) -> Bool {
  thresholds.size == placed.size and every low, started in placed {
    every high in thresholds[low] + 1..placed.size {
      placed[high].is_handler() or is_known(preemptors, placed[high].id, started.id)
    }
  }
}

// A task whose threshold has stopped is known to be preempted by all that are left.
spec fn stopped_are_preempted(
  preemptors: [BitSet],
  placed: [Task],
  thresholds: [Size],
  unplaced: [Task],
) -> Bool {
  thresholds.size == placed.size and every low, started in placed {
    if thresholds[low] < placed.size {
      every rival in unplaced { is_known(preemptors, rival.id, started.id) }
    }
  }
}

// The blockers are the placed tasks whose thresholds are still rising, once each.
spec fn are_the_rising(
  blockers: [Blocker],
  placed: [Task],
  thresholds: [Size],
  count: Int,
) -> Bool {
  (every blocker in blockers {
    placed.get(blocker.priority) is some(task)
      and blocker.cost == task.cost
      and thresholds.get(blocker.priority) is some(threshold)
      and threshold == count - 1
      and blockers.count_of(blocker) == 1
  })
    and every low, threshold in thresholds {
      if threshold >= placed.size {
        any blocker in blockers { blocker.priority == low }
      }
    }
}

proof fn others_keep_rising(
  blockers: [Blocker],
  rest: [Blocker],
  placed: [Task],
  thresholds: [Size],
  count: Size,
) {
  require are_the_rising(blockers, placed, thresholds, count), thresholds.size == placed.size
  require blockers.size > 0,
    0 < placed.size <= count,
    is_permutation(rest + [blockers[0]], blockers)

  claim are_the_rising(
    rest,
    placed,
    thresholds.with_item_at(blockers[0].priority, Size(placed.size - 1)),
    count,
  )
}
