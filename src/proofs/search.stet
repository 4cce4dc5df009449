// The terms for the state of a round, which the other proofs of the search share.
part of search

// The tasks above `task` that aren't known to preempt it, and those that are.
spec fn waiters(unplaced: [Task], task: Task, preemptors: BitSet) -> [Task] {
  unplaced.filter(rival => rival.id != task.id and not preemptors.has(rival.id))
}

spec fn interrupters(unplaced: [Task], preemptors: BitSet) -> [Task] {
  unplaced.filter(rival => preemptors.has(rival.id))
}

proof fn rest_is_sustainable(all: [Task], placed: [Task], unplaced: [Task]) {
  require is_sustainable(all), is_permutation(placed + unplaced, all)

  claim is_sustainable(unplaced)

  analysis.slice_is_sustainable(placed + unplaced, placed.size, placed.size + unplaced.size)
}

proof fn rivals_are_sustainable(unplaced: [Task], index: Int, preemptors: BitSet) {
  require is_sustainable(unplaced), 0 <= index < unplaced.size

  claim is_sustainable([unplaced[index]])
  claim is_sustainable(
    waiters(unplaced, unplaced[index], preemptors) + interrupters(unplaced, preemptors)
  )

  analysis.slice_is_sustainable(unplaced, index, index + 1)
  prove every time: Int {
    if time >= 0 {
      work(
        waiters(unplaced, unplaced[index], preemptors) + interrupters(unplaced, preemptors),
        time,
      ) <= work(unplaced, time)
    }
  }
}

spec fn is_by_deadline(tasks: [Task]) -> Bool {
  every j in 0..tasks.size {
    every i in 0..j { not goes_lower(tasks[i], tasks[j]) }
  }
}

// The task with the id `rival` is known to preempt the one with the id `started`.
spec fn is_known(preemptors: [BitSet], rival: Size, started: Size) -> Bool {
  started < preemptors.size and preemptors[started].has(rival)
}

// The rivals that a task has if it goes below all the others.
spec fn rivals_at_bottom(
  unplaced: [Task],
  task: Task,
  preemptors: BitSet,
  blocking: Size,
) -> Rivals {
  require unplaced.size <= 1 << 48

  waiting = waiters(unplaced, task, preemptors)
  Rivals { blocking, higher: waiting + interrupters(unplaced, preemptors), waiting: waiting.size }
}

spec fn can_be_lowest(unplaced: [Task], index: Int, preemptors: [BitSet], blocking: Size) -> Bool {
  unplaced.size <= 1 << 48
    and unplaced.get(index) is some(task)
    and task.id < preemptors.size
    and responds_within(
      task,
      rivals_at_bottom(unplaced, task, preemptors[task.id], blocking),
      task.deadline,
    )
}

proof fn lowest_waits_for_all(unplaced: [Task], index: Int, preemptors: [BitSet], blocking: Size) {
  require has_no_repeats(unplaced), 0 <= index < unplaced.size
  require unplaced[index].deadline < blocking + work(unplaced, 1)

  claim not can_be_lowest(unplaced, index, preemptors, blocking)

  if can_be_lowest(unplaced, index, preemptors, blocking) {
    task = unplaced[index]
    rivals = rivals_at_bottom(unplaced, task, preemptors[task.id], blocking)
    analysis.subset_works_less(unplaced, rivals.higher + [task], 0, 1)
    analysis.first_job_waits_for_all(task, rivals, task.deadline)
  }
}

// The lowest part of the settings for `count` tasks. A threshold that's still rising is at the top.
spec fn is_partial(placed: [Task], thresholds: [Size], count: Int) -> Bool {
  thresholds.size == placed.size and every priority, threshold in thresholds {
    priority <= threshold and (threshold < placed.size or threshold == count - 1)
  }
}

// Each preemption that the thresholds allow among these tasks is a known one.
spec fn are_all_known(preemptors: [BitSet], placed: [Task], thresholds: [Size]) -> Bool {
  thresholds.size == placed.size and every low, started in placed {
    every high in thresholds[low] + 1..placed.size {
      is_known(preemptors, placed[high].id, started.id)
    }
  }
}

// A task whose threshold has stopped is known to be preempted by all that are left.
spec fn stopped_are_preempted(
  preemptors: [BitSet],
  placed: [Task],
  thresholds: [Size],
  unplaced: [Task],
) -> Bool {
  thresholds.size == placed.size and every low, started in placed {
    if thresholds[low] < placed.size {
      every rival in unplaced { is_known(preemptors, rival.id, started.id) }
    }
  }
}

// The blockers are the placed tasks whose thresholds are still rising, once each.
spec fn are_the_rising(
  blockers: [Blocker],
  placed: [Task],
  thresholds: [Size],
  count: Int,
) -> Bool {
  (every blocker in blockers {
    placed.get(blocker.priority) is some(task)
      and blocker.cost == task.cost
      and thresholds.get(blocker.priority) is some(threshold)
      and threshold == count - 1
      and blockers.count_of(blocker) == 1
  })
    and every low, threshold in thresholds {
      if threshold >= placed.size {
        any blocker in blockers { blocker.priority == low }
      }
    }
}

proof fn others_keep_rising(
  blockers: [Blocker],
  rest: [Blocker],
  placed: [Task],
  thresholds: [Size],
  count: Size,
) {
  require are_the_rising(blockers, placed, thresholds, count), thresholds.size == placed.size
  require blockers.size > 0,
    0 < placed.size <= count,
    is_permutation(rest + [blockers[0]], blockers)

  claim are_the_rising(
    rest,
    placed,
    thresholds.with_item_at(blockers[0].priority, Size(placed.size - 1)),
    count,
  )
}
