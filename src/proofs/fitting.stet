// A round that finds no new preemption gives settings that meet every deadline.
part of search

spec fn knows_all_of(preemptors: [BitSet], earlier: [BitSet]) -> Bool {
  every rival: Size, started: Size {
    if is_known(earlier, rival, started) { is_known(preemptors, rival, started) }
  }
}

// The round may end with these settings, and have found no preemption but the `earlier` ones.
spec fn may_end_with(
  final: Settings,
  all: [Task],
  earlier: [BitSet],
  placed: [Task],
  thresholds: [Size],
) -> Bool {
  is_permutation(final.tasks, all)
    and are_all_known(earlier, final.tasks, final.thresholds)
    and thresholds.size == placed.size
    and placed.size <= final.tasks.size
    and every p, task in placed {
      final.tasks[p] == task and final.thresholds[p] <= thresholds[p]
    }
}

spec fn placed_will_fit(
  all: [Task],
  earlier: [BitSet],
  placed: [Task],
  thresholds: [Size],
) -> Bool {
  opaque

  every final: Settings {
    if may_end_with(final, all, earlier, placed, thresholds) {
      every priority in 0..placed.size { meets_deadline(final, priority) }
    }
  }
}

// No placed task whose threshold is still rising costs more than `blocking`.
spec fn blocks_at_most(placed: [Task], thresholds: [Size], blocking: Int) -> Bool {
  thresholds.size == placed.size and every low, task in placed {
    if thresholds[low] >= placed.size { task.cost <= blocking }
  }
}

proof fn next_will_fit(
  all: [Task],
  earlier: [BitSet],
  placed: [Task],
  thresholds: [Size],
  unplaced: [Task],
  ranked_handlers: [Task],
  index: Int,
  preemptors: [BitSet],
  blocking: Size,
) {
  require is_split(all, placed, unplaced, ranked_handlers)
  require placed_will_fit(all, earlier, placed, thresholds), knows_all_of(preemptors, earlier)
  require blocks_at_most(placed, thresholds, blocking)
  require can_be_lowest(unplaced, ranked_handlers, index, preemptors, blocking)

  claim placed_will_fit(
    all,
    earlier,
    placed + [unplaced[index]],
    thresholds + [Size(placed.size + unplaced.size - 1)],
  )

  task = unplaced[index]
  prove every final: Settings {
    if may_end_with(
      final,
      all,
      earlier,
      placed + [task],
      thresholds + [Size(placed.size + unplaced.size - 1)],
    ) {
      may_end_with(final, all, earlier, placed, thresholds) and meets_deadline(final, placed.size)
    }
  } by {
    order_is_ignored(all, final.tasks)
    prove may_end_with(final, all, earlier, placed, thresholds)
    prove final.tasks[placed.size] == task
    fits_as_tested(final, placed.size, unplaced, ranked_handlers, index, preemptors, blocking)
  }
}

// A task meets its deadline if it has no rivals but those that the search tested it with.
proof fn fits_as_tested(
  final: Settings,
  priority: Size,
  unplaced: [Task],
  ranked_handlers: [Task],
  index: Int,
  preemptors: [BitSet],
  blocking: Size,
) {
  require can_be_lowest(unplaced, ranked_handlers, index, preemptors, blocking),
    has_no_repeats(final.tasks)
  require priority < final.tasks.size, final.tasks[priority] == unplaced[index]
  require every high in priority..final.tasks.size {
    (unplaced + ranked_handlers).has(final.tasks[high])
  }

  require has_no_handler(unplaced)
  require are_all_known(preemptors, final.tasks, final.thresholds)
  require rivals_of(final, priority).blocking <= blocking

  claim meets_deadline(final, priority)

  task = unplaced[index]
  easier = rivals_of(final, priority)
  harder = rivals_at_bottom(unplaced, ranked_handlers, task, preemptors[task.id], blocking)
  prove harder.higher[harder.waiting..]
    == interrupters(unplaced, preemptors[task.id]) + ranked_handlers
  prove every rival in easier.higher { harder.higher.has(rival) }

  analysis.fewer_rivals_are_no_worse(easier, harder, [])
  analysis.easier_rivals_keep_response(task, easier, harder, task.deadline)
}
