// Of the tasks that could take a priority, the search gives it to the one that goes lowest.
part of search

proof fn next_breaks_ties(
  all: [Task],
  placed: [Task],
  thresholds: [Size],
  unplaced: [Task],
  ranked_handlers: [Task],
  index: Int,
  preemptors: [BitSet],
  blocking: Size,
) {
  require is_split(all, placed, unplaced, ranked_handlers)
  require are_all_forced(preemptors, all), is_by_deadline(unplaced), 0 <= index < unplaced.size
  require thresholds.size == placed.size, breaks_ties(all, placed, thresholds)
  require blocking == 0
    or any low, task in placed { task.cost == blocking and thresholds[low] >= placed.size }
  require every later in index + 1..unplaced.size {
    not can_be_lowest(unplaced, ranked_handlers, later, preemptors, blocking)
  }

  claim breaks_ties(
    all,
    placed + [unplaced[index]],
    thresholds + [Size(placed.size + unplaced.size - 1)],
  )

  longer = placed + [unplaced[index]]
  prove every other: Settings, priority: Size {
    if is_solution(other, all)
        and priority < longer.size
        and not longer[priority].is_handler()
        and agrees_below(
          other,
          longer,
          thresholds + [Size(placed.size + unplaced.size - 1)],
          priority,
        ) {
      not goes_lower(other.tasks[priority], longer[priority])
    }
  } by {
    if priority == placed.size {
      next_of_solution_fits(all, other, placed, unplaced, ranked_handlers, preemptors, blocking)
    }
  }
}

// If a solution has these tasks at the bottom, the search would accept the one that it has next.
proof fn next_of_solution_fits(
  all: [Task],
  other: Settings,
  placed: [Task],
  unplaced: [Task],
  ranked_handlers: [Task],
  preemptors: [BitSet],
  blocking: Size,
) {
  require is_split(all, placed, unplaced, ranked_handlers), unplaced.size > 0
  require are_all_forced(preemptors, all), is_solution(other, all), placed.size < other.tasks.size
  require every low, task in placed { other.tasks[low] == task }
  require blocking <= rivals_of(other, placed.size).blocking

  claim unplaced[lowest_in(other, unplaced)] == other.tasks[placed.size]
  claim can_be_lowest(unplaced, ranked_handlers, lowest_in(other, unplaced), preemptors, blocking)

  parts_are_apart(all, placed, unplaced + ranked_handlers)
  levels_decide(other)
  order_is_ignored(all, other.tasks)
  index = lowest_in(other, unplaced)
  prove placed.size <= priority_in(other, unplaced[index]) < other.tasks.size
  prove not other.tasks[placed.size].is_handler()
  prove (placed + (unplaced + ranked_handlers)).has(other.tasks[placed.size])
  solutions_lowest_fits(all, other, unplaced, ranked_handlers, index, preemptors, blocking, [])
}
