part of search

// The tasks above `task` that aren't known to preempt it, and those that are.
spec fn waiters(unplaced: [Task], task: Task, preemptors: BitSet) -> [Task] {
  unplaced.filter(rival => rival.id != task.id and not preemptors.has(rival.id))
}

spec fn interrupters(unplaced: [Task], preemptors: BitSet) -> [Task] {
  unplaced.filter(rival => preemptors.has(rival.id))
}

proof fn rest_is_sustainable(all: [Task], placed: [Task], unplaced: [Task]) {
  require is_sustainable(all), is_permutation(placed + unplaced, all)

  claim is_sustainable(unplaced)

  analysis.reordering_is_sustainable(all, placed + unplaced)
  analysis.slice_is_sustainable(placed + unplaced, placed.size, placed.size + unplaced.size)
  prove (placed + unplaced)[placed.size..placed.size + unplaced.size] == unplaced
}

proof fn rivals_are_sustainable(unplaced: [Task], index: Int, preemptors: BitSet) {
  require is_sustainable(unplaced), 0 <= index < unplaced.size

  claim is_sustainable([unplaced[index]])
  claim is_sustainable(
    waiters(unplaced, unplaced[index], preemptors) + interrupters(unplaced, preemptors)
  )

  analysis.slice_is_sustainable(unplaced, index, index + 1)
  prove unplaced[index..index + 1] == [unplaced[index]]
  prove every time: Int {
    if time >= 0 {
      work(
        waiters(unplaced, unplaced[index], preemptors) + interrupters(unplaced, preemptors),
        time,
      ) <= work(unplaced, time)
    }
  }
}
