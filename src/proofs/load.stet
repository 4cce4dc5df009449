// The exact fraction that `is_overloaded` adds up bounds the work that the tasks can release.
part of load

// The work before `time` is the fraction `busy / total` of it, give or take a job of each task.
spec fn has_load_at(tasks: [Task], busy: Int, total: Int, time: Int) -> Bool {
  busy * time <= total * work(tasks, time) <= busy * (time + max_ticks)
}

spec fn has_load(tasks: [Task], busy: Int, total: Int) -> Bool {
  total > 0 and every time: Int { has_load_at(tasks, busy, total, time) }
}

proof fn add_to_load(tasks: [Task], task: Task, busy: Int, total: Int) {
  require has_load(tasks, busy, total)

  claim has_load(tasks + [task], busy * task.period + total * task.cost, total * task.period)

  prove every time: Int {
    has_load_at(tasks + [task], busy * task.period + total * task.cost, total * task.period, time)
  } by {
    jobs = time.ceil_div(task.period)
    prove work(tasks + [task], time) == work(tasks, time) + jobs * task.cost
    scale_bounds(time, jobs * task.period, time + max_ticks, total * task.cost)
  }
}

proof fn scale_bounds(low: Int, value: Int, high: Int, factor: Int) {
  require low <= value <= high, factor >= 0

  claim low * factor <= value * factor <= high * factor
}
