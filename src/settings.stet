import ./task_list { Task }

// A priority and a threshold for each task. A task's priority is its index in both lists, so 0 is
// the lowest, and no two tasks share one.
pub data Settings { tasks: List<Task>, thresholds: List<Size> }
  where thresholds.size == tasks.size,
    every priority in 0..thresholds.size { priority <= thresholds[priority] < thresholds.size }

// Whether a task of priority `rival` may interrupt one of priority `started`.
pub fn Settings.can_preempt(self, rival: Int, started: Int) -> Bool {
  require 0 <= started < @tasks.size

  rival > @thresholds[started]
}

// `whole` has `lower` at the bottom, and `upper` moved up above it.
pub spec fn is_stacked(whole: Settings, lower: Settings, upper: Settings) -> Bool {
  count = lower.tasks.size
  whole.tasks == lower.tasks + upper.tasks
    and (every low in 0..count { whole.thresholds[low] == lower.thresholds[low] })
    and every high in count..whole.tasks.size {
      whole.thresholds[high] == count + upper.thresholds[high - count]
    }
}

// Returns these settings with `upper` on top. No threshold here reaches any of upper's priorities.
pub fn Settings.below(self, upper: Settings) -> Settings {
  claim never panics
  claim is_stacked(result, self, upper)

  Settings {
    tasks: @tasks + upper.tasks,
    thresholds: @thresholds + upper.thresholds.map(threshold => Size(@tasks.size + threshold)),
  }
}

// Returns the priority of the longest lower task that this one can't preempt, if there's any.
pub fn Settings.blocker(self, priority: Size) -> Size? {
  require priority < @tasks.size

  claim if result is some(found) { found < priority <= @thresholds[found] }
  claim every lower in 0..priority {
    if priority <= @thresholds[lower] {
      result is some(found) and @tasks[lower].cost <= @tasks[found].cost
    }
  }

  var longest: Size? = none
  for lower in 0..priority {
    if @can_preempt(priority, lower) { continue }
    if longest is some(found) and @tasks[found].cost >= @tasks[lower].cost { continue }
    longest = lower
  }

  longest
}

// Returns how long a lower task that has already started can hold this one up.
pub fn Settings.blocking(self, priority: Size) -> Size {
  require priority < @tasks.size

  // It's the cost of the longest lower task that can't be preempted, and no more.
  claim every lower in 0..priority {
    if priority <= @thresholds[lower] { @tasks[lower].cost <= result }
  }

  claim result == 0 or any lower in 0..priority {
    priority <= @thresholds[lower] and @tasks[lower].cost == result
  }

  if @blocker(priority) is some(lower) { @tasks[lower].cost } else { 0 }
}
