import ./task_list { Task }

// A priority and a threshold for each task. A task's priority is its index in both lists, so 0 is
// the lowest, and no two tasks share one.
pub data Settings { tasks: List<Task>, thresholds: List<Size> }
  where thresholds.size == tasks.size,
    every priority in 0..thresholds.size { priority <= thresholds[priority] < thresholds.size }

// Whether a task of priority `rival` may interrupt one of priority `started`.
pub fn Settings.can_preempt(self, rival: Int, started: Int) -> Bool {
  require 0 <= started < @tasks.size

  rival > @thresholds[started]
}
