// What it means for settings to work, and to be the best that do. Only claims use these terms.
import ./chain { most_bytes }
import ./handlers { keeps_levels }
import ./plan { meets_deadlines }
import ./settings { Settings }
import ./task_list { Task }

// The settings have each task and handler once, leave the handlers as they're listed, and pass the
// deadline analysis.
pub spec fn is_solution(settings: Settings, tasks: [Task]) -> Bool {
  is_permutation(settings.tasks, tasks) and keeps_levels(settings) and meets_deadlines(settings)
}

pub spec fn has_solution(tasks: [Task]) -> Bool {
  any settings: Settings { is_solution(settings, tasks) }
}

pub spec fn priority_in(settings: Settings, task: Task) -> Int {
  opaque

  claim 0 <= result <= settings.tasks.size
  claim if settings.tasks.has(task) { result < settings.tasks.size }
  claim if result < settings.tasks.size { settings.tasks[result] == task }

  settings.tasks.find(task) else settings.tasks.size
}

pub spec fn preempts(settings: Settings, rival: Task, started: Task) -> Bool {
  settings.thresholds.get(priority_in(settings, started)) is some(threshold)
    and threshold < priority_in(settings, rival)
}

// Wherever one task can preempt another under `settings`, it can under `other` too.
pub spec fn has_preemptions_of(other: Settings, settings: Settings) -> Bool {
  every low, started in settings.tasks {
    every high in settings.thresholds[low] + 1..settings.tasks.size {
      preempts(other, settings.tasks[high], started)
    }
  }
}

pub spec fn has_no_needless_preemption(settings: Settings, tasks: [Task]) -> Bool {
  every other: Settings {
    if is_solution(other, tasks) { has_preemptions_of(other, settings) }
  }
}

pub spec fn no_solution_needs_less(tasks: [Task], bytes: Int) -> Bool {
  every other: Settings {
    if is_solution(other, tasks) { bytes <= most_bytes(other, 0) }
  }
}

pub spec fn goes_lower(task: Task, other: Task) -> Bool {
  task.deadline > other.deadline or (task.deadline == other.deadline and task.id > other.id)
}

// Below this priority, `other` has the same tasks, and none of their thresholds stops sooner.
pub spec fn agrees_below(
  other: Settings,
  order: [Task],
  thresholds: [Size],
  priority: Size,
) -> Bool {
  priority < other.tasks.size
    and priority <= min(order.size, thresholds.size)
    and every low in 0..priority {
      other.tasks[low] == order[low] and other.thresholds[low] >= min(thresholds[low], priority)
    }
}

// No solution that agrees below a priority gives it to a task that should go lower. Handlers go by
// their levels instead.
pub spec fn breaks_ties(tasks: [Task], order: [Task], thresholds: [Size]) -> Bool {
  opaque

  every other: Settings, priority: Size {
    if is_solution(other, tasks)
        and priority < order.size
        and not order[priority].is_handler()
        and agrees_below(other, order, thresholds, priority) {
      not goes_lower(other.tasks[priority], order[priority])
    }
  }
}
