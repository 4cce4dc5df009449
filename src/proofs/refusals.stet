// Each reason for a refusal rules out every setting.
part of search

// The lowest task's busy period would have to end.
proof fn overload_has_no_solution(tasks: [Task]) {
  require load.never_catches_up(tasks)

  claim not has_solution(tasks)

  prove work(tasks, 1) > 1
  prove every other: Settings { not is_solution(other, tasks) } by {
    if is_solution(other, tasks) {
      lowest = other.tasks[0]
      prove every jobs: Int, end: Int {
        not analysis.busy_period_ends(lowest, rivals_of(other, 0), jobs, end)
      } by {
        if 0 < end <= jobs * lowest.period { prove end.ceil_div(lowest.period) <= jobs }
      }
    }
  }
}

proof fn late_handler_has_no_solution(all: [Task], ranked_handlers: Settings) {
  require has_no_repeats(all), not meets_deadlines(ranked_handlers)
  require is_subset(ranked_handlers.tasks, all),
    are_handlers(ranked_handlers.tasks),
    keeps_levels(ranked_handlers)

  claim not has_solution(all)

  prove every other: Settings { not is_solution(other, all) } by {
    if is_solution(other, all) {
      prove every priority in 0..ranked_handlers.tasks.size {
        meets_deadline(ranked_handlers, priority)
      } by {
        solutions_handler_fits(all, other, ranked_handlers, priority)
      }
    }
  }
}

proof fn costly_task_has_no_solution(tasks: [Task], task: Task) {
  require tasks.has(task), task.cost > task.deadline

  claim not has_solution(tasks)

  prove every other: Settings { not is_solution(other, tasks) } by {
    if is_solution(other, tasks) {
      priority = priority_in(other, task)
      prove not analysis.job_responds_within(task, rivals_of(other, priority), 0, task.deadline)
    }
  }
}

proof fn stuck_has_no_solution(
  all: [Task],
  placed: [Task],
  unplaced: [Task],
  ranked_handlers: [Task],
  preemptors: [BitSet],
) {
  require is_split(all, placed, unplaced, ranked_handlers)
  require are_all_forced(preemptors, all), is_stuck(unplaced, ranked_handlers, preemptors, 0)

  claim not has_solution(all)

  prove every other: Settings { not is_solution(other, all) } by {
    if is_solution(other, all) {
      solutions_lowest_fits(
        all,
        other,
        unplaced,
        ranked_handlers,
        lowest_in(other, unplaced),
        preemptors,
        0,
        [],
      )
    }
  }
}
