// Every solution runs the handlers alike, so they can be checked alone and then put on top.
part of search

proof fn levels_decide(settings: Settings) {
  require keeps_levels(settings)

  claim every handler in settings.tasks {
    every other in settings.tasks {
      if goes_first(handler, other) {
        priority_in(settings, other) < priority_in(settings, handler)
          and preempts(settings, handler, other) == interrupts(handler, other)
      }
    }
  }
}

// In a solution, a handler has all the rivals that it has among the handlers alone.
proof fn solutions_handler_fits(
  all: [Task],
  other: Settings,
  ranked_handlers: Settings,
  priority: Size,
) {
  require has_no_repeats(all), is_solution(other, all), priority < ranked_handlers.tasks.size
  require is_subset(ranked_handlers.tasks, all),
    are_handlers(ranked_handlers.tasks),
    keeps_levels(ranked_handlers)

  claim meets_deadline(ranked_handlers, priority)

  levels_decide(other)
  handler = ranked_handlers.tasks[priority]
  prove every rival in ranked_handlers.tasks { other.tasks.has(rival) }
  easier = rivals_of(ranked_handlers, priority)
  harder = rivals_of(other, priority_in(other, handler))
  prove every rival in easier.higher { harder.higher.has(rival) }

  // Those that are listed later on its level can block it there too.
  prove every low in 0..priority {
    if priority <= ranked_handlers.thresholds[low] {
      ranked_handlers.tasks[low].cost <= harder.blocking
    }
  }

  analysis.fewer_rivals_are_no_worse(easier, harder, [])
  analysis.easier_rivals_keep_response(handler, easier, harder, handler.deadline)
}

// Whatever the tasks' settings are, the handlers run above them as they do alone.
proof fn handlers_go_on_top(whole: Settings, lower: Settings, ranked_handlers: Settings) {
  require is_stacked(whole, lower, ranked_handlers), has_no_handler(lower.tasks)
  require are_handlers(ranked_handlers.tasks),
    keeps_levels(ranked_handlers),
    meets_deadlines(ranked_handlers)

  claim keeps_levels(whole)
  claim every priority in lower.tasks.size..whole.tasks.size { meets_deadline(whole, priority) }
}

proof fn stacking_keeps_ties(
  all: [Task],
  whole: Settings,
  lower: Settings,
  ranked_handlers: Settings,
) {
  require is_stacked(whole, lower, ranked_handlers), are_handlers(ranked_handlers.tasks)
  require breaks_ties(all, lower.tasks, lower.thresholds)

  claim breaks_ties(all, whole.tasks, whole.thresholds)
}
