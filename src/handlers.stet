// Interrupt handlers. Their levels act just like fixed priorities and thresholds, above all of the
// tasks'. So once they're ranked, the analysis, the chain and the kernel treat them as tasks.
import ./analysis { has_no_repeats }
import ./chain
import ./settings { Settings }
import ./task_list { Task }

// A handler preempts any task, and any handler of a lower level.
pub spec fn interrupts(handler: Task, other: Task) -> Bool {
  handler.level is some(level) and if other.level is some(lower) { lower < level } else { true }
}

// Of those that are waiting on one level, the first listed goes first.
pub spec fn goes_first(handler: Task, other: Task) -> Bool {
  interrupts(handler, other)
    or (handler.is_handler() and handler.level == other.level and handler.id < other.id)
}

// The priorities and thresholds make every handler run as it's listed.
pub spec fn keeps_levels(settings: Settings) -> Bool {
  opaque

  every high, higher in settings.tasks {
    every low in 0..high {
      if higher.is_handler() or settings.tasks[low].is_handler() {
        goes_first(higher, settings.tasks[low])
          and (high > settings.thresholds[low]) == interrupts(higher, settings.tasks[low])
      }
    }
  }
}

pub spec fn are_handlers(tasks: [Task]) -> Bool {
  every task in tasks { task.is_handler() }
}

pub spec fn has_no_handler(tasks: [Task]) -> Bool {
  every task in tasks { not task.is_handler() }
}

// Gives the handlers priorities by level, and on each level the first listed is highest. Each one's
// threshold is the top of its level, so only a higher level preempts it.
pub fn rank(handlers: [Task]) -> Settings {
  proved require are_handlers(handlers), has_no_repeats(handlers)

  claim never panics
  claim is_permutation(result.tasks, handlers) and keeps_levels(result)

  ranked = handlers.sorted_by(handler => (urgency(handler), -handler.id))
  var thresholds = List.filled_by(ranked.size, priority => Size(priority))
  for priority in reverse 1..ranked.size {
    invariant every low in 0..priority - 1 { thresholds[low] == low }
    invariant every low in max(priority - 1, 0)..ranked.size {
      is_top_of_level(ranked, low, thresholds[low])
    }

    if ranked[priority - 1].level == ranked[priority].level {
      thresholds[priority - 1] = thresholds[priority]
    }
  }

  Settings { tasks: ranked, thresholds }
}

spec fn is_top_of_level(ranked: [Task], priority: Int, top: Int) -> Bool {
  0 <= priority <= top < ranked.size
    and ranked[top].level == ranked[priority].level
    and (top + 1 == ranked.size or ranked[top + 1].level != ranked[top].level)
}

// A task runs below every level.
fn urgency(task: Task) -> Int { task.level else -1 }

// No task goes ahead of a handler or holds it off, and it's only ever blocked by one that's listed
// later on its own level.
pub proof fn no_threshold_delays_a_handler(settings: Settings, priority: Size) {
  require keeps_levels(settings), priority < settings.tasks.size
  require settings.tasks[priority].is_handler()

  spec handler = settings.tasks[priority]
  claim every other, task in settings.tasks {
    if not task.is_handler() { other < priority and settings.can_preempt(priority, other) }
  }

  claim settings.blocking(priority) == 0 or any other in settings.tasks {
    other.level == handler.level
      and other.id > handler.id
      and other.cost == settings.blocking(priority)
  }
}

// `frames` are the priorities on the stack, from the bottom up. A task is on one whose threshold it
// exceeds, and a handler is on anything that its level lets it preempt.
pub proof fn no_nesting_is_heavier(settings: Settings, frames: [Size]) {
  require keeps_levels(settings), every priority in frames { priority < settings.tasks.size }
  require every i in 1..frames.size {
    settings.can_preempt(frames[i], frames[i - 1])
      or interrupts(settings.tasks[frames[i]], settings.tasks[frames[i - 1]])
  }

  claim chain.weight(settings, frames) <= chain.most_bytes(settings, 0)

  chain.fits_in_most_bytes(settings, frames, 0)
}
