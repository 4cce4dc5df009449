// A Plan is settings that have passed the analysis. It's all that the program ever proposes, so a
// mistake in the search can't put a late task in a meter.
import ./analysis { Rivals, is_sustainable, responds_within }
import ./chain { Chain }
import ./settings { Settings }
import ./task_list { Task }

pub type Plan {
  pub readonly settings: Settings,
  pub readonly responses: List<Int>,  // each priority's worst response time
  pub readonly heaviest: Chain,
}
  claim @responses.size == @settings.tasks.size
  claim every priority, task in @settings.tasks {
    @responses[priority] <= task.deadline
      and responds_within(task, rivals_of(@settings, priority), @responses[priority])
      and not responds_within(task, rivals_of(@settings, priority), @responses[priority] - 1)
  }

  claim chain.is_chain(@settings, @heaviest.priorities)
  claim @heaviest.bytes == chain.weight(@settings, @heaviest.priorities)
  claim @heaviest.bytes == chain.most_bytes(@settings, 0)

pub spec fn meets_deadline(settings: Settings, priority: Int) -> Bool {
  settings.tasks.get(priority) is some(task)
    and responds_within(task, rivals_of(settings, priority), task.deadline)
}

pub spec fn meets_deadlines(settings: Settings) -> Bool {
  every priority in 0..settings.tasks.size { meets_deadline(settings, priority) }
}

pub spec fn is_late(settings: Settings, task: Task) -> Bool {
  any priority, other in settings.tasks { other == task and not meets_deadline(settings, priority) }
}

// Returns none if a task can miss its deadline.
pub fn check(take settings: Settings, max_steps: Size) -> Plan? {
  proved require is_sustainable(settings.tasks)

  // No sum of times overflows. The stack sizes of over 2^31 tasks could.
  claim never panics except [chain.heaviest]
  claim if succeeds and result is some(plan) { plan.settings == old settings }
  claim if succeeds { (result is not none) == meets_deadlines(old settings) }

  var responses = List<Int>()
  for priority, task in settings.tasks {
    proof analysis.slice_is_sustainable(settings.tasks, priority, priority + 1)
    proof analysis.slice_is_sustainable(settings.tasks, priority + 1, settings.tasks.size)
    responses.push(try analysis.response_time(task, rivals_of(settings, priority), max_steps))
  }

  prove every priority in 0..settings.tasks.size { meets_deadline(settings, priority) } by {
    task = settings.tasks[priority]
    analysis.longer_response_holds(
      task,
      rivals_of(settings, priority),
      responses[priority],
      task.deadline,
    )
  }

  heaviest = chain.heaviest(settings)
  Plan { settings, responses, heaviest }
}

// Returns every handler that can miss its deadline, the most urgent first.
pub fn late_handlers(ranked_handlers: Settings, max_steps: Size) -> List<Task> {
  proved require is_sustainable(ranked_handlers.tasks)

  claim never panics
  claim terminates
  claim if succeeds { result.is_empty() == meets_deadlines(ranked_handlers) }
  claim if succeeds {
    every priority, handler in ranked_handlers.tasks {
      meets_deadline(ranked_handlers, priority) or result.has(handler)
    }
  }

  claim if succeeds {
    every handler in result { is_late(ranked_handlers, handler) }
  }

  var late = List<Task>()
  for priority, handler in reverse ranked_handlers.tasks {
    invariant every high in priority..ranked_handlers.tasks.size {
      meets_deadline(ranked_handlers, high) or late.has(ranked_handlers.tasks[high])
    }

    proof analysis.slice_is_sustainable(ranked_handlers.tasks, priority, priority + 1)
    proof analysis.slice_is_sustainable(
      ranked_handlers.tasks,
      priority + 1,
      ranked_handlers.tasks.size,
    )
    if analysis.response_time(handler, rivals_of(ranked_handlers, priority), max_steps) is none {
      late.push(handler)
    }
  }

  late
}

pub fn rivals_of(settings: Settings, priority: Size) -> Rivals {
  require priority < settings.tasks.size

  claim never panics
  claim terminates

  // No lower task that can block is overlooked, and nor is any higher task.
  claim every lower in 0..priority {
    if priority <= settings.thresholds[lower] { settings.tasks[lower].cost <= result.blocking }
  }

  claim result.blocking == settings.blocking(priority)
  claim result.higher == settings.tasks[priority + 1..]
  claim result.higher[result.waiting..] == settings.tasks[settings.thresholds[priority] + 1..]

  Rivals {
    blocking: settings.blocking(priority),
    higher: settings.tasks[priority + 1..],
    waiting: settings.thresholds[priority] - priority,
  }
}
