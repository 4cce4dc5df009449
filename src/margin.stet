// Room for the costs to grow.
part proofs/margin

import ./analysis { Rivals, busy_period_ends, delay, responds_within, work }
import ./chain { most_bytes }
import ./handlers { keeps_levels }
import ./plan { Plan, meets_deadline, meets_deadlines, rivals_of }
import ./search { Impossible }
import ./settings { Settings }
import ./solution { breaks_ties, has_no_needless_preemption, is_solution }
import ./task_list { Task, TaskList, Ticks }

pub type Percent = Int where 1 <= it <= 100

// Whether a plan's settings would still meet every deadline if the costs grew by `percent`.
pub data Growth { percent: Percent, fits: Bool }

// `grown` is the task with the least whole cost that's at least `percent` more.
spec fn is_grown(grown: Task, task: Task, percent: Percent) -> Bool {
  grown == Task { ..task, cost: grown.cost }
    and 100 * (grown.cost - 1) < (100 + percent) * task.cost <= 100 * grown.cost
}

spec fn are_grown(grown: [Task], tasks: [Task], percent: Percent) -> Bool {
  grown.size == tasks.size and every index, task in tasks { is_grown(grown[index], task, percent) }
}

// `grown` has the same priorities and thresholds, and the grown costs.
spec fn grows_into(settings: Settings, grown: Settings, percent: Percent) -> Bool {
  are_grown(grown.tasks, settings.tasks, percent) and grown.thresholds == settings.thresholds
}

// Under these settings, no task or handler misses its deadline with the grown costs.
pub spec fn has_room(settings: Settings, percent: Percent) -> Bool {
  any grown: Settings {
    grows_into(settings, grown, percent) and meets_deadlines(grown)
  }
}

// Any solution that has the room needs more stack than `bytes`.
pub spec fn room_needs_more(tasks: [Task], percent: Percent, bytes: Int) -> Bool {
  every other: Settings {
    if is_solution(other, tasks) and has_room(other, percent) { most_bytes(other, 0) > bytes }
  }
}

// These settings are the ones that the usual rules choose for the grown list.
pub spec fn is_best_once_grown(settings: Settings, tasks: [Task], percent: Percent) -> Bool {
  any grown: Settings, grown_list: List<Task> {
    grows_into(settings, grown, percent)
      and are_grown(grown_list, tasks, percent)
      and has_no_needless_preemption(grown, grown_list)
      and breaks_ties(grown_list, grown.tasks, grown.thresholds)
  }
}

// Returns a plan of the costs as listed, under the settings that the search chooses for the grown
// list. Returns none if no setting suits the grown list within `max_bytes` of stack.
pub fn plan_with_room(list: TaskList, percent: Percent, max_bytes: Int, max_steps: Size) -> Plan? {
  claim never panics except [chain.heaviest, search.Search.add_preemptors]
  claim terminates
  claim if succeeds and result is none { room_needs_more(list.tasks, percent, max_bytes) }
  claim if succeeds and result is some(roomy) {
    is_solution(roomy.settings, list.tasks)
      and has_room(roomy.settings, percent)
      and is_best_once_grown(roomy.settings, list.tasks, percent)
      and roomy.heaviest.bytes <= max_bytes
  }

  grown = try grow(list.tasks, percent)
  proof room_solves_grown_list(list.tasks, grown, percent)

  // With `:grown`, a cost that's now past its deadline doesn't cut the search short. So if the
  // analysis gives up on such a list, the margin is in doubt, as NOTES.md requires.
  found = search.fewest_preemptions(grown, max_steps, :grown) catch Impossible(_) { return none }
  if chain.heaviest(found).bytes > max_bytes { return none }

  spec for_grown = found
  proof listed_costs_return(list.tasks, grown, found.tasks, percent)
  settings = Settings { ..found, tasks: found.tasks.map(task => list.tasks[task.id]) }
  proof growth_keeps_levels(settings, for_grown, percent)
  proof growth_keeps_stack(settings, for_grown, percent, 0)
  proof smaller_costs_meet_deadlines(settings, for_grown, percent)
  plan.check(settings, max_steps) else panic("smaller costs made a task late")
}

// Raises every cost by `percent`, rounding up. Returns none if one outgrows the longest time that
// can be listed, and so its deadline.
fn grow(tasks: [Task], percent: Percent) -> List<Task>? {
  claim if result is some(found) { are_grown(found, tasks, percent) }
  claim if result is none {
    any task in tasks { (100 + percent) * task.cost > 100 * task_list.max_ticks }
  }

  var grown = List<Task>()
  for task in tasks {
    cost = try Ticks.of(task.cost + (task.cost * percent).ceil_div(100))
    grown.push(Task { ..task, cost })
  }

  grown
}
