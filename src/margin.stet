// Room for the costs to grow.
import ./chain
import ./plan { Plan }
import ./search { Impossible }
import ./settings { Settings }
import ./task_list { Task, TaskList, Ticks }

pub type Percent = Int where 1 <= it <= 100

// Whether a plan's settings would still meet every deadline if the costs grew by `percent`.
pub data Growth { percent: Percent, fits: Bool }

// Returns a plan of the costs as listed, under the settings that the search chooses for the grown
// list. Returns none if no setting suits the grown list within `max_bytes` of stack.
pub fn plan_with_room(list: TaskList, percent: Percent, max_bytes: Int, max_steps: Size) -> Plan? {
  grown = try grow(list.tasks, percent)
  found = search.fewest_preemptions(grown, max_steps) catch Impossible(_) { return none }
  if chain.heaviest(found).bytes > max_bytes { return none }

  settings = Settings { ..found, tasks: found.tasks.map(task => list.tasks[task.id]) }
  plan.check(settings, max_steps) else panic("smaller costs made a task late")
}

// Raises every cost by `percent`, rounding up. Returns none if one outgrows the longest time that
// can be listed, and so its deadline.
fn grow(tasks: [Task], percent: Percent) -> List<Task>? {
  var grown = List<Task>()
  for task in tasks {
    cost = try Ticks.of(task.cost + (task.cost * percent).ceil_div(100))
    grown.push(Task { ..task, cost })
  }

  grown
}
