// Room for the costs to grow.
import ./task_list { Task, Ticks }

pub type Percent = Int where 1 <= it <= 100, "must be a whole number from 1 to 100"

// Raises every cost by `percent`, rounding up. Returns none if one outgrows the longest time that
// can be listed, and so its deadline.
fn grow(tasks: [Task], percent: Percent) -> List<Task>? {
  var grown = List<Task>()
  for task in tasks {
    cost = try Ticks.of(task.cost + (task.cost * percent).ceil_div(100))
    grown.push(Task { ..task, cost })
  }

  grown
}
