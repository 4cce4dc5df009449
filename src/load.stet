// The share of the processor that the tasks ask for.
import big { Integer }
import ./task_list { Task }

// This adds up the fractions exactly, since a float can't tell 100% from a hair above it.
pub fn is_overloaded(tasks: [Task]) -> Bool {
  var busy = Integer.from_int(0), total = Integer.from_int(1)
  for task in tasks {
    busy = busy.mul_int(task.period).add(total.mul_int(task.cost))
    total = total.mul_int(task.period)
  }

  busy.compare(total) > 0
}

// This is only for showing.
pub fn percent(tasks: [Task]) -> F64 {
  var share = 0.0
  for task in tasks { share += F64(task.cost) / F64(task.period) }
  100.0 * share
}
