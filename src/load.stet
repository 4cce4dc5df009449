// The share of the processor that the tasks ask for.
part proofs/load

import big { Integer }
import ./analysis { is_sustainable, work }
import ./task_list { Task, max_ticks }

pub spec fn never_catches_up(tasks: [Task]) -> Bool {
  every time: Int {
    if time > 0 { work(tasks, time) > time }
  }
}

// This adds up the fractions exactly, since a float can't tell 100% from a hair above it.
pub fn is_overloaded(tasks: [Task]) -> Bool {
  // With an overload the processor never catches up, and without one it never falls far behind.
  claim if result { never_catches_up(tasks) } else { is_sustainable(tasks) }

  var busy = Integer.from_int(0), total = Integer.from_int(1)
  for done, task in tasks {
    invariant has_load(tasks[..done], busy.value(), total.value())

    proof add_to_load(tasks[..done], task, busy.value(), total.value())
    busy = busy.mul_int(task.period).add(total.mul_int(task.cost))
    total = total.mul_int(task.period)
  }

  busy.compare(total) > 0
}

// This is only for showing.
pub fn percent(tasks: [Task]) -> F64 {
  var share = 0.0
  for task in tasks { share += F64(task.cost) / F64(task.period) }
  100.0 * share
}
