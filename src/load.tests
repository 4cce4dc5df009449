import ./helpers { tasks_of }
import ./task_list { max_ticks }

test "exactly 100% isn't an overload" {
  thirds = tasks_of([(3, 3, 1, 0), (6, 6, 2, 0), (21, 21, 7, 0)])
  expect not is_overloaded(thirds)
  expect percent(thirds).to_fixed(1) == "100.0"
}

test "an overload that's too small for a float is noticed" {
  nearly_all = (max_ticks, 1, max_ticks - 1, 0)
  expect not is_overloaded(tasks_of([nearly_all, (max_ticks, 1, 1, 0)]))
  expect is_overloaded(tasks_of([nearly_all, (max_ticks - 1, 1, 1, 0)]))
}
