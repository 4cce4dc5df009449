import ./helpers { tasks_of, with_levels }
import ./task_list { max_ticks }

fn grown_cost(cost: Int, percent: Percent) -> Int? {
  (try grow(tasks_of([(1, 1, cost, 0)]), percent))[0].cost
}

test "a grown cost is rounded up, but only if it isn't whole" {
  expect grown_cost(100, 10) == 110 and grown_cost(101, 10) == 112 and grown_cost(99, 10) == 109
  expect grown_cost(1, 1) == 2 and grown_cost(1, 100) == 2
  expect grown_cost(900_000_000_000_001, 1) == 909_000_000_000_002
}

test "a handler's cost grows too, and nothing but the costs changes" {
  listed = with_levels(tasks_of([(100, 90, 10, 256), (50, 7, 3, 32)]), [none, 1])
  expect grow(listed, 50) == with_levels(tasks_of([(100, 90, 15, 256), (50, 7, 5, 32)]), [none, 1])
}

test "a cost can grow to the longest time, and no further" {
  expect grown_cost(max_ticks / 2, 100) == max_ticks
  expect grown_cost(max_ticks / 2 + 1, 100) is none
  expect grown_cost(max_ticks, each(1, 100)) is none
}
