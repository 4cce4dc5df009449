import ./helpers { MeterSize, listing, plenty_of_steps, tasks_of, with_levels }
import ./model
import ./task_list { max_ticks }

fn grown_cost(cost: Int, percent: Percent) -> Int? {
  (try grow(tasks_of([(1, 1, cost, 0)]), percent))[0].cost
}

test "a grown cost is rounded up, but only if it isn't whole" {
  expect grown_cost(100, 10) == 110 and grown_cost(101, 10) == 112 and grown_cost(99, 10) == 109
  expect grown_cost(1, 1) == 2 and grown_cost(1, 100) == 2
  expect grown_cost(900_000_000_000_001, 1) == 909_000_000_000_002
}

test "a handler's cost grows too, and nothing but the costs changes" {
  listed = with_levels(tasks_of([(100, 90, 10, 256), (50, 7, 3, 32)]), [none, 1])
  expect grow(listed, 50) == with_levels(tasks_of([(100, 90, 15, 256), (50, 7, 5, 32)]), [none, 1])
}

test "a cost can grow to the longest time, and no further" {
  expect grown_cost(max_ticks / 2, 100) == max_ticks
  expect grown_cost(max_ticks / 2 + 1, 100) is none
  expect grown_cost(max_ticks, each(1, 100)) is none
}

test "the plan has the grown list's preemptions, but the listed costs" {
  list = task_list.parse("fast 100 50 20 100\nslow 200 200 30 400")
  roomy = try plan_with_room(list, 10, 500, plenty_of_steps)
  expect roomy.settings == Settings { tasks: list.tasks.reversed(), thresholds: [0, 1] }
  expect roomy.responses == [50, 20] and roomy.heaviest.bytes == 500
  expect plan_with_room(list, 10, 499, plenty_of_steps) is none
}

test "the plan has the grown list's order" {
  list = task_list.parse("a 250 250 9 0\nb 110 110 36 0\nc 150 140 27 0\nd 60 90 18 0")
  usual = search.fewest_preemptions(list.tasks, plenty_of_steps)
  roomy = try plan_with_room(list, 10, 0, plenty_of_steps)
  expect usual.tasks.map(task => list.name(task)) == ["a", "c", "b", "d"]
  expect roomy.settings.tasks.map(task => list.name(task)) == ["c", "a", "b", "d"]
}

test "there's no plan if the grown list is overloaded, or has a late handler or task" {
  list = task_list.parse(each("a 10 99 10 0", "a 99 99 1 0\nb 99 3 3 0 irq=1", "a 99 10 10 0"))
  expect plan_with_room(list, 1, 0, plenty_of_steps) is none
}

test "for a meter's worth of tasks, it finds room wherever a setting is known to have it" (
  seed: u32,
  count: MeterSize,
  percent: Percent,
) {
  // In a finer unit of time, these costs grow to exactly the ones that `known` only just allows.
  known = model.planted(seed, count, handlers: each(0, 8))
  tasks = known.tasks.sorted_by(task => task.id).map(task => Task {
    ..task,
    period: task.period * (100 + percent),
    deadline: task.deadline * (100 + percent),
    cost: task.cost * 100,
  })

  list = task_list.parse(listing(tasks))
  roomy = try plan_with_room(list, percent, chain.heaviest(known).bytes, plenty_of_steps)
  expected = search.fewest_preemptions(known.tasks, plenty_of_steps)
  expect roomy.settings.tasks == expected.tasks.map(task => tasks[task.id])
  expect roomy.settings.thresholds == expected.thresholds
}
