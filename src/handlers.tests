import ./chain
import ./helpers { all_thresholds, classic_settings, classic_tasks, tasks_of, with_levels }

test "a higher level ranks higher, then the first listed, and a level shares one threshold" {
  ranked = rank(with_levels(tasks_of(List.filled(5, (9, 9, 1, 0))), [3, 3, 255, 3, 0]))
  expect ranked.tasks.map(handler => handler.id) == [4, 3, 1, 0, 2]
  expect ranked.thresholds == [0, 3, 3, 3, 4]
}

test "whatever the thresholds are, only a later handler of its own level blocks a handler" {
  ranked = rank(with_levels(tasks_of([(99, 99, 7, 0), (99, 99, 3, 0), (99, 99, 5, 0)]), [1, 1, 0]))
  settings = Settings { tasks: classic_tasks(), thresholds: each(all_thresholds(3)) }.below(ranked)
  expect [3, 4, 5].map(priority => settings.blocking(priority)) == [0, 0, 3]
}

test "the chain goes on with each level's heaviest, or the first of equals, unless that's empty" {
  stacks = [80, 200, 48, 200, 0]
  ranked = rank(with_levels(tasks_of(stacks.map(stack => (9, 9, 1, stack))), [3, 3, 255, 3, 0]))
  settings = classic_settings().below(ranked)
  heaviest = chain.heaviest(settings)
  expect heaviest.priorities.map(priority => settings.tasks[priority].id) == [0, 2, 1, 2]
  expect heaviest.bytes == 400 + 100 + 200 + 48
}
