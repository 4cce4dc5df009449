import ./helpers { all_thresholds, classic_tasks, plenty_of_steps, tasks_of }

test "just one choice of thresholds suits Wang and Saksena's example" {
  plans = all_thresholds(3).filter_map(thresholds => {
    check(Settings { tasks: classic_tasks(), thresholds }, plenty_of_steps)
  })

  expect plans.map(plan => plan.settings.thresholds) == [[1, 2, 2]]
  expect plans[0].responses == [95, 75, 40]
  expect plans[0].heaviest.bytes == 500
}

test "a task is blocked by the longest lower task that it can't preempt, and by only one" {
  tasks = tasks_of([(99, 99, 9, 0), (99, 99, 5, 0), (99, 99, 3, 0), (99, 99, 1, 0)])
  plan = try check(Settings { tasks, thresholds: [2, 3, 3, 3] }, plenty_of_steps)
  expect plan.responses == [18, 18, 9 + 1 + 3, 5 + 1]
}
