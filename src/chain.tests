import ./helpers { all_thresholds, classic_tasks, tasks_of }

test "worked by hand" {
  tasks = classic_tasks()
  expect heaviest(Settings { tasks, thresholds: [0, 1, 2] })
    == Chain { priorities: [0, 1, 2], bytes: 700 }
  expect heaviest(Settings { tasks, thresholds: [1, 2, 2] })
    == Chain { priorities: [0, 2], bytes: 500 }
  expect heaviest(Settings { tasks, thresholds: [2, 2, 2] })
    == Chain { priorities: [0], bytes: 400 }
}

test "two small frames can outweigh the largest" {
  tasks = tasks_of([(1, 1, 1, 50), (1, 1, 1, 30), (1, 1, 1, 30)])
  expect heaviest(Settings { tasks, thresholds: [2, 1, 2] })
    == Chain { priorities: [1, 2], bytes: 60 }
}

test "it finds the heaviest of all the subsets that can nest" (stacks: [u8; 5]) {
  tasks = tasks_of(stacks.map(stack => (1, 1, 1, Int(stack))))
  for thresholds in all_thresholds(5) {
    var most = 0
    for subset in 0..32 {
      members = [0, 1, 2, 3, 4].filter(priority => (subset >> priority) & 1 == 1)
      can_nest = members.all(low => members.all(high => high <= low or high > thresholds[low]))
      if can_nest {
        most = max(most, members.sum(priority => tasks[priority].stack))
      }
    }

    expect heaviest(Settings { tasks, thresholds }).bytes == most
  }
}
