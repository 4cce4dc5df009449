import ./chain
import ./helpers {
  MeterSize, all_thresholds, classic_settings, classic_tasks, plenty_of_steps, random_tasks,
  tasks_of, with_handlers, with_levels,
}
import ./model
import ./plan

test "Wang and Saksena's example" {
  expect fewest_preemptions(classic_tasks(), plenty_of_steps) == classic_settings()
}

test "with time to spare nothing is preempted, and of equals the first listed is highest" {
  settings = fewest_preemptions(tasks_of([(9, 9, 1, 5), (9, 9, 1, 5), (9, 9, 1, 5)]), 99)
  expect settings.tasks.map(task => task.id) == [2, 1, 0] and settings.thresholds == [2, 2, 2]
}

test "the lower priority goes to the longer deadline, and only then to the later line" {
  tasks = tasks_of([(30, 20, 1, 5), (10, 30, 2, 1), (40, 20, 3, 9), (20, 10, 1, 7), (50, 30, 1, 3)])
  expect fewest_preemptions(tasks, 99).tasks.map(task => task.id) == [4, 1, 2, 0, 3]
}

test "the order of the deadlines isn't always the best" {
  // In that order, three pairs of these would need a preemption.
  tasks = tasks_of([(4, 5, 1, 0), (14, 14, 1, 0), (7, 7, 1, 0), (5, 4, 2, 0)])
  expect expect_best(tasks) == 0

  // In that order, no thresholds would work for these.
  others = tasks_of([(25, 25, 1, 0), (11, 11, 4, 0), (15, 14, 3, 0), (6, 9, 2, 0)])
  expect expect_best(others) == 0
}

test "an overload is impossible, however long the deadlines are" {
  tasks = tasks_of([(2, 1_000_000_000, 1, 0), (1_000_000, 1_000_000_000, 500_001, 0)])
  expect fewest_preemptions(tasks, plenty_of_steps) fails :overloaded
}

test "it names just the tasks that are in each other's way" {
  tasks = tasks_of([(99, 5, 3, 0), (99, 5, 3, 0), (99, 99, 3, 0)])
  expect fewest_preemptions(tasks, plenty_of_steps) fails :none_can_be_lowest([_, _])
}

test "a cost is blamed for being more than its deadline if it's listed, but not if it's grown" {
  tasks = tasks_of([(99, 99, 1, 0), (99, 2, 3, 0)])
  expect fewest_preemptions(tasks, plenty_of_steps, :listed) fails :too_costly([Task { id: 1, .. }])
  expect fewest_preemptions(tasks, plenty_of_steps, :grown) fails :none_can_be_lowest(_)
}

test "a handler's time can force a preemption that the tasks alone don't need" {
  tasks = tasks_of([(100, 50, 20, 100), (200, 200, 28, 400), (25, 25, 2, 32)])
  expect fewest_preemptions(tasks[..2], plenty_of_steps).thresholds == [1, 1]
  expect fewest_preemptions(with_levels(tasks, [none, none, 0]), plenty_of_steps).thresholds
    == [0, 1, 2]
}

test "it names every late handler, most urgent first, and no task" {
  rows = [(99, 1, 2, 0), (99, 7, 2, 0), (99, 1, 2, 0), (99, 7, 2, 0), (99, 8, 2, 0)]
  tasks = with_levels(tasks_of(rows), [none, 1, 2, 1, 1])

  // On level 1 the responses are 6, 8 and 8, of which 2 is blocking for all but the last.
  expect fewest_preemptions(tasks, plenty_of_steps) fails :late_handlers([
    Task { id: 2, .. },
    Task { id: 3, .. },
  ])

  var longer = tasks
  longer[4].cost = 4
  expect fewest_preemptions(longer, plenty_of_steps) fails :late_handlers([
    Task { id: 2, .. },
    Task { id: 1, .. },
    Task { id: 3, .. },
    Task { id: 4, .. },
  ])
}

fn all_orders(tasks: [Task]) -> List<List<Task>> {
  if tasks.is_empty() { return [[]] }
  tasks.flat_map(first => {
    all_orders(tasks.filter(task => task.id != first.id)).map(rest => [first] + rest)
  })
}

// Tries every order of priorities with every choice of thresholds that leaves the handlers as
// they're listed. The model is the judge, and the analysis has to agree with it.
fn all_working_settings(tasks: [Task]) -> List<Settings> {
  is_overloaded = load.is_overloaded(tasks)
  var working = List<Settings>()
  for order in all_orders(tasks) {
    for thresholds in all_thresholds(tasks.size) {
      settings = Settings { tasks: order, thresholds }
      if not model.obeys_levels(settings) { continue }

      works = model.is_on_time(settings)
      expect works == (not is_overloaded and plan.check(settings, plenty_of_steps) is not none)
      if works { working.push(settings) }
    }
  }

  working
}

// The ids of each task that can preempt another, and of that other.
fn preemptions(settings: Settings) -> Set<(Int, Int)> {
  var pairs = Set<(Int, Int)>()
  for low, started in settings.tasks {
    for rival in settings.tasks[settings.thresholds[low] + 1..] {
      pairs.add((rival.id, started.id))
    }
  }

  pairs
}

fn tie_order(settings: Settings) -> List<(Int, Int)> {
  settings.tasks.map(task => (Int(task.deadline), Int(task.id)))
}

// Returns how many preemptions are needed among the tasks, or none if they're impossible.
fn expect_best(tasks: [Task]) -> Int? {
  found = fewest_preemptions(tasks, plenty_of_steps) catch e {
    expect e is Impossible(_)
    expect all_working_settings(tasks).is_empty()
    return none
  }

  working = all_working_settings(tasks)
  expect working.has(found)
  for other in working {
    expect preemptions(other).has_all(preemptions(found))
    expect chain.heaviest(found).bytes <= chain.heaviest(other).bytes
    if preemptions(other) == preemptions(found) { expect tie_order(other) <= tie_order(found) }
  }

  preemptions(found).count(((rival, _)) => tasks[rival].level is none)
}

test "it agrees with trying every setting of four tasks" {
  set_time_limit(120s)
  outcomes = List.filled_by(400, seed => expect_best(random_tasks(seed, 4)))

  // The sample would show little if it were all easy, or all impossible.
  expect outcomes.count(needed => needed is none) > 40
  expect outcomes.count(needed => needed is some(n) and n >= 2) > 40
}

test "it agrees with trying every setting of five tasks" {
  set_time_limit(120s)
  for seed in 0..30 { _ = expect_best(random_tasks(seed, 5)) }
}

test "it agrees with trying every setting of two to four tasks under one to three handlers" {
  set_time_limit(120s)
  outcomes = List.filled_by(300, seed => {
    expect_best(with_handlers(seed, random_tasks(seed, 5), 1 + seed % 3))
  })

  expect outcomes.count(needed => needed is none) > 30
  expect outcomes.count(needed => needed is some(n) and n > 0) > 30
}

test "what it finds for more tasks passes the analysis, and no threshold could be higher" (
  seed: u32,
) {
  found = fewest_preemptions(random_tasks(seed, 12), plenty_of_steps) catch Impossible(_) { return }
  expect plan.check(found, plenty_of_steps) is not none and model.is_on_time(found)
  for priority, threshold in found.thresholds {
    if threshold == 11 { continue }
    var raised = found.thresholds
    raised[priority] += 1
    expect plan.check(Settings { ..found, thresholds: raised }, plenty_of_steps) is none
    expect not model.is_on_time(Settings { ..found, thresholds: raised })
  }
}

test "for a meter's worth of tasks, it does at least as well as a setting that's known to work" (
  seed: u32,
  count: MeterSize,
) {
  known = model.planted(seed, count, handlers: each(0, 1, 8))
  found = fewest_preemptions(known.tasks, plenty_of_steps)
  expect model.is_on_time(found) and model.obeys_levels(found)
  expect preemptions(known).has_all(preemptions(found))
  expect chain.heaviest(found).bytes <= chain.heaviest(known).bytes
}

fn scaled(tasks: [Task], factor: Int) -> List<Task> {
  tasks.map(task => Task {
    ..task,
    period: task.period * factor,
    deadline: task.deadline * factor,
    cost: task.cost * factor,
  })
}

test "in the smallest unit of time that fits, the settings and responses are the same" (seed: u32) {
  tasks = model.planted(seed, 12).tasks
  factor = task_list.max_ticks / (try tasks.map(task => max(task.period, task.deadline)).max())
  small = fewest_preemptions(tasks, plenty_of_steps)
  large = fewest_preemptions(scaled(tasks, factor), plenty_of_steps)
  expect large == Settings { ..small, tasks: scaled(small.tasks, factor) }

  checked = try plan.check(large, plenty_of_steps)
  for priority, response in checked.responses {
    expect response == factor * (try model.worst_case(small, priority)).slowest
  }
}

test "costs whose sum wouldn't fit in 64 bits are an overload" {
  most = task_list.max_ticks
  tasks = tasks_of(List.filled(10_000, (most, most, most, 0)))
  expect fewest_preemptions(tasks, plenty_of_steps) fails :overloaded
}
