// The analysis, the kernel's worst cases and the model all rest on one theory of which run is the
// worst. This test assumes no such theory, and visits every state that a few tasks can reach.
import ./handlers
import ./helpers { all_thresholds, plenty_of_steps, tasks_of, with_levels }
import ./load
import ./model
import ./plan
import ./settings { Settings }
import ./task_list { Level }

data TaskState {
  next_release: Int = 0,   // the ticks until it may be released again
  ages: List<Int> = [],    // the ticks since each unfinished job was released, oldest first
  ticks_run: Int? = none,  // the oldest job's progress, if it has started
}

// Returns the priority of the one that goes first, of those whose state passes the test. Here and
// in `dispatch`, a handler goes by its level and its line, whatever setting the program gave it.
fn first_of(settings: Settings, state: [TaskState], passes: fn(TaskState) -> Bool) -> Size? {
  var first: Size? = none, best = (-2, 0)
  for priority, task in settings.tasks {
    order: (Int, Int) = if task.level is some(level) { (level, -task.id) } else { (-1, priority) }
    if passes(state[priority]) and order > best { (first, best) = (priority, order) }
  }

  first
}

// Starts a job if the thresholds and levels allow that, and returns the priority of the one that
// runs.
fn dispatch(settings: Settings, edit state: List<TaskState>) -> Size? {
  highest = try first_of(settings, state, task => not task.ages.is_empty())
  if first_of(settings, state, task => task.ticks_run is not none) is some(running) {
    preempts = if settings.tasks[highest].level is none {
      highest > settings.thresholds[running]
    } else {
      model.interrupts(settings.tasks[highest], settings.tasks[running])
    }

    if not preempts { return running }
  }

  state[highest].ticks_run = 0
  highest
}

// Returns the states that can come next, and notes the response of any job that may end.
fn successors(
  settings: Settings,
  state: [TaskState],
  edit slowest: List<Int>,
) -> List<List<TaskState>> {
  var choices = List<List<TaskState>>()
  for priority, task in settings.tasks {
    if state[priority].next_release > 0 { continue }
    var released = copy state
    released[priority].next_release = task.period
    released[priority].ages.push(0)
    choices.push(released)
  }

  // A release may come just after a job has started, with no time in between.
  var next = copy state
  running = dispatch(settings, edit next)
  choices.push(next)

  for edit task in next {
    task.next_release = max(task.next_release - 1, 0)
    for edit age in task.ages { age += 1 }
  }

  // A job may end after any tick, and has to once it has used up its cost.
  if running is some(priority) and next[priority].ticks_run is some(ticks) {
    next[priority].ticks_run = ticks + 1
    if ticks + 1 < settings.tasks[priority].cost { choices.push(next) }

    next[priority].ticks_run = none
    slowest[priority] = max(slowest[priority], next[priority].ages.remove(0))
  }

  choices + [next]
}

fn slowest_in_any_run(settings: Settings) -> List<Int> {
  idle = List.filled(settings.tasks.size, TaskState {})
  var slowest = List.filled(settings.tasks.size, 0)
  var seen = Set<List<TaskState>>(), pending: List<List<TaskState>> = [idle]
  while pending.pop() is some(state) {
    for next in successors(settings, state, edit slowest) {
      if seen.add(next) { pending.push(next) }
    }
  }

  slowest
}

// Takes each task's period and cost, lowest priority first. The last ones are handlers, if there
// are `levels` for them.
fn expect_exact(timings: [(Int, Int)], levels: [Level?] = []) {
  tasks = tasks_of(timings.map(((period, cost)) => (period, 1000, cost, 0)))
  if load.is_overloaded(tasks) { return }

  count = tasks.size - levels.size
  ranked = handlers.rank(with_levels(tasks[count..], levels))
  for thresholds in all_thresholds(count) {
    settings = Settings { tasks: tasks[..count], thresholds }.below(ranked)
    expect plan.check(settings, plenty_of_steps)?.responses == slowest_in_any_run(settings)
  }
}

test "each response is exactly the slowest in any run of three small tasks" {
  set_time_limit(120s)
  timings = [(2, 1), (3, 1), (5, 2), (6, 1), (7, 2), (8, 3)]
  expect_exact([each(timings), each(timings), each(timings)])
}

test "each response is exactly the slowest in any run of four small tasks" {
  set_time_limit(120s)
  expect_exact([(10, 3), (8, 2), (5, 1), (4, 1)])
  expect_exact([(4, 1), (9, 2), (6, 1), (7, 2)])
}

test "each response is exactly the slowest in any run of a task under two handlers" {
  set_time_limit(120s)
  timings = [(3, 1), (5, 2), (6, 1), (8, 3)]
  expect_exact([each(timings), each(timings), each(timings)], [1, Level(each(0..3))])
}

test "each response is exactly the slowest in any run of four tasks and handlers" {
  set_time_limit(120s)
  expect_exact([(10, 3), (8, 2), (5, 1), (4, 1)], [0])
  expect_exact([(4, 1), (9, 2), (6, 1), (7, 2)], [0, 0])
  expect_exact([(5, 1), (4, 1), (10, 3), (9, 2)], [1, 1, Level(each(0..3))])
}
