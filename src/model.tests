// A judge of settings for the tests. It plays a task's worst case one tick at a time, and calls
// nothing in the program.
import random
import ./settings { Settings }
import ./task_list { Level, Task, max_ticks }

pub data Run { slowest: Int, jobs: Int }

pub fn blocking(settings: Settings, priority: Size) -> Int {
  var longest = 0
  for lower, task in settings.tasks[..priority] {
    if settings.thresholds[lower] >= priority { longest = max(longest, task.cost) }
  }

  longest
}

// Returns none as soon as a job of the task is late.
pub fn worst_case(settings: Settings, priority: Size) -> Run? {
  task = settings.tasks[priority]

  // The ticks of work that are left for others, by whether they wait for a job that has started.
  var waiting = blocking(settings, priority), preempting = 0
  var released = 0, finished = 0, progress = 0, now = 0
  var run = Run { slowest: 0, jobs: if waiting > 0 { 1 } else { 0 } }
  loop {
    for job_priority in priority..settings.tasks.size {
      if now % settings.tasks[job_priority].period != 0 { continue }
      run.jobs += 1
      if job_priority == priority {
        released += 1
      } else if job_priority > settings.thresholds[priority] {
        preempting += settings.tasks[job_priority].cost
      } else {
        waiting += settings.tasks[job_priority].cost
      }
    }

    now += 1
    if preempting > 0 {
      preempting -= 1
    } else if waiting > 0 and progress == 0 {
      waiting -= 1
    } else {
      progress += 1
    }

    if finished < released { run.slowest = max(run.slowest, now - finished * task.period) }
    if run.slowest > task.deadline { return none }
    if progress == task.cost { (finished, progress) = (finished + 1, 0) }
    if finished == released and waiting + preempting == 0 { return run }
  }
}

// A handler preempts any task, and any handler of a lower level.
pub fn interrupts(rival: Task, started: Task) -> Bool {
  level = rival.level else return false
  if started.level is some(other) { level > other } else { true }
}

// Whether the settings make each handler run as its level says, and as it's listed on that level.
pub fn obeys_levels(settings: Settings) -> Bool {
  for low, lower in settings.tasks {
    for high in low + 1..settings.tasks.size {
      higher = settings.tasks[high]
      if lower.level is none and higher.level is none { continue }

      goes_first =
        interrupts(higher, lower) or (higher.level == lower.level and higher.id < lower.id)
      can_preempt = high > settings.thresholds[low]
      if not goes_first or can_preempt != interrupts(higher, lower) { return false }
    }
  }

  true
}

pub fn is_on_time(settings: Settings) -> Bool {
  for priority in reverse 0..settings.tasks.size {
    if worst_case(settings, priority) is none { return false }
  }

  true
}

// Adds a tick at a time to each cost, until it has grown by at least `percent`.
pub fn grown(tasks: [Task], percent: Int) -> List<Task> {
  tasks.map(task => {
    var cost = Int(task.cost)
    while 100 * cost < (100 + percent) * task.cost { cost += 1 }
    Task { ..task, cost }
  })
}

// Draws any priorities and thresholds, and then deadlines that they only just meet. So the tasks
// have a solution, though few settings are one. Their ids are in no order. Of the `count`, the
// highest `handlers` are handlers.
pub fn planted(seed: Int, count: Size, handlers: Size = 0) -> Settings {
  var rng = random.new(seed), ids = List.filled_by(count, id => id)
  rng.shuffle(edit ids)
  var tasks = ids.map(id => {
    period = rng.between(2 * count, [4, 12, 40][rng.below(3)] * count)
    cost = rng.between(1, (period - 1) / count)  // This keeps the load under 100%.
    Task { id, period, deadline: max_ticks, cost, stack: 8 * rng.below(20) }
  })

  first_handler = count - handlers
  for edit handler in tasks[first_handler..] { handler.level = Level(85 * rng.below(4)) }
  tasks[first_handler..].sort_by(handler => (handler.level else panic("it has one"), -handler.id))

  thresholds = List.filled_by(count, priority => {
    if priority < first_handler { return Size(rng.between(priority, first_handler - 1)) }
    Size(tasks.count(other => not interrupts(other, tasks[priority])) - 1)
  })

  var settings = Settings { tasks, thresholds }
  for priority in 0..count {
    run = worst_case(settings, priority) else panic("its deadline is far off")
    settings.tasks[priority].deadline = run.slowest + [0, 0, 1, count][rng.below(4)]
  }

  settings
}
