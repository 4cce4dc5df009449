// A judge of settings for the tests. It plays a task's worst case one tick at a time, and calls
// nothing in the program.
import random
import ./settings { Settings }
import ./task_list { Task, max_ticks }

pub data Run { slowest: Int, jobs: Int }

pub fn blocking(settings: Settings, priority: Size) -> Int {
  var longest = 0
  for lower, task in settings.tasks[..priority] {
    if settings.thresholds[lower] >= priority { longest = max(longest, task.cost) }
  }

  longest
}

// Returns none as soon as a job of the task is late.
pub fn worst_case(settings: Settings, priority: Size) -> Run? {
  task = settings.tasks[priority]

  // The ticks of work that are left for others, by whether they wait for a job that has started.
  var waiting = blocking(settings, priority), preempting = 0
  var released = 0, finished = 0, progress = 0, now = 0
  var run = Run { slowest: 0, jobs: if waiting > 0 { 1 } else { 0 } }
  loop {
    for level in priority..settings.tasks.size {
      if now % settings.tasks[level].period != 0 { continue }
      run.jobs += 1
      if level == priority {
        released += 1
      } else if level > settings.thresholds[priority] {
        preempting += settings.tasks[level].cost
      } else {
        waiting += settings.tasks[level].cost
      }
    }

    now += 1
    if preempting > 0 {
      preempting -= 1
    } else if waiting > 0 and progress == 0 {
      waiting -= 1
    } else {
      progress += 1
    }

    if finished < released { run.slowest = max(run.slowest, now - finished * task.period) }
    if run.slowest > task.deadline { return none }
    if progress == task.cost { (finished, progress) = (finished + 1, 0) }
    if finished == released and waiting + preempting == 0 { return run }
  }
}

pub fn is_on_time(settings: Settings) -> Bool {
  for priority in reverse 0..settings.tasks.size {
    if worst_case(settings, priority) is none { return false }
  }

  true
}

// Draws any priorities and thresholds, and then deadlines that they only just meet. So the tasks
// have a solution, though few settings are one. Their ids are in no order.
pub fn planted(seed: Int, count: Size) -> Settings {
  var rng = random.new(seed), ids = List.filled_by(count, id => id)
  rng.shuffle(edit ids)
  tasks = ids.map(id => {
    period = rng.between(2 * count, [4, 12, 40][rng.below(3)] * count)
    cost = rng.between(1, (period - 1) / count)  // This keeps the load under 100%.
    Task { id, period, deadline: max_ticks, cost, stack: 8 * rng.below(20) }
  })

  thresholds = List.filled_by(count, priority => Size(rng.between(priority, count - 1)))
  var settings = Settings { tasks, thresholds }
  for priority in 0..count {
    run = worst_case(settings, priority) else panic("its deadline is far off")
    settings.tasks[priority].deadline = run.slowest + [0, 0, 1, count][rng.below(4)]
  }

  settings
}
