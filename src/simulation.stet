// Confirms a plan by running its tasks in the simulated kernel.
import random { Rng }
import ./analysis { max_busy_ticks }
import ./kernel { Kernel }
import ./plan { Plan }
import ./task_list { Task, Ticks }

pub data Effort {
  random_runs: Size,
  seed: Int,
  max_jobs: Size,  // a run stops releasing jobs after this many
}

pub data Outcome {
  runs: Int,
  runs_cut_short: Int,
  jobs: Int,
  peak_stack: Int,
  responses: List<Int>,  // the longest that was seen for each priority
}

pub fn confirm(plan: Plan, effort: Effort) -> Outcome {
  claim result.peak_stack <= plan.heaviest.bytes

  // This one holds because it's checked below, on every run.
  claim every priority, response in result.responses {
    plan.responses.get(priority) is some(allowed) and response <= allowed
  }

  var kernel = Kernel.new(plan.settings), runs = 1, runs_cut_short = 0
  run_chain(edit kernel, plan.heaviest.priorities)

  for priority in 0..plan.settings.tasks.size {
    runs += 1
    if run_worst_case(edit kernel, priority, effort.max_jobs) is :cut_short { runs_cut_short += 1 }
  }

  var rng = random.new(effort.seed)
  for _ in 0..effort.random_runs {
    runs += 1
    if run_at_random(edit kernel, edit rng, effort.max_jobs) is :cut_short { runs_cut_short += 1 }
  }

  for priority, response in kernel.worst_responses {
    if response > plan.responses[priority] { panic("a job was slower than the analysis allows") }
  }

  Outcome {
    runs,
    runs_cut_short,
    jobs: kernel.finished_jobs,
    peak_stack: kernel.peak_stack,
    responses: kernel.worst_responses,
  }
}

// Releases each task of the chain just after the one before it has started.
fn run_chain(edit kernel: Kernel, priorities: [Size]) {
  for priority in priorities { start_now(edit kernel, priority) }
  kernel.finish_run()
}

// Just after its longest blocker has started, releases the task along with all the higher ones.
fn run_worst_case(edit kernel: Kernel, priority: Size, max_jobs: Size) -> Ending {
  if kernel.settings.blocker(priority) is some(blocker) { start_now(edit kernel, blocker) }

  timers = List.filled_by(kernel.settings.tasks.size - priority, above => {
    Timer { time: 0, priority: priority + above }
  })

  run_timers(edit kernel, timers, max_jobs, task => Arrival { cost: task.cost, gap: task.period })
}

// The worst cases are the ones that the theory predicts, and these runs look for one that it
// missed. Even the rarest tasks begin close together, or they would hardly ever meet.
fn run_at_random(edit kernel: Kernel, edit rng: Rng, max_jobs: Size) -> Ending {
  tasks = kernel.settings.tasks
  total_cost = tasks.sum(task => task.cost)
  timers = List.filled_by(tasks.size, priority => {
    Timer { time: rng.below(min(tasks[priority].period, total_cost)), priority }
  })

  run_timers(edit kernel, timers, max_jobs, task => random_arrival(edit rng, task))
}

// Most jobs take their whole cost and come as often as they may, which keeps the processor busy.
fn random_arrival(edit rng: Rng, task: Task) -> Arrival {
  Arrival {
    cost: if rng.below(8) == 0 { rng.between(1, task.cost) } else { task.cost },
    gap: task.period + if rng.below(8) == 0 { rng.between(1, task.period) } else { 0 },
    is_after_dispatch: rng.below(8) == 0,
  }
}

fn start_now(edit kernel: Kernel, priority: Size) {
  kernel.release(priority, kernel.settings.tasks[priority].cost)
  kernel.dispatch()
}

// A task's next release.
data Timer { time: Int, priority: Size }

fn is_earlier(a: Timer, b: Timer) -> Bool { a.time < b.time }

data Arrival {
  cost: Ticks,
  gap: Int,                         // the time until the task's next release
  is_after_dispatch: Bool = false,  // it just misses the kernel's choice at that tick
}

type Ending = caught_up | cut_short

// Releases jobs until every timer has gone off and the processor has caught up.
fn run_timers(
  edit kernel: Kernel,
  take first_timers: List<Timer>,
  max_jobs: Size,
  arrival_of: fn(Task) -> Arrival,
) -> Ending {
  last_start = first_timers.map(timer => timer.time).max() else 0
  var timers = Heap.of(first_timers, is_earlier), released = 0, ending = Ending.caught_up
  while timers.peek() is some(timer) {
    Timer { time, priority } = timer
    kernel.run_until(time)
    if time > last_start and kernel.is_idle() { break }
    if released == max_jobs or time > max_busy_ticks {
      ending = :cut_short
      break
    }

    arrival = arrival_of(kernel.settings.tasks[priority])
    if arrival.is_after_dispatch { kernel.dispatch() }
    kernel.release(priority, arrival.cost)
    released += 1
    timers.replace_first(Timer { time: time + arrival.gap, priority }, is_earlier)
  }

  kernel.finish_run()
  ending
}
