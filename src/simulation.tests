import ./helpers { all_thresholds, classic_tasks, plenty_of_steps, random_tasks }
import ./load
import ./settings { Settings }

const thorough = Effort { random_runs: 10, seed: 1, max_jobs: 1_000_000 }

// With deadlines this far off, any settings make a plan.
fn without_deadlines(tasks: [Task]) -> List<Task> {
  tasks.map(task => Task { ..task, deadline: 1_000_000_000 })
}

// The kernel shares no arithmetic with the analysis, so each checks the other.
test "under any thresholds, the runs reach exactly the analysis's responses and stack" (seed: u32) {
  tasks = without_deadlines(random_tasks(seed, 4))
  if load.is_overloaded(tasks) { return }

  for thresholds in all_thresholds(4) {
    checked = try plan.check(Settings { tasks, thresholds }, plenty_of_steps)
    outcome = confirm(checked, Effort { ..thorough, seed })
    expect outcome.responses == checked.responses and outcome.runs_cut_short == 0
    expect outcome.peak_stack == checked.heaviest.bytes
  }
}

test "the analysis refuses settings just when the kernel can miss a deadline" (seed: u32) {
  tasks = random_tasks(seed, 4)
  if load.is_overloaded(tasks) { return }

  for thresholds in all_thresholds(4) {
    settings = Settings { tasks, thresholds }
    var kernel = Kernel.new(settings)
    for priority in 0..4 {
      expect run_worst_case(edit kernel, priority, 1_000_000) == :caught_up
    }

    is_late = [0, 1, 2, 3].any(p => kernel.worst_responses[p] > tasks[p].deadline)
    expect is_late == (plan.check(settings, plenty_of_steps) is none)
  }
}

test "a run that has too many jobs is cut short, and counted" {
  checked = try plan.check(Settings { tasks: classic_tasks(), thresholds: [1, 2, 2] }, 99)

  // The highest task's worst case has one job besides its blocker, and the others have more.
  outcome = confirm(checked, Effort { random_runs: 0, seed: 1, max_jobs: 1 })
  expect outcome.runs == 4 and outcome.runs_cut_short == 2
}

test "random runs alone find the heaviest chain, and come near each worst case" {
  settings = Settings { tasks: classic_tasks(), thresholds: [1, 2, 2] }
  var kernel = Kernel.new(settings), rng = random.new(1)
  for _ in 0..2000 {
    expect run_at_random(edit kernel, edit rng, 1000) == :caught_up
  }

  expect kernel.peak_stack == 500
  for priority, worst in [95, 75, 40] {
    expect worst - 5 <= kernel.worst_responses[priority] <= worst
  }
}

test "a random job never costs more, or comes sooner, than its task says" (task: Task, seed: Int) {
  var rng = random.new(seed)
  for _ in 0..50 {
    arrival = random_arrival(edit rng, task)
    expect arrival.cost <= task.cost and arrival.gap >= task.period
  }
}
