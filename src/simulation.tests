import ./helpers { all_thresholds, classic_settings, plenty_of_steps, random_tasks, tasks_of }
import ./load
import ./model
import ./search { Impossible }
import ./settings { Settings }
import ./task_list { max_ticks }

const thorough = Effort { random_runs: 10, seed: 1, max_jobs: 1_000_000 }

// With deadlines this far off, any settings make a plan.
fn without_deadlines(tasks: [Task]) -> List<Task> {
  tasks.map(task => Task { ..task, deadline: 1_000_000_000 })
}

// The kernel shares no arithmetic with the analysis, so each checks the other.
fn expect_runs_reach_analysis(settings: Settings, seed: Int) {
  checked = plan.check(settings, plenty_of_steps) else panic("the settings miss a deadline")
  outcome = confirm(checked, Effort { ..thorough, seed })
  expect outcome.responses == checked.responses and outcome.runs_cut_short == 0
  expect outcome.peak_stack == checked.heaviest.bytes
}

test "under any thresholds, the runs reach exactly the analysis's responses and stack" (seed: u32) {
  tasks = without_deadlines(random_tasks(seed, 4))
  if load.is_overloaded(tasks) { return }

  for thresholds in all_thresholds(4) {
    expect_runs_reach_analysis(Settings { tasks, thresholds }, seed)
  }
}

test "the analysis refuses settings just when the kernel can miss a deadline" (seed: u32) {
  tasks = random_tasks(seed, 4)
  if load.is_overloaded(tasks) { return }

  for thresholds in all_thresholds(4) {
    settings = Settings { tasks, thresholds }
    var kernel = Kernel.new(settings)
    for priority in 0..4 {
      expect run_worst_case(edit kernel, priority, 1_000_000) == :caught_up
    }

    is_late = [0, 1, 2, 3].any(p => kernel.worst_responses[p] > tasks[p].deadline)
    expect is_late == (plan.check(settings, plenty_of_steps) is none)
  }
}

test "a run that has too many jobs is cut short, and counted" {
  checked = try plan.check(classic_settings(), 99)

  // The highest task's worst case has one job besides its blocker, and the others have more.
  outcome = confirm(checked, Effort { random_runs: 0, seed: 1, max_jobs: 1 })
  expect outcome.runs == 4 and outcome.runs_cut_short == 2
}

test "random runs alone find the heaviest chain, and come near each worst case" {
  settings = classic_settings()
  var kernel = Kernel.new(settings), rng = random.new(1)
  for _ in 0..2000 {
    expect run_at_random(edit kernel, edit rng, 1000) == :caught_up
  }

  expect kernel.peak_stack == 500
  for priority, worst in [95, 75, 40] {
    expect worst - 5 <= kernel.worst_responses[priority] <= worst
  }
}

test "random runs alone nest the handlers on top of a task" {
  tasks = task_list.parse("job 30 30 9 100\nlow 20 20 4 20 irq=0\nhigh 10 10 1 3 irq=1").tasks
  settings = search.fewest_preemptions(tasks, plenty_of_steps)
  var kernel = Kernel.new(settings), rng = random.new(1)
  for _ in 0..200 {
    expect run_at_random(edit kernel, edit rng, 1000) == :caught_up
  }

  expect kernel.peak_stack == 123 and kernel.worst_responses == [15, 5, 1]
}

test "with handlers too, the runs reach exactly the analysis's responses and stack" (seed: u32) {
  tasks = model.planted(seed, 10, handlers: each(1, 4, 9)).tasks
  expect_runs_reach_analysis(search.fewest_preemptions(tasks, plenty_of_steps), seed)
}

test "a random job never costs more, or comes sooner, than its task says" (task: Task, seed: Int) {
  var rng = random.new(seed)
  for _ in 0..50 {
    arrival = random_arrival(edit rng, task)
    expect arrival.cost <= task.cost and arrival.gap >= task.period
  }
}

// Returns tasks with unrelated times of up to 10^15, a load of up to 100%, and the largest stacks.
fn huge_tasks(seed: Int, count: Size) -> List<Task> {
  var rng = random.new(seed)
  List.filled_by(count, id => {
    longest = max_ticks / [1, 1, 5, 25][rng.below(4)]
    period = rng.between(longest / 2, longest)
    cost = rng.between(period / count * 3 / 4, period / count)
    deadline = rng.between(period, min(2 * period, max_ticks))
    Task { id, period, deadline, cost, stack: (1 << 32) - 1 - rng.below(100) }
  })
}

test "with the largest numbers too, the runs reach exactly the analysis's responses and stack" (
  seed: u32,
) {
  tasks = huge_tasks(seed, each(2, 5, 14))
  settings = search.fewest_preemptions(tasks, plenty_of_steps) catch Impossible(_) { return }
  expect_runs_reach_analysis(settings, seed)
}

test "the kernel follows a busy period of nearly 10^18 ticks" {
  // Each takes half of the processor, and their releases meet again after 999 * 10^15 ticks.
  unit = max_ticks / 2000
  tasks =
    tasks_of([(2000 * unit, max_ticks, 1000 * unit, 0), (1998 * unit, max_ticks, 999 * unit, 0)])
  checked = try plan.check(Settings { tasks, thresholds: [1, 1] }, plenty_of_steps)
  outcome = confirm(checked, Effort { ..thorough, random_runs: 0 })
  expect outcome.responses == checked.responses and outcome.runs_cut_short == 0

  // The lower task's worst case has all those jobs, and the higher's has two and its blocker.
  expect outcome.jobs == 999 + 1000 + 3
}
