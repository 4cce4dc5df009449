import random
import ./settings { Settings }
import ./task_list { Level, Task }

pub const plenty_of_steps = 1_000_000

// How many tasks and handlers a meter might have.
pub type MeterSize = Int where 12 <= it <= 40

// Returns the tasks with these periods, deadlines, costs and stack sizes.
pub fn tasks_of(rows: [(Int, Int, Int, Int)]) -> List<Task> {
  List.filled_by(rows.size, id => {
    (period, deadline, cost, stack) = rows[id]
    Task { id, period, deadline, cost, stack }
  })
}

// Returns the tasks with these levels, so that those that get one are handlers.
pub fn with_levels(tasks: [Task], levels: [Level?]) -> List<Task> {
  List.filled_by(tasks.size, index => Task { ..tasks[index], level: levels[index] })
}

// Returns the task's line in a list.
pub fn line_of(name: Str, task: Task) -> Text {
  irq = if task.level is some(level) { " irq={level}" } else { "" }
  "{name} {task.period} {task.deadline} {task.cost} {task.stack}{irq}"
}

// Returns the tasks as the command reads them, with the names t0, t1 and so on.
pub fn listing(tasks: [Task]) -> Text { tasks.map(task => line_of("t{task.id}", task)).join("\n") }

// Wang and Saksena's example, lowest priority first.
pub fn classic_tasks() -> List<Task> {
  tasks_of([(200, 100, 35, 400), (80, 80, 20, 200), (70, 50, 20, 100)])
}

// The example meets its deadlines with these, but neither with full preemption nor with none.
pub fn classic_settings() -> Settings { Settings { tasks: classic_tasks(), thresholds: [1, 2, 2] } }

// Returns every list of thresholds that `count` tasks can have.
pub fn all_thresholds(count: Size) -> List<List<Size>> {
  var lists: List<List<Size>> = [[]]
  for priority in 0..count {
    var longer = List<List<Size>>()
    for list in lists {
      for threshold in priority..count { longer.push(list + [threshold]) }
    }

    lists = longer
  }

  lists
}

// Returns tasks that load the processor heavily, with deadlines on both sides of their periods.
// The numbers are small, so that events often fall on the same tick.
pub fn random_tasks(seed: Int, count: Size) -> List<Task> {
  var rng = random.new(seed)
  List.filled_by(count, id => {
    scale = [4, 12, 40][rng.below(3)]
    period = rng.between(count, scale * count)
    cost = rng.between(1, max(1, 17 * period / (10 * count)))
    deadline = rng.between(max(cost, period / 2), 3 * period / 2)
    Task { id, period, deadline, cost, stack: rng.below(100) }
  })
}

// Makes handlers of `count` of the tasks, on few enough levels that they often share one. They're
// the ones with the shortest deadlines, or else few lists would have a solution.
pub fn with_handlers(seed: Int, tasks: [Task], count: Size) -> List<Task> {
  var rng = random.new(seed), mixed = copy tasks
  for task in tasks.sorted_by(task => task.deadline)[..count] {
    mixed[task.id].level = Level([0, 1, 255][rng.below(3)])
  }

  mixed
}
