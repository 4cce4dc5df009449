import ./task_list { Task }

pub const plenty_of_steps = 1_000_000

// Returns the tasks with these periods, deadlines, costs and stack sizes.
pub fn tasks_of(rows: [(Int, Int, Int, Int)]) -> List<Task> {
  List.filled_by(rows.size, id => {
    (period, deadline, cost, stack) = rows[id]
    Task { id, period, deadline, cost, stack }
  })
}

// Wang and Saksena's example, lowest priority first. It meets its deadlines with the thresholds
// 1, 2 and 2, but neither with full preemption nor with none.
pub fn classic_tasks() -> List<Task> {
  tasks_of([(200, 100, 35, 400), (80, 80, 20, 200), (70, 50, 20, 100)])
}

// Returns every list of thresholds that `count` tasks can have.
pub fn all_thresholds(count: Size) -> List<List<Size>> {
  var lists: List<List<Size>> = [[]]
  for priority in 0..count {
    var longer = List<List<Size>>()
    for list in lists {
      for threshold in priority..count { longer.push(list + [threshold]) }
    }

    lists = longer
  }

  lists
}
