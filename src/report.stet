// The text that the command prints.
import unicode
import ./load
import ./plan { Plan }
import ./simulation { Outcome }
import ./task_list { TaskList }

pub fn text(list: TaskList, plan: Plan, outcome: Outcome) -> Text {
  [
    summary(plan),
    settings_table(list, plan, outcome),
    chain_table(list, plan),
    confirmation(outcome),
  ].join("\n")
}

fn summary(plan: Plan) -> Text {
  tasks = plan.settings.tasks
  preemptions = plan.settings.thresholds.sum(threshold => tasks.size - 1 - threshold)
  pairs = tasks.size * (tasks.size - 1) / 2

  """
    Every deadline is met, at a processor load of {load.percent(tasks).to_fixed(1)}%.
    Pairs of tasks in which one can preempt the other: {preemptions} of {pairs}
    Sum of all the stack sizes: {tasks.sum(task => task.stack)} bytes
    Stack requirement: {plan.heaviest.bytes} bytes

    """
}

fn settings_table(list: TaskList, plan: Plan, outcome: Outcome) -> Text {
  var rows: List<List<Text>> = [
    ["task", "priority", "threshold", "blocking", "response", "simulated", "deadline"],
  ]
  for priority, task in reverse plan.settings.tasks {
    rows.push(row(list.name(task), [
      priority,
      plan.settings.thresholds[priority],
      plan.settings.blocking(priority),
      plan.responses[priority],
      outcome.responses[priority],
      task.deadline,
    ]))
  }

  format(rows)
}

fn chain_table(list: TaskList, plan: Plan) -> Text {
  var rows: List<List<Text>> = [["task", "frame", "total"]], total = 0
  for priority in plan.heaviest.priorities {
    task = plan.settings.tasks[priority]
    total += task.stack
    rows.push(row(list.name(task), [task.stack, total]))
  }

  "The heaviest chain, in which each task is preempted by the next:\n{format(rows)}"
}

fn confirmation(outcome: Outcome) -> Text {
  var lines = """
    Simulated {outcome.jobs} jobs in {outcome.runs} runs, and none missed its deadline.
    Deepest simulated stack: {outcome.peak_stack} bytes

    """

  if outcome.runs_cut_short > 0 {
    lines.add("Runs that were too long to finish (see --max-jobs): {outcome.runs_cut_short}\n")
  }

  lines
}

fn row(name: Str, numbers: [Int]) -> List<Text> {
  var cells: List<Text> = [name]
  for number in numbers { cells.push("{number}") }
  cells
}

// Names go on the left of their column, and numbers on the right of theirs.
fn format(rows: [List<Text>]) -> Text {
  alignments = List.filled_by(rows[0].size, column => {
    if column == 0 { unicode.Align.left } else { unicode.Align.right }
  })

  unicode.format_table(rows, alignments)
}
