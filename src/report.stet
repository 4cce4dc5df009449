// The text that the command prints.
import unicode
import ./load
import ./margin { Growth }
import ./plan { Plan }
import ./simulation { Outcome }
import ./task_list { TaskList }

pub fn text(list: TaskList, plan: Plan, growth: Growth?, outcome: Outcome) -> Text {
  [
    summary(plan) + growth_line(growth),
    settings_tables(list, plan, outcome),
    chain_table(list, plan),
    confirmation(outcome),
  ].join("\n")
}

fn summary(plan: Plan) -> Text {
  tasks = plan.settings.tasks

  // The pairs leave out the handlers, which are above all the tasks.
  count = tasks.count(task => not task.is_handler())
  preemptions = plan.settings.thresholds[..count].sum(threshold => count - 1 - threshold)
  pairs = count * (count - 1) / 2

  """
    Every deadline is met, at a processor load of {load.percent(tasks).to_fixed(1)}%.
    Pairs of tasks in which one can preempt the other: {preemptions} of {pairs}
    Sum of all the stack sizes: {tasks.sum(task => task.stack)} bytes
    Stack requirement: {plan.heaviest.bytes} bytes

    """
}

fn growth_line(growth: Growth?) -> Text {
  Growth { percent, fits } = growth else return ""
  answer = if fits { "yes" } else { "no" }
  "Costs can grow by {percent}%: {answer}\n"
}

// Returns the handlers' table, if there are any, and then the tasks'.
fn settings_tables(list: TaskList, plan: Plan, outcome: Outcome) -> Text {
  time_headings: List<Text> = ["blocking", "response", "simulated", "deadline"]
  var handler_rows: List<List<Text>> = [["handler", "level"] + time_headings]
  var task_rows: List<List<Text>> = [["task", "priority", "threshold"] + time_headings]
  for priority, task in reverse plan.settings.tasks {
    times: List<Int> = [
      plan.settings.blocking(priority),
      plan.responses[priority],
      outcome.responses[priority],
      task.deadline,
    ]

    if task.level is some(level) {
      handler_rows.push(row(list.name(task), [level] + times))
    } else {
      task_rows.push(row(list.name(task), [priority, plan.settings.thresholds[priority]] + times))
    }
  }

  if handler_rows.size == 1 { return format(task_rows) }
  "{format(handler_rows)}\n{format(task_rows)}"
}

fn chain_table(list: TaskList, plan: Plan) -> Text {
  var rows: List<List<Text>> = [["task", "frame", "total"]], total = 0
  for priority in plan.heaviest.priorities {
    task = plan.settings.tasks[priority]
    total += task.stack
    rows.push(row(list.name(task), [task.stack, total]))
  }

  "The heaviest chain, in which each task is preempted by the next:\n{format(rows)}"
}

fn confirmation(outcome: Outcome) -> Text {
  var lines = """
    Simulated {outcome.jobs} jobs in {outcome.runs} runs, and none missed its deadline.
    Deepest simulated stack: {outcome.peak_stack} bytes

    """

  if outcome.runs_cut_short > 0 {
    lines.add("Runs that were too long to finish (see --max-jobs): {outcome.runs_cut_short}\n")
  }

  lines
}

fn row(name: Str, numbers: [Int]) -> List<Text> {
  var cells: List<Text> = [name]
  for number in numbers { cells.push("{number}") }
  cells
}

// Names go on the left of their column, and numbers on the right of theirs.
fn format(rows: [List<Text>]) -> Text {
  alignments = List.filled_by(rows[0].size, column => {
    if column == 0 { unicode.Align.left } else { unicode.Align.right }
  })

  unicode.format_table(rows, alignments)
}
