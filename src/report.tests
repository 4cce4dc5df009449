import ./helpers { classic_settings, classic_tasks, listing, plenty_of_steps, random_tasks }
import ./model
import ./search { Impossible }
import ./settings { Settings }

// The words of each line in the block of the report that has this heading, after the heading.
fn rows_under(report: Str, heading: Str) -> List<List<Str>> {
  block = report.cut_text(heading).1 else panic("no heading {heading}")
  block.cut_text("\n\n").0.split('\n').list()[1..].map(line => line.words().list())
}

fn number(word: Str) -> Int { word.to_int() else panic("not a number: {word}") }

test "the printed chain can nest under the printed settings, and adds up to the requirement" (
  seed: u32,
) {
  tasks = random_tasks(seed, 6)
  list = task_list.parse(listing(tasks))
  settings = search.fewest_preemptions(tasks, plenty_of_steps) catch Impossible(_) { return }
  checked = try plan.check(settings, plenty_of_steps)
  effort = simulation.Effort { random_runs: 1, seed, max_jobs: 1000 }
  report = text(list, checked, none, simulation.confirm(checked, effort))

  printed = rows_under(report, "priority  threshold")
  expect printed.map(words => words[0]).sorted() == ["t0", "t1", "t2", "t3", "t4", "t5"]

  var total = 0, threshold = -1
  for link in rows_under(report, "frame  total") {
    setting = try printed.first_where(words => words[0] == link[0])
    expect number(setting[1]) > threshold
    threshold = number(setting[2])

    expect number(link[1]) == tasks[number(link[0][1..])].stack
    total += number(link[1])
    expect number(link[2]) == total
  }

  expect report.contains("Stack requirement: {total} bytes\n")
  expect report.contains("Deepest simulated stack: {total} bytes\n")
}

type TaskCount = Int where 1 <= it <= 16
type HandlerCount = Int where 1 <= it <= 8

test "with handlers or without, every column and count is the model's" (
  seed: u32,
  count: TaskCount,
  some_handlers: HandlerCount,
) {
  handler_count = Size(each(0, some_handlers))
  known = model.planted(seed, count + handler_count, handler_count)
  tasks = known.tasks.sorted_by(task => task.id)
  list = task_list.parse(listing(tasks))
  checked = try plan.check(search.fewest_preemptions(list.tasks, plenty_of_steps), plenty_of_steps)
  effort = simulation.Effort { random_runs: 0, seed, max_jobs: 1_000_000 }
  report = text(list, checked, none, simulation.confirm(checked, effort))

  // The tasks' settings are as printed, and the handlers' are the model's own.
  task_rows = rows_under(report, "priority  threshold").reversed()
  printed = Settings {
    tasks: task_rows.map(words => tasks[number(words[0][1..])]) + known.tasks[count..],
    thresholds: task_rows.map(words => Size(number(words[2]))) + known.thresholds[count..],
  }

  expect printed == checked.settings and model.obeys_levels(printed)

  var rows = task_rows
  if handler_count > 0 { rows += rows_under(report, "handler  level").reversed() }
  expect rows.size == tasks.size

  links = rows_under(report, "frame  total").map(words => tasks[number(words[0][1..])])
  var jobs = links.size
  for priority, task in printed.tasks {
    run = try model.worst_case(printed, priority)
    setting = if task.level is some(level) {
      "{level}"
    } else {
      "{priority} {printed.thresholds[priority]}"
    }

    times = "{model.blocking(printed, priority)} {run.slowest} {run.slowest} {task.deadline}"
    expect rows[priority].join(" ") == "t{task.id} {setting} {times}"
    jobs += run.jobs
  }

  var expected_links = links.filter(link => link.level is none)
  for level in 0..=255 {
    rivals = tasks.filter(task => task.level == level and task.stack > 0)
    if rivals.max_by(task => (task.stack, -task.id)) is some(heaviest) {
      expected_links.push(heaviest)
    }
  }

  expect links == expected_links
  expect rows_under(report, "frame  total").all(link => link[1] != "0")
  expect report.contains("Stack requirement: {links.sum(link => link.stack)} bytes\n")
  expect report.contains("Deepest simulated stack: {links.sum(link => link.stack)} bytes\n")

  preemptions = printed.thresholds[..count].sum(threshold => {
    printed.tasks[threshold + 1..].count(rival => rival.level is none)
  })

  expect report.contains("can preempt the other: {preemptions} of {count * (count - 1) / 2}\n")
  expect report.contains("Sum of all the stack sizes: {tasks.sum(task => task.stack)} bytes\n")
  expect report.contains("Simulated {jobs} jobs in {tasks.size + 1} runs,")

  percent = try (try report.cut_text("load of ").1).cut('%').0.to_float()
  expect (percent - tasks.sum(task => F64(100 * task.cost) / F64(task.period))).abs() < 0.0501
}

test "what the kernel saw is printed as it is, even where it falls short of the analysis" {
  list = task_list.parse(listing(classic_tasks()))
  checked = try plan.check(classic_settings(), plenty_of_steps)
  outcome = Outcome { runs: 7, runs_cut_short: 1, jobs: 9, peak_stack: 400, responses: [3, 2, 1] }
  report = text(list, checked, none, outcome)
  expect rows_under(report, "priority  threshold").map(words => words[4..6].join(" "))
    == ["40 1", "75 2", "95 3"]
  expect report.contains("Stack requirement: 500 bytes\n")
  expect report.contains("Deepest simulated stack: 400 bytes\n")
  expect report.ends_with("(see --max-jobs): 1\n")
}

test "a task that needs no stack is left out of the chain, even if that empties it" {
  list = task_list.parse("idle 5 5 1 0")
  checked = try plan.check(Settings { tasks: list.tasks, thresholds: [0] }, plenty_of_steps)
  expect rows_under(chain_table(list, checked) + "\n", "frame  total").is_empty()
  expect summary(checked).ends_with("Stack requirement: 0 bytes\n")
}
