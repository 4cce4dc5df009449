import ./helpers { plenty_of_steps, random_tasks }
import ./search { Impossible }

// The words of each line in the block of the report that has this heading, after the heading.
fn rows_under(report: Str, heading: Str) -> List<List<Str>> {
  block = report.cut_text(heading).1 else panic("no heading {heading}")
  block.cut_text("\n\n").0.lines()[1..].map(line => line.words().list())
}

fn number(word: Str) -> Int { word.to_int() else panic("not a number: {word}") }

test "the printed chain can nest under the printed settings, and adds up to the requirement" (
  seed: u32,
) {
  tasks = random_tasks(seed, 6)
  lines = tasks.map(task => "t{task.id} {task.period} {task.deadline} {task.cost} {task.stack}")
  list = task_list.parse(lines.join("\n"))
  settings = search.fewest_preemptions(tasks, plenty_of_steps) catch Impossible(_) { return }
  checked = try plan.check(settings, plenty_of_steps)
  effort = simulation.Effort { random_runs: 1, seed, max_jobs: 1000 }
  report = text(list, checked, simulation.confirm(checked, effort))

  printed = rows_under(report, "priority  threshold")
  expect printed.map(words => words[0]).sorted() == ["t0", "t1", "t2", "t3", "t4", "t5"]

  var total = 0, threshold = -1
  for link in rows_under(report, "frame  total") {
    setting = try printed.first_where(words => words[0] == link[0])
    expect number(setting[1]) > threshold
    threshold = number(setting[2])

    expect number(link[1]) == tasks[number(link[0][1..])].stack
    total += number(link[1])
    expect number(link[2]) == total
  }

  expect report.contains("Stack requirement: {total} bytes\n")
  expect report.contains("Deepest simulated stack: {total} bytes\n")
}
