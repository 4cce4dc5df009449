// thresholds [OPTIONS] [FILE]
import cli
import io
import system
import ./analysis { GaveUp }
import ./handlers
import ./load
import ./margin { Growth, Percent }
import ./plan { Plan }
import ./report
import ./search { Impossible }
import ./simulation { Effort }
import ./solution
import ./task_list { Task, TaskList }

// Assigns priorities and preemption thresholds so that tasks fit in the smallest shared stack.
// Each line of FILE, or of standard input, is: name period deadline cost stack
// An interrupt handler's line ends with irq=LEVEL, from 0 to 255, and larger is more urgent.
data Options {
  file: cli.FileOrDash?,
  margin: Percent?,                // leave room for costs to grow by P%, in the same stack
  runs: Size = 100,                // how many random runs to simulate, besides the worst cases
  seed: Int = 1,                   // chooses the random runs
  max_jobs: Limit = 1_000_000,     // cut a simulated run short after this many jobs
  max_steps: Limit = 100_000_000,  // give up if analyzing a task or handler takes more steps
}

type Limit = Int where 1 <= it <= 1 << 56

Options is cli.Cli { file as "FILE", margin as "--margin P" }

table Failure | exit_code: u8 {
  impossible  | 1
  bad_input   | 2
  lost_output | 3
  undecided   | 4
}

fn main() -> u8 {
  // The report is of the plan that was found for the list that was read, and of its simulation.
  claim before report.text(listed, proposed, told, simulated) {
    (last task_list.parse returned parsed and parsed == listed)
      and (last propose(listed, _, _) returned found and found == (proposed, told))
      and (last simulation.confirm(proposed, _) returned seen and seen == simulated)
  }

  // A list with a zero byte gets no settings, and one that may be cut short gets none in silence.
  claim before report.text(_, _, _, _) {
    last read_input returned bytes
      and not bytes.has(0)
      and (bytes.last() == '\n' or Log.line called)
  }

  claim before report_failure(failure, _) {
    if failure is :impossible {
      last task_list.parse returned parsed and propose(parsed, _, _) failed Impossible(_)
    }
  }

  // It only exits with 0 once its output has been written, and exits with 3 if that fails.
  claim Exit.quit never called
  claim (result == 0) == (io.with_stdout returned _)
  claim (result == 3) == (io.with_stdout failed)

  options = cli.read<Options>("thresholds", prints_help: false) catch e {
    if e.reason is not :help { return cli.report(e) }
    return print_output(e.help.map(line => line.unquoted() + "\n").join(""))
  }

  input = read_input(options.file) catch e { return report_failure(:bad_input, "{e}") }
  list = task_list.parse(input) catch e { return report_failure(:bad_input, "{e}") }
  if task_list.unended_line(input) is some(number) {
    print_message("warning: line {number} has no line ending, so the list may be cut short")
  }

  (best, growth) = propose(list, options.margin, options.max_steps) catch e {
    return match e {
      Impossible(reason) => report_failure(:impossible, why_impossible(list, reason))
      GaveUp(reason) => report_failure(:undecided, why_undecided(reason))
      MarginUndecided(reason) => report_failure(:undecided, why_margin_undecided(reason))
    }
  }

  effort = Effort { random_runs: options.runs, seed: options.seed, max_jobs: options.max_jobs }
  outcome = simulation.confirm(best, effort)
  print_output(report.text(list, best, growth, outcome))
}

fn read_input(file: cli.FileOrDash?) -> List<u8> {
  reader = io.reader_or_stdin(file?.path())
  reader.read_all()
}

// The list has settings, but the analysis gave up on finding room for its costs to grow.
data MarginUndecided { percent: Percent, cause: GaveUp }

// Returns the plan to print, and if a margin is wanted, whether it has that room.
fn propose(list: TaskList, wanted: Percent?, max_steps: Size) -> (Plan, Growth?) {
  claim never panics except [chain.heaviest, search.Search.add_preemptors]
  claim terminates

  // With a margin too, only an impossible list is called that, and the plan meets the deadlines of
  // the costs as listed in the least stack.
  claim if fails Impossible(_) { not solution.has_solution(list.tasks) }
  claim if succeeds {
    solution.is_solution(result.0.settings, list.tasks)
      and solution.no_solution_needs_less(list.tasks, result.0.heaviest.bytes)
  }

  // When tasks are blamed and any costs more than its deadline, exactly those that do are named.
  spec too_costly = list.tasks.filter(task => not task.is_handler() and task.cost > task.deadline)
  claim if fails Impossible(reason) and not too_costly.is_empty() {
    search.blamed_tasks(reason).is_empty() or search.blamed_tasks(reason) == too_costly
  }

  // The listed deadlines are only in doubt if they would be without a margin.
  claim (fails GaveUp(_)) == (find_plan(list, max_steps) failed GaveUp(_))
  claim if fails MarginUndecided(undecided) {
    solution.has_solution(list.tasks) and undecided.percent == wanted
  }

  // There's an answer just for the margin that's wanted, and it's true of the plan's own settings.
  claim if succeeds { result.1?.percent == wanted }
  claim if succeeds and result.1 is some(answer) {
    answer.fits == margin.has_room(result.0.settings, answer.percent)
  }

  // A yes comes with the grown list's settings, and a no only if none has the room in this stack.
  claim if succeeds and result.1 is some(answer) {
    if answer.fits {
      margin.is_best_once_grown(result.0.settings, list.tasks, answer.percent)
    } else {
      margin.room_needs_more(list.tasks, answer.percent, result.0.heaviest.bytes)
    }
  }

  // Without a yes, the plan is the usual one.
  claim if succeeds and result.1?.fits != true {
    last find_plan(list, max_steps) returned found and found == result.0
  }

  usual = find_plan(list, max_steps)
  percent = wanted else return (usual, none)

  // The least stack comes first, so a margin may not add to it (rule 7 in NOTES.md).
  roomy = margin.plan_with_room(list, percent, usual.heaviest.bytes, max_steps) catch cause {
    fail MarginUndecided { percent, cause }
  }

  growth = Growth { percent, fits: roomy is not none }
  (roomy else usual, growth)
}

fn find_plan(list: TaskList, max_steps: Size) -> Plan {
  // No sum of times overflows, and the check never refuses what the search chose. The two functions
  // that are left out add up stack sizes and count pairs, which fit for up to 2^31 tasks.
  claim never panics except [chain.heaviest, search.Search.add_preemptors]
  claim terminates

  // The tasks are only called impossible if no setting would do.
  claim if fails Impossible(_) { not solution.has_solution(list.tasks) }

  // The plan has each task and handler once, keeps the levels, and is the best that meets the
  // deadlines.
  claim if succeeds { is_permutation(result.settings.tasks, list.tasks) }
  claim if succeeds { handlers.keeps_levels(result.settings) }
  claim if succeeds {
    solution.no_solution_needs_less(list.tasks, result.heaviest.bytes)
      and solution.has_no_needless_preemption(result.settings, list.tasks)
      and solution.breaks_ties(list.tasks, result.settings.tasks, result.settings.thresholds)
  }

  settings = search.fewest_preemptions(list.tasks, max_steps)
  plan.check(settings, max_steps) else panic("the search chose settings that miss a deadline")
}

fn why_impossible(list: TaskList, reason: Impossible) -> Text {
  cause = match reason {
    :overloaded => {
      "the processor's load is over 100% (about {load.percent(list.tasks).to_fixed(1)}%)"
    }
    :late_handlers(late) => "these handlers can be late: {names(list, late)}"
    :too_costly([task]) => "{list.name(task)} costs more than its deadline"
    :too_costly(tasks) => "these tasks cost more than their deadlines: {names(list, tasks)}"
    :none_can_be_lowest([task]) => "{list.name(task)} is late with only the handlers above it"
    :none_can_be_lowest(tasks) => "none of these can be below all the others: {names(list, tasks)}"
  }

  "no setting meets every deadline, since {cause}"
}

fn names(list: TaskList, tasks: [Task]) -> Text { tasks.map(task => list.name(task)).join(", ") }

fn why_undecided(reason: GaveUp) -> Text {
  "can't tell whether the deadlines can be met, since {why_gave_up(reason)}"
}

fn why_margin_undecided(reason: MarginUndecided) -> Text {
  doubt = "can't tell whether costs can grow by {reason.percent}%"
  "the deadlines can be met as listed, but {doubt}, since {why_gave_up(reason.cause)}"
}

fn why_gave_up(reason: GaveUp) -> Text {
  match reason {
    :too_many_steps => "a busy period takes more steps to analyze than --max-steps allows"
    :too_long => "a busy period lasts more than {analysis.max_busy_ticks} ticks"
  }
}

// Prints the text on standard output, and returns the exit code.
fn print_output(text: Str) -> u8 {
  io.with_stdout(add => add(text)) catch e {
    return report_failure(:lost_output, "the output is incomplete: {e}")
  }

  0
}

// Prints the message on standard error, and returns the exit code.
fn report_failure(failure: Failure, message: Str) -> u8 {
  print_message(message)
  failure.exit_code
}

fn print_message(message: Str) { Log.line("thresholds: {system.unquoted_line(message)}") }
