// thresholds [OPTIONS] [FILE]
import cli
import io
import system
import ./analysis { GaveUp }
import ./explain
import ./margin { Percent }
import ./proposal { MarginUndecided, propose }
import ./report
import ./search { Impossible }
import ./simulation { Effort }
import ./task_list

// Assigns priorities and preemption thresholds so that tasks fit in the smallest shared stack.
// Each line of FILE, or of standard input, is: name period deadline cost stack
// An interrupt handler's line ends with irq=LEVEL, from 0 to 255, and larger is more urgent.
data Options {
  file: cli.FileOrDash?,
  margin: Percent?,                // leave room for costs to grow by P%, in the same stack
  runs: Size = 100,                // how many random runs to simulate, besides the worst cases
  seed: Int = 1,                   // chooses the random runs
  max_jobs: Limit = 1_000_000,     // cut a simulated run short after this many jobs
  max_steps: Limit = 100_000_000,  // give up if analyzing a task or handler takes more steps
}

// The simulation and the analysis take their limits as Sizes, and this is the largest Size. With
// `Size.largest()` here, `cli` would leave the range out of the help and its messages.
const max_limit = 1 << 56

type Limit = Int where 1 <= it <= max_limit

Options is cli.Cli { file as "FILE", margin as "--margin P" }

table Failure | exit_code: u8 {
  impossible  | 1
  bad_input   | 2
  lost_output | 3
  undecided   | 4
}

fn main() -> u8 {
  // The report is of the plan that was found for the list that was read, and of its simulation.
  claim before report.text(listed, proposed, told, simulated) {
    (last task_list.parse returned parsed and parsed == listed)
      and (last propose(listed, _, _) returned found and found == (proposed, told))
      and (last simulation.confirm(proposed, _) returned seen and seen == simulated)
  }

  // A list with a zero byte gets no settings, and one that may be cut short gets none in silence.
  claim before report.text(_, _, _, _) {
    last read_input returned bytes
      and not bytes.has(0)
      and (bytes.last() == '\n' or Log.line called)
  }

  claim before report_failure(failure, _) {
    if failure is :impossible {
      last task_list.parse returned parsed and propose(parsed, _, _) failed Impossible(_)
    }
  }

  // It only exits with 0 once its output has been written, and exits with 3 if that fails.
  claim Exit.quit never called
  claim (result == 0) == (io.with_stdout returned _)
  claim (result == 3) == (io.with_stdout failed)

  options = cli.read<Options>("thresholds", prints_help: false) catch e {
    if e.reason is not :help { return cli.report(e) }
    return print_output(e.help.map(line => line.unquoted() + "\n").join(""))
  }

  input = read_input(options.file) catch e { return report_failure(:bad_input, "{e}") }
  list = task_list.parse(input) catch e { return report_failure(:bad_input, "{e}") }
  if task_list.unended_line(input) is some(number) {
    print_message("warning: line {number} has no line ending, so the list may be cut short")
  }

  (best, growth) = propose(list, options.margin, options.max_steps) catch e {
    return match e {
      Impossible(reason) => report_failure(:impossible, explain.impossible(list, reason))
      GaveUp(reason) => report_failure(:undecided, explain.undecided(reason))
      MarginUndecided(reason) => report_failure(:undecided, explain.margin_undecided(reason))
    }
  }

  effort = Effort { random_runs: options.runs, seed: options.seed, max_jobs: options.max_jobs }
  outcome = simulation.confirm(best, effort)
  print_output(report.text(list, best, growth, outcome))
}

fn read_input(file: cli.FileOrDash?) -> List<u8> {
  reader = io.reader_or_stdin(file?.path())
  reader.read_all()
}

// Prints the text on standard output, and returns the exit code.
fn print_output(text: Str) -> u8 {
  io.with_stdout(add => add(text)) catch e {
    return report_failure(:lost_output, "the output is incomplete: {e}")
  }

  0
}

// Prints the message on standard error, and returns the exit code.
fn report_failure(failure: Failure, message: Str) -> u8 {
  print_message(message)
  failure.exit_code
}

fn print_message(message: Str) { Log.line("thresholds: {system.unquoted_line(message)}") }
