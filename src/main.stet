// thresholds [FILE]
import cli
import io
import system
import ./task_list

// Assigns priorities and preemption thresholds so that tasks fit in the smallest shared stack.
// Each line of FILE, or of standard input, is: name period deadline cost stack
data Options { file: cli.FileOrDash? }

Options is cli.Cli { file as "FILE" }

table Failure | exit_code: u8 {
  bad_input   | 2
  lost_output | 3
}

fn main() -> u8 {
  options = cli.read<Options>("thresholds") catch e { return cli.report(e) }
  input = read_input(options.file) catch e { return report_failure(:bad_input, "{e}") }
  list = task_list.parse(input) catch e { return report_failure(:bad_input, "{e}") }

  io.with_stdout(add => add("{list.tasks.size.with_noun("task", "tasks")}\n")) catch e {
    return report_failure(:lost_output, "the output is incomplete: {e}")
  }

  0
}

fn read_input(file: cli.FileOrDash?) -> List<u8> {
  reader = io.reader_or_stdin(file?.path())
  reader.read_all()
}

// Prints the message on standard error, and returns the exit code.
fn report_failure(failure: Failure, message: Str) -> u8 {
  io.report(failure.exit_code, "thresholds: {system.unquoted_line(message)}")
}
