// heaps [FILE]
//
// Reads a program's instruction records, and prints the values that can reach each instruction.
import cli
import io
import system
import ./findings { examine }
import ./records
import ./report

// Predicts the values that can reach each instruction of a program.
data Options {
  file: cli.File?,  // instruction records, one on each line; without it, standard input is read
}

Options is cli.Cli { file as "FILE" }

const exit_safe: u8 = 0
const exit_warnings: u8 = 1
const exit_bad_input: u8 = 2
const exit_output_lost: u8 = 4

// Prints the message on standard error, with any control characters escaped, and returns the code.
fn report_error(exit_code: u8, message: Str) -> u8 {
  io.report(exit_code, "heaps: {system.unquoted_line(message)}")
}

fn main() -> u8 {
  options = cli.read<Options>("heaps") catch e { return cli.report(e) }
  source = io.reader_or_stdin(options.file?.path()).read_all() catch e {
    return report_error(exit_bad_input, "{e}")
  }

  program = records.read(source) catch e {
    return report_error(exit_bad_input, "line {e.line}: {e.problem}")
  }

  findings = examine(program)
  io.with_stdout(add => add(report.write(program, findings))) catch e {
    return report_error(exit_output_lost, "the output is incomplete: {e}")
  }

  if findings.warnings.is_empty() { exit_safe } else { exit_warnings }
}
