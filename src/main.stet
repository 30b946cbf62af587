// heaps [--max-states N] [--call-depth N] [--no-comparison] [--no-learning] [FILE]
//
// Reads a program's instruction records, and prints the values that can reach each instruction.
import big
import cli
import io
import system
import ./analysis { StateLimit }
import ./calls { Depth }
import ./findings { examine }
import ./records
import ./report

// Predicts the values that can reach each instruction of a program.
data Options {
  file: cli.File?,  // instruction records, one on each line; without it, standard input is read
  max_states: StateLimit = 100_000,  // stop if more states than this have to be stored
  call_depth: big.Nat?,  // tell chains of calls apart by their last N calls; without it, by all
  no_comparison: Bool,  // skip the second analysis, which shows what collection gained
  no_learning: Bool,  // let a test narrow only its own operand
}

Options is cli.Cli {
  file as "FILE", max_states as "--max-states N", call_depth as "--call-depth N"
}

// A depth that's too large for an Int is longer than any chain, so it's the same as having none.
fn Options.depth(self) -> Depth? { Depth.of(try @call_depth?.to_u64()) }

// The other exit codes are in findings.Verdict.
const exit_bad_input: u8 = 2
const exit_output_lost: u8 = 4

// Prints the message on standard error, with any control characters escaped, and returns the code.
fn report_error(exit_code: u8, message: Str) -> u8 {
  io.report(exit_code, "heaps: {system.unquoted_line(message)}")
}

fn main() -> u8 {
  options = cli.read<Options>("heaps") catch e { return cli.report(e) }
  source = io.reader_or_stdin(options.file?.path()).read_all() catch e {
    return report_error(exit_bad_input, "{e}")
  }

  program = records.read(source) catch e {
    return report_error(exit_bad_input, "line {e.line}: {e.problem}")
  }

  outcome = examine(
    program,
    options.max_states,
    options.depth(),
    compares: not options.no_comparison,
    learns: not options.no_learning,
  )
  io.with_stdout(add => add(report.write(program, outcome))) catch e {
    return report_error(exit_output_lost, "the output is incomplete: {e}")
  }

  outcome.verdict().exit_code
}
