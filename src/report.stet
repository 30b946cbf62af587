// Writes an analysis's findings for a person to read.
import ./calls { Depth }
import ./findings { Findings, Outcome }
import ./prediction { Reach, Warning }
import ./program { Instruction, Program }
import ./value { Value }

// A longer instruction pushes its own values to the right, and not every row's.
const max_column_width = 32
const blurred_label = "  without collection:"

pub fn write(program: Program, outcome: Outcome) -> Text {
  match outcome {
    :finished(findings) => findings_text(program, findings)
    :out_of_states(limit, depth) => limit_text(limit, depth)
  }
}

fn limit_text(limit: Int, depth: Depth?) -> Text {
  or_less_depth = if depth == 0 { "" } else { " or a smaller --call-depth" }
  """
    The analysis reached its state limit of {limit}, and stopped before it had seen every path.
    It makes no predictions, and nothing is known to be safe. Try a larger --max-states{or_less_depth}.

    """
}

fn findings_text(program: Program, findings: Findings) -> Text {
  var out = ""
  write_values(edit out, program, findings)
  if findings.warnings.is_empty() {
    out.add("\nNo warnings: no run of this program can go wrong.\n")
  } else {
    write_warnings(edit out, program, "Warnings", findings.warnings)
  }

  title = "False warnings that collection eliminated"
  states = "Stored states: {findings.prediction.stored_states}"
  match findings.comparison {
    :finished(comparison) => {
      write_warnings(edit out, program, title, comparison.eliminated)
      out.add("\n{states} ({comparison.uncollected.stored_states} without collection)\n")
    }
    :out_of_states => {
      out.add("\n{title}: unknown\n")
      out.add("\n{states} (without collection, the analysis reached its state limit)\n")
    }
    :skipped => out.add("\n{title}: not compared\n\n{states}\n")
  }

  out
}

fn write_values(edit out: Text, program: Program, findings: Findings) {
  codes = program.instructions.map(instruction => program.instruction_text(instruction))
  widest = codes.map(code => code.char_count()).max() else 0
  width = widest.clamp(blurred_label.size, max_column_width)

  write_row(edit out, "line", "instruction".pad_end(width), "possible values")
  functions = Map.of(program.functions, function => (function.entry, function))
  for address, instruction in program.instructions {
    if functions.get(address) is some(function) {
      out.push('\n')
      write_row(edit out, "{function.line}", program.function_text(function), "")
    }

    values = reach_text(program, instruction, findings.prediction.reaches[address])
    write_row(edit out, "{instruction.line}", codes[address].pad_end(width), values)

    :finished(comparison) = findings.comparison else continue
    blurred = reach_text(program, instruction, comparison.uncollected.reaches[address])
    if blurred != values {
      write_row(edit out, "", blurred_label.pad_end(width), blurred)
    }
  }
}

fn write_row(edit out: Text, line: Str, code: Str, values: Str) {
  out.add("{line.pad_start(5)}  {code}  {values}".trim_end())
  out.push('\n')
}

// Writes the variables that are read and the one that's written, as in "n {1, 2} -> m {2, 4}".
fn reach_text(program: Program, instruction: Instruction, found: Reach?) -> Text {
  reach = found else return "unreachable"
  var parts = List<Text>()
  for position, operand in instruction.operands {
    if operand is :variable(variable) and instruction.operands.find(operand) == position {
      parts.push(variable_text(program, program.variable_names[variable], reach.operands[position]))
    }
  }

  if instruction.to is some(variable) {
    parts.push("-> {variable_text(program, program.variable_names[variable], reach.written)}")
  }

  if parts.is_empty() { "reached" } else { parts.join(" ") }
}

fn variable_text(program: Program, name: Str, value: Value) -> Text {
  "{name} {value.text(site => program.instructions[Int(site)].line)}"
}

fn write_warnings(edit out: Text, program: Program, title: Str, warnings: Set<Warning>) {
  out.add("\n{title}: {warnings.size}\n")
  for warning in warnings {
    instruction = program.instructions[warning.address]
    operand = program.operand_text(warning.operand)
    out.add("  line {instruction.line}: {operand} {warning.fault.message}\n")
  }
}
