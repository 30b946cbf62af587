// What the code's shape alone says: where paths merge, and which variables are live.
import ./program { Address, Program, Variable }

// Each list has an item for each instruction.
pub type Flow {
  // The variables that may be read from here on, before they're next written.
  pub readonly live: List<List<Variable>>,
  // Whether more than one path leads here. Every loop passes through such a place.
  pub readonly is_merge: List<Bool>,
}

pub fn Flow.new(program: Program) -> Flow {
  before = predecessors(program)
  Flow {
    live: live_variables(program, before),
    is_merge: List.filled_by(before.size, address => address == 0 or before[address].size > 1),
  }
}

fn predecessors(program: Program) -> List<List<Address>> {
  var before = List.filled(program.instructions.size, List<Address>())
  for address, instruction in program.instructions {
    if instruction.operation.falls_through() { before[address + 1].push(address) }
    if instruction.operation is :jump(target) | :branch(target) { before[target].push(address) }
  }

  before
}

// Walks back from each variable's reads to its writes. That takes time in proportion to the
// answer's size, however many short-lived variables a compiler has made.
fn live_variables(program: Program, before: [List<Address>]) -> List<List<Variable>> {
  var reads = SideTable<Variable, List<Address>>.filled(program.variable_names, [])
  for address, instruction in program.instructions {
    for operand in instruction.operands {
      if operand is :variable(variable) { reads[variable].push(address) }
    }
  }

  var live = List.filled(program.instructions.size, List<Variable>())
  for variable: Variable, _ in program.variable_names {
    edit pending = reads[variable]
    while pending.pop() is some(address) {
      if live[address].last() == variable { continue }
      live[address].push(variable)
      for earlier in before[address] {
        if program.instructions[earlier].to != variable { pending.push(earlier) }
      }
    }
  }

  live
}
