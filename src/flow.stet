// What the code's shape alone says: where paths merge, which variables are live and which calls
// are recursive.
import graph { Graph }
import ./program { Address, Program, Variable }

// Each list has an item for each instruction.
pub type Flow {
  // The variables that may be read from here on, before they're next written.
  pub readonly live: List<List<Variable>>,
  // Whether paths may merge here: after several instructions, a call or a return. Every loop and
  // every recursion passes through such a place.
  pub readonly is_merge: List<Bool>,
  // Whether this is a call that may lead to another call of the function that it's in.
  pub readonly is_recursive: List<Bool>,
}

pub fn Flow.new(program: Program) -> Flow {
  before = predecessors(program)
  Flow {
    live: live_variables(program, before),
    is_merge: merges(program, before),
    is_recursive: recursive_calls(program),
  }
}

fn merges(program: Program, before: [List<Address>]) -> List<Bool> {
  var is_merge = before.map(addresses => addresses.size > 1)
  is_merge[0] = true
  for function in program.functions { is_merge[function.entry] = true }
  for address, instruction in program.instructions {
    if instruction.operation is :call(_) { is_merge[address + 1] = true }
  }

  is_merge
}

// A call is recursive if the caller and the callee are in one component of the call graph.
fn recursive_calls(program: Program) -> List<Bool> {
  // Body 0 is the main code, and each function's follows.
  body_at = List.filled_by(program.instructions.size, address => {
    program.functions.partition_point(function => function.entry <= address)
  })

  var callees = List.filled(program.functions.size + 1, List<Int>())
  for address, instruction in program.instructions {
    if instruction.operation is :call(callee) { callees[body_at[address]].push(Int(callee) + 1) }
  }

  labels = Graph.of_lists(callees).strongly_connected_components().labels
  List.filled_by(program.instructions.size, address => {
    program.instructions[address].operation is :call(callee)
      and labels[body_at[address]] == labels[Int(callee) + 1]
  })
}

fn predecessors(program: Program) -> List<List<Address>> {
  var before = List.filled(program.instructions.size, List<Address>())
  for address, instruction in program.instructions {
    if instruction.operation.falls_through() { before[address + 1].push(address) }
    if instruction.operation is :jump(target) | :branch(target) { before[target].push(address) }
  }

  before
}

// Walks back from each variable's reads to its writes. That takes time in proportion to the
// answer's size, however many short-lived variables a compiler has made.
fn live_variables(program: Program, before: [List<Address>]) -> List<List<Variable>> {
  var reads = SideTable<Variable, List<Address>>.filled(program.variable_names, [])
  for address, instruction in program.instructions {
    for operand in instruction.operands {
      if operand is :variable(variable) { reads[variable].push(address) }
    }

    if instruction.operation is :leave { reads[program.return_address()].push(address) }
  }

  var live = List.filled(program.instructions.size, List<Variable>())
  for variable: Variable, _ in program.variable_names {
    edit pending = reads[variable]
    while pending.pop() is some(address) {
      if live[address].last() == variable { continue }
      live[address].push(variable)
      for earlier in before[address] {
        if program.instructions[earlier].to != variable { pending.push(earlier) }
      }
    }
  }

  live
}
