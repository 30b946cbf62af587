// What the code's shape alone says: where paths merge, which variables are live and which calls
// are recursive.
import graph { Graph }
import ./program { Address, Program, Variable }

// Each list has an item for each instruction.
pub type Flow {
  // The variables that may be read from here on, before they're next written.
  pub readonly live: List<List<Variable>>,
  // Whether paths may merge here: after several instructions, a call or a return. Every loop and
  // every recursion passes through such a place.
  pub readonly is_merge: List<Bool>,
  // Whether this is a call that may lead to another call of the function that it's in.
  pub readonly is_recursive: List<Bool>,
}

// Whether the instruction at `from` can be followed by the one at `to`. A call is followed by the
// instruction that it returns to.
spec fn can_follow(program: Program, from: Int, to: Int) -> Bool {
  instruction = program.instructions.get(from) else return false
  match instruction.operation {
    :leave => false
    :jump(target) => to == target
    :branch(target) => to == target or to == from + 1
    else => to == from + 1
  }
}

spec fn is_read(program: Program, address: Int, variable: Variable) -> Bool {
  instruction = program.instructions.get(address) else return false
  instruction.operands.has(:variable(variable))
    or (instruction.operation is :leave and Int(variable) == 0)
}

// Whether the variable is listed wherever it's read, and on every path back from there to a write.
spec fn is_never_missed(program: Program, live: [List<Variable>], variable: Variable) -> Bool {
  every address, variables in live {
    not is_read(program, address, variable) or variables.has(variable)
  }
    and every from in 0..live.size, to in 0..live.size {
      if can_follow(program, from, to) and live[to].has(variable) {
        live[from].has(variable)
          or (program.instructions.get(from) is some(instruction) and instruction.to == variable)
      }
    }
}

pub fn Flow.new(program: Program) -> Flow {
  claim result.live.size == program.instructions.size
  claim every variable: Variable, _ in program.variable_names {
    is_never_missed(program, result.live, variable)
  }

  before = predecessors(program)
  Flow {
    live: live_variables(program, before),
    is_merge: merges(program, before),
    is_recursive: recursive_calls(program),
  }
}

fn merges(program: Program, before: [List<Address>]) -> List<Bool> {
  var is_merge = before.map(addresses => addresses.size > 1)
  is_merge[0] = true
  for function in program.functions { is_merge[function.entry] = true }
  for address, instruction in program.instructions {
    if instruction.operation is :call(_) { is_merge[address + 1] = true }
  }

  is_merge
}

// A call is recursive if the caller and the callee are in one component of the call graph.
fn recursive_calls(program: Program) -> List<Bool> {
  // Body 0 is the main code, and each function's follows.
  body_at = List.filled_by(program.instructions.size, address => {
    program.functions.partition_point(function => function.entry <= address)
  })

  var callees = List.filled(program.functions.size + 1, List<Int>())
  for address, instruction in program.instructions {
    if instruction.operation is :call(callee) { callees[body_at[address]].push(Int(callee) + 1) }
  }

  labels = Graph.of_lists(callees).strongly_connected_components().labels
  List.filled_by(program.instructions.size, address => {
    program.instructions[address].operation is :call(callee)
      and labels[body_at[address]] == labels[Int(callee) + 1]
  })
}

fn predecessors(program: Program) -> List<List<Address>> {
  claim result.size == program.instructions.size
  claim every from in 0..result.size, to in 0..result.size {
    not can_follow(program, from, to) or result[to].has(from)
  }

  var before = List.filled(program.instructions.size, List<Address>())
  for address, instruction in program.instructions {
    if instruction.operation.falls_through() { before[address + 1].push(address) }
    if instruction.operation is :jump(target) | :branch(target) { before[target].push(address) }
  }

  before
}

// Whether the table lists every read by the instructions before `end`.
spec fn has_reads(program: Program, reads: SideTable<Variable, List<Address>>, end: Int) -> Bool {
  every address in 0..end, variable: Variable {
    if Int(variable) < reads.items.size and is_read(program, address, variable) {
      reads[variable].has(address)
    }
  }
}

// The addresses at which each variable is read.
fn reads_of(program: Program) -> SideTable<Variable, List<Address>> {
  claim result.items.size == program.variable_names.size
    and has_reads(program, result, program.instructions.size)

  var reads = SideTable<Variable, List<Address>>.filled(program.variable_names, [])
  for address, instruction in program.instructions {
    for done, operand in instruction.operands {
      invariant every seen in instruction.operands[..done] {
        seen is not :variable(variable)
          or (Int(variable) < reads.items.size and reads[variable].has(address))
      }

      if operand is :variable(variable) { reads[variable].push(address) }
    }

    if instruction.operation is :leave { reads[program.return_address()].push(address) }
  }

  reads
}

// Walks back from each variable's reads to its writes. That takes time in proportion to the
// answer's size, however many short-lived variables a compiler has made.
fn live_variables(program: Program, before: [List<Address>]) -> List<List<Variable>> {
  proved require before.size == program.instructions.size
  proved require every from in 0..before.size, to in 0..before.size {
    not can_follow(program, from, to) or before[to].has(from)
  }

  claim result.size == program.instructions.size
  claim every variable: Variable, _ in program.variable_names {
    is_never_missed(program, result, variable)
  }

  var live = List.filled(program.instructions.size, List<Variable>())
  var reads = reads_of(program)
  spec all_reads = reads
  for variable: Variable, _ in program.variable_names {
    invariant live.size == program.instructions.size and reads.items.size == all_reads.items.size
    invariant every other: Variable, _ in program.variable_names {
      if Int(other) < Int(variable) {
        is_never_missed(program, live, other)
      } else {
        reads[other] == all_reads[other] and every variables in live { not variables.has(other) }
      }
    }

    spec earlier_live = live
    edit pending = reads[variable]
    while pending.pop() is some(address) {
      invariant live.size == earlier_live.size
      invariant every at, variables in live {
        variables == earlier_live[at] or variables == earlier_live[at] + [variable]
      }

      invariant every at, variables in live {
        not is_read(program, at, variable) or variables.has(variable) or pending.has(at)
      }

      invariant every from in 0..live.size, to in 0..live.size {
        if can_follow(program, from, to) and live[to].has(variable) {
          live[from].has(variable) or program.instructions[from].to == variable or pending.has(from)
        }
      }

      if live[address].last() == variable { continue }
      live[address].push(variable)
      spec waiting = pending
      for done, earlier in before[address] {
        invariant every at in waiting { pending.has(at) }
        invariant every from in before[address][..done] {
          pending.has(from) or program.instructions.get(from)?.to == variable
        }

        if program.instructions[earlier].to != variable { pending.push(earlier) }
      }
    }
  }

  live
}
