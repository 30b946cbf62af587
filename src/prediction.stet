// What an analysis found.
import ./faults { Fault }
import ./program { Address, Instruction, Operand, Program }
import ./value { Concrete, Value }

// The values that one instruction may read, and the ones that it may write to its variable.
pub data Reach { operands: List<Value>, written: Value }

pub data Prediction {
  reaches: List<Reach?>,  // One for each instruction, which is none if no run can reach it.
  stored_states: Int,
}

// An operand that an instruction uses twice has one warning of each fault, and not two.
pub data Warning { address: Address, operand: Operand, fault: Fault }

// Whether a predicted value of the warning's operand would meet its fault.
pub spec fn Prediction.calls_for(self, program: Program, warning: Warning) -> Bool {
  @reaches.get(warning.address) is some(some(reach))
    and program.instructions.get(warning.address) is some(instruction)
    and is_called_for(warning, instruction, reach, reach.operands.size)
}

// The same, for just the operands before `end`.
spec fn is_called_for(warning: Warning, instruction: Instruction, reach: Reach, end: Int) -> Bool {
  any position, value in reach.operands {
    position < end
      and instruction.operands.get(position) == warning.operand
      and faults.may_meet(instruction.operation, position, value, warning.fault)
  }
}

pub fn Prediction.warnings(self, program: Program) -> Set<Warning> {
  claim every warning: Warning { result.has(warning) == @calls_for(program, warning) }

  var warnings = Set<Warning>()
  for address, found in @reaches {
    if found is some(reach) {
      warnings.extend(reach.warnings(address, program.instructions[address]))
    }
  }

  warnings
}

fn Reach.warnings(self, address: Address, instruction: Instruction) -> List<Warning> {
  claim every warning: Warning {
    result.has(warning)
      == (warning.address == address and is_called_for(warning, instruction, self, @operands.size))
  }

  var warnings = List<Warning>()
  for position, value in @operands {
    invariant every warning: Warning {
      warnings.has(warning)
        == (warning.address == address and is_called_for(warning, instruction, self, position))
    }

    operand = instruction.operands[position]
    possible = faults.possible(instruction.operation, position, value)
    warnings.append(possible.map(fault => Warning { address, operand, fault }))
  }

  warnings
}
