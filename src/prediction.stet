// What an analysis found.
import ./faults { Fault }
import ./program { Address, Program }
import ./value { Concrete, Value }

// The values that one instruction may read, and the ones that it may write to its variable.
pub data Reach { operands: List<Value>, written: Value }

pub data Prediction {
  reaches: List<Reach?>,  // One for each instruction, which is none if no run can reach it.
  stored_states: Int,
}

pub data Warning { address: Address, position: Size, fault: Fault }

// Whether a predicted value of the warning's operand would meet its fault.
pub spec fn Prediction.calls_for(self, program: Program, warning: Warning) -> Bool {
  @reaches.get(warning.address) is some(some(reach))
    and reach.operands.get(warning.position) is some(value)
    and program.instructions.get(warning.address) is some(instruction)
    and faults.may_meet(instruction.operation, warning.position, value, warning.fault)
}

pub fn Prediction.warnings(self, program: Program) -> List<Warning> {
  claim every warning: Warning { result.has(warning) == @calls_for(program, warning) }

  var warnings = List<Warning>()
  for address, found in @reaches {
    reach = found else continue
    for position, value in reach.operands {
      for fault in faults.possible(program.instructions[address].operation, position, value) {
        warnings.push(Warning { address, position, fault })
      }
    }
  }

  warnings
}
