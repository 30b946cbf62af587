// What an analysis found.
import ./faults { Fault }
import ./program { Address, Program }
import ./value { Concrete, Value }

// The values that one instruction may read, and the ones that it may write to its variable.
pub data Reach { operands: List<Value>, written: Value }

pub data Prediction {
  reaches: List<Reach?>,  // One for each instruction, which is none if no run can reach it.
  stored_states: Int,
}

pub data Warning { address: Address, position: Size, fault: Fault }

pub fn Prediction.warnings(self, program: Program) -> List<Warning> {
  // Each fault that a predicted value may cause has a warning.
  claim every address, found in @reaches {
    if found is some(reach) and program.instructions.get(address) is some(instruction) {
      every position, value in reach.operands {
        every fault in faults.possible(instruction.operation, position, value) {
          result.has(Warning { address, position, fault })
        }
      }
    }
  }

  var warnings = List<Warning>()
  for address, found in @reaches {
    reach = found else continue
    for position, value in reach.operands {
      for fault in faults.possible(program.instructions[address].operation, position, value) {
        warnings.push(Warning { address, position, fault })
      }
    }
  }

  warnings
}
