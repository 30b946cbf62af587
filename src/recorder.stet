// Records the values that each instruction reads and writes, joined over all the paths to it.
import ./prediction { Reach }
import ./program { Address, Program }
import ./summary { Pool }
import ./value_pool { ValueId, nothing_id }

// A Reach while it's still growing.
type Seen { is_reached: Bool = false, operands: List<ValueId>, written: ValueId = nothing_id }

pub type Recorder { seen: List<Seen> }  // By address.

pub fn Recorder.new(program: Program) -> Recorder {
  seen = program.instructions.map(each => Seen { operands: each.operands.map(_ => nothing_id) })
  Recorder { seen }
}

pub fn Recorder.note_reached(edit self, address: Address) { @seen[address].is_reached = true }

pub fn Recorder.note_read(
  edit self,
  address: Address,
  position: Size,
  read: ValueId,
  edit pool: Pool,
) {
  edit operand = @seen[address].operands[position]
  operand = pool.join_values(operand, read)
}

pub fn Recorder.note_written(edit self, address: Address, written: ValueId, edit pool: Pool) {
  edit seen = @seen[address]
  seen.written = pool.join_values(seen.written, written)
}

pub fn Recorder.reaches(self, pool: Pool) -> List<Reach?> {
  @seen.map(seen => {
    if not seen.is_reached { return none }
    some(Reach {
      operands: seen.operands.map(id => copy pool.values.get(id)),
      written: pool.values.get(seen.written),
    })
  })
}
