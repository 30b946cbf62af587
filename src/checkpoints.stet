// Lets a table go back to how it was. Checkpoints are a stack, so the latest is restored first.

pub type Checkpoint =
  | save     // Adds a checkpoint.
  | restore  // Undoes the changes since the latest checkpoint, and removes that.
  | clear    // Undoes every change, and removes every checkpoint.

// How many changes the table had at each checkpoint.
pub type Checkpoints { counts: List<Size> = [] }

pub fn Checkpoints.new() -> Checkpoints { Checkpoints {} }

// Returns how many of the table's changes it keeps. It has to undo the rest.
pub inline fn Checkpoints.apply(edit self, action: Checkpoint, changes: Size) -> Size {
  match action {
    :save => {
      @counts.push(changes)
      changes
    }
    :restore => @counts.pop() else panic("a checkpoint was saved")
    :clear => {
      @counts.clear()
      0
    }
  }
}
