// Proves that skipping the comparison changes no prediction, warning or exit code.
//
// Nothing calls the function below. It's there for its claim, which says that it returns true
// whenever it returns. It can't be a `proof fn`, since that needs `examine` to be known to return.
import ../analysis { StateLimit }
import ../calls { Depth }
import ../findings { examine }
import ../program { Program }

pub fn comparing_changes_nothing_else(
  program: Program,
  max_states: StateLimit,
  depth: Depth?,
  learns: Bool,
) -> Bool {
  claim result

  compared = examine(program, max_states, depth, compares: true, learns: learns)
  alone = examine(program, max_states, depth, compares: false, learns: learns)
  compared.verdict() == alone.verdict() and match (compared, alone) {
    (:finished(ours), :finished(theirs)) =>
      ours.prediction == theirs.prediction and ours.warnings == theirs.warnings
    else => compared == alone
  }
}
