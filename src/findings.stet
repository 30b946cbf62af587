// Analyzes a program with collection and without it, and compares the two.
import ./analysis { StateLimit }
import ./flow { Flow }
import ./prediction { Prediction, Warning }
import ./program { Program }

// An analysis that stopped early may have missed any value, so it has no findings at all.
pub type Outcome = finished(Findings) | out_of_states(StateLimit)

pub data Findings {
  prediction: Prediction,
  warnings: List<Warning>,
  comparison: Comparison?,  // It's none if the analysis without collection ran out of states.
}

// `eliminated` are the warnings that are given only without collection. The prediction with
// collection covers every real run, so they're all false.
pub data Comparison { uncollected: Prediction, eliminated: List<Warning> }

pub table Verdict | exit_code: u8 {
  safe            | 0
  may_go_wrong    | 1
  unknown         | 3
}

pub fn examine(program: Program, max_states: StateLimit) -> Outcome {
  claim if result.verdict() is :safe {
    analysis.analyze(program, Flow.new(program), :on, max_states) returns found
      and found.warnings(program).is_empty()
  }

  claim if result is :finished(findings) and findings.comparison is some(comparison) {
    every warning in comparison.eliminated { not findings.warnings.has(warning) }
  }

  flow = Flow.new(program)
  prediction = analysis.analyze(program, flow, :on, max_states) catch _ {
    return :out_of_states(max_states)
  }

  warnings = prediction.warnings(program)
  uncollected = analysis.analyze(program, flow, :off, max_states) catch _ {
    return :finished(Findings { prediction, warnings, comparison: none })
  }

  remaining = Set.of(warnings)
  eliminated = uncollected.warnings(program).filter(warning => not remaining.has(warning))
  :finished(Findings { prediction, warnings, comparison: Comparison { uncollected, eliminated } })
}

pub fn Outcome.verdict(self) -> Verdict {
  match self {
    :finished(findings) => if findings.warnings.is_empty() { :safe } else { :may_go_wrong }
    :out_of_states(_) => :unknown
  }
}
