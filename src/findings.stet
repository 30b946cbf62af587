// Analyzes a program with collection and without it, and compares the two.
import ./analysis { StateLimit }
import ./calls { Depth }
import ./flow { Flow }
import ./prediction { Prediction, Warning }
import ./program { Program }

// An analysis that stopped early may have missed any value, so it has no findings at all.
pub type Outcome = finished(Findings) | out_of_states(StateLimit, Depth?)

pub data Findings { prediction: Prediction, warnings: Set<Warning>, comparison: Comparing }

// What came of the analysis without collection.
pub type Comparing = finished(Comparison) | out_of_states | skipped

// `eliminated` are the warnings that are given only without collection. The prediction with
// collection covers every real run, so they're all false.
pub data Comparison { uncollected: Prediction, eliminated: Set<Warning> }

pub table Verdict | exit_code: u8 {
  safe            | 0
  may_go_wrong    | 1
  unknown         | 3
}

pub fn examine(
  program: Program,
  max_states: StateLimit,
  depth: Depth? = none,
  compares: Bool = true,
  learns: Bool = true,
) -> Outcome {
  // The findings are those of an analysis with collection that finished, and there are findings
  // whenever it does.
  claim match result {
    :finished(findings) => analysis.analyze(
      program,
      Flow.new(program),
      :on,
      max_states,
      depth,
      learns,
    ) returns found and findings.prediction == found
    :out_of_states(limit, its_depth) => limit == max_states
      and its_depth == depth
      and analysis.analyze(program, Flow.new(program), :on, max_states, depth, learns) fails _
  }

  claim if result is :finished(findings) {
    match findings.comparison {
      :finished(comparison) => compares
        and analysis.analyze(
          program,
          Flow.new(program),
          :off,
          max_states,
          depth,
          learns,
        ) returns found
        and comparison.uncollected == found
      :out_of_states => compares
        and analysis.analyze(program, Flow.new(program), :off, max_states, depth, learns) fails _
      :skipped => not compares
    }
  }

  // A comparison that's skipped costs nothing.
  claim before analysis.analyze(collection: collection) { compares or collection is :on }

  claim if result is :finished(findings) {
    every warning: Warning {
      findings.warnings.has(warning) == findings.prediction.calls_for(program, warning)
    }
  }

  claim if result is :finished(findings) and findings.comparison is :finished(comparison) {
    every warning: Warning {
      comparison.eliminated.has(warning)
        == (comparison.uncollected.calls_for(program, warning)
          and not findings.warnings.has(warning))
    }
  }

  claim if result.verdict() is :safe {
    analysis.analyze(program, Flow.new(program), :on, max_states, depth, learns) returns found
      and every warning: Warning { not found.calls_for(program, warning) }
  }

  flow = Flow.new(program)
  prediction = analysis.analyze(program, flow, :on, max_states, depth, learns) catch _ {
    return :out_of_states(max_states, depth)
  }

  warnings = prediction.warnings(program)
  if not compares {
    return :finished(Findings { prediction, warnings, comparison: :skipped })
  }

  uncollected = analysis.analyze(program, flow, :off, max_states, depth, learns) catch _ {
    return :finished(Findings { prediction, warnings, comparison: :out_of_states })
  }

  eliminated = uncollected.warnings(program).difference(warnings)
  comparison = Comparison { uncollected, eliminated }
  :finished(Findings { prediction, warnings, comparison: :finished(comparison) })
}

pub fn Outcome.verdict(self) -> Verdict {
  claim (result.exit_code == 0) == (self is :finished(findings) and findings.warnings.is_empty())
  claim (result.exit_code == 3) == (self is :out_of_states(_, _))

  match self {
    :finished(findings) => if findings.warnings.is_empty() { :safe } else { :may_go_wrong }
    :out_of_states(_, _) => :unknown
  }
}
