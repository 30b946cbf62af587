// Analyzes a program with collection and without it, and compares the two.
import ./analysis
import ./flow { Flow }
import ./prediction { Prediction, Warning }
import ./program { Program }

pub data Findings { prediction: Prediction, warnings: List<Warning>, comparison: Comparison }

// `eliminated` are the warnings that are given only without collection. The prediction with
// collection covers every real run, so they're all false.
pub data Comparison { uncollected: Prediction, eliminated: List<Warning> }

pub fn examine(program: Program) -> Findings {
  flow = Flow.new(program)
  prediction = analysis.analyze(program, flow, :on)
  warnings = prediction.warnings(program)

  uncollected = analysis.analyze(program, flow, :off)
  remaining = Set.of(warnings)
  eliminated = uncollected.warnings(program).filter(warning => not remaining.has(warning))
  Findings { prediction, warnings, comparison: Comparison { uncollected, eliminated } }
}
