import ./guard_samples
import ./odd_samples
import ./records
import ./samples { SmallDepth }
import ./shorthand
import ./value { Value }

fn sample(seed: Int) -> Program { records.read(shorthand.to_json(samples.program(seed))) }

fn examine_sample(seed: Int) -> (Prediction, Comparison) { examine_small(sample(seed)) }

fn examine_small(program: Program, depth: Depth? = none) -> (Prediction, Comparison) {
  :finished(findings) =
    examine(program, max_states: 1000, depth: depth) else panic("a sample is small")
  :finished(comparison) = findings.comparison else panic("a sample is small")
  (findings.prediction, comparison)
}

fn covers(wide: Value, narrow: Value) -> Bool { wide.join(narrow) == wide }

fn expect_no_worse(lines: [Text], depth: Depth? = none) {
  (prediction, comparison) = examine_small(records.read(shorthand.to_json(lines)), depth)
  expect_within(prediction, comparison.uncollected)
}

fn expect_within(narrow: Prediction, wide: Prediction) {
  for address, found in narrow.reaches {
    sharp = found else continue
    blurred = wide.reaches[address] else panic("it was reached")
    expect covers(blurred.written, sharp.written)
    for i, operand in sharp.operands { expect covers(blurred.operands[i], operand) }
  }
}

test "collection never makes a prediction worse" (seed: u32) {
  expect_no_worse(samples.program(seed))
  expect_no_worse(odd_samples.program(seed))
  expect_no_worse(guard_samples.program(seed))
  expect_no_worse(guard_samples.sentinels(seed))
  expect_no_worse(guard_samples.tags(seed))
}

test "collection never makes a prediction worse at any depth" (seed: u32, depth: SmallDepth) {
  expect_no_worse(samples.layered(seed), depth)
  expect_no_worse(guard_samples.sentinels(seed), depth)
}

test "a larger depth never makes a prediction worse" (seed: u32, depth: SmallDepth) {
  program = records.read(shorthand.to_json(samples.layered(seed)))
  expect_within(examine_small(program, depth + 1).0, examine_small(program, depth).0)
}

fn examine_lines(lines: [Text], depth: Depth?, learns: Bool) -> Findings {
  outcome = examine(records.read(shorthand.to_json(lines)), 1000, depth, learns: learns)
  :finished(findings) = outcome else panic("a sample is small")
  findings
}

test "learning adds no value, warning or stored state" (seed: u32, depth: SmallDepth?) {
  for lines in [
    guard_samples.program(seed),
    guard_samples.sentinels(seed),
    guard_samples.tags(seed),
    samples.program(seed),
    odd_samples.program(seed),
  ] {
    (sharp, blurred) = (examine_lines(lines, depth, true), examine_lines(lines, depth, false))
    expect blurred.warnings.has_all(sharp.warnings)
    (:finished(ours), :finished(theirs)) =
      (sharp.comparison, blurred.comparison) else panic("a sample is small")
    for (narrow, wide) in [
      (sharp.prediction, blurred.prediction),
      (ours.uncollected, theirs.uncollected),
    ] {
      expect_within(narrow, wide)
      expect narrow.stored_states <= wide.stored_states
    }
  }
}

// The other tests on random programs would show little if this failed.
test "collection often matters in the random programs" {
  all = List.filled_by(200, seed => examine_sample(seed))
  expect all.count(((sharp, other)) => sharp.reaches != other.uncollected.reaches) >= 30
  expect all.count(((_, comparison)) => not comparison.eliminated.is_empty()) >= 5
}

test "learning often matters in the programs with guards" {
  all = List.filled_by(100, seed => {
    lines = guard_samples.program(seed)
    (examine_lines(lines, none, true), examine_lines(lines, none, false))
  })

  expect all.count(((sharp, blurred)) => sharp.prediction != blurred.prediction) >= 50
  expect all.count(((sharp, blurred)) => sharp.warnings != blurred.warnings) >= 10
}

test "a limit gives the whole prediction or none of it" (seed: u32) {
  (whole, _) = examine_sample(seed)
  for limit in 1..whole.stored_states {
    expect examine(sample(seed), limit) == :out_of_states(limit, none)
  }

  expect examine(sample(seed), whole.stored_states) is :finished(findings)
    and findings.prediction == whole
}

type SmallLimit = Int where 1 <= it <= 40

test "skipping the comparison changes nothing else" (
  seed: u32,
  limit: SmallLimit,
  depth: SmallDepth?,
) {
  program = sample(seed)
  expect examine(program, limit, depth, compares: false) == match examine(program, limit, depth) {
    :finished(findings) => Outcome.finished(Findings { ..findings, comparison: :skipped })
    :out_of_states(_, _) => Outcome.out_of_states(limit, depth)
  }
}
