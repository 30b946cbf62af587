import ./analysis { Collection }
import ./helpers { SmallDepth, program_of }
import ./plain
import ./prediction { Reach }
import ./samples/guards
import ./samples/object_loops
import ./samples/odd
import ./samples/tags
import ./samples/typical
import ./shorthand
import ./value { Value }

fn sample(seed: Int) -> Program { program_of(typical.program(seed)) }

fn examine_sample(seed: Int) -> (Prediction, Comparison) { examine_small(sample(seed)) }

fn examine_small(program: Program, depth: Depth? = none) -> (Prediction, Comparison) {
  :finished(findings) =
    examine(program, max_states: 1000, depth: depth) else panic("a sample is small")
  :finished(comparison) = findings.comparison else panic("a sample is small")
  (findings.prediction, comparison)
}

fn covers(wide: Value, narrow: Value) -> Bool { wide.join(narrow) == wide }

fn expect_no_worse(lines: [Text], depth: Depth? = none) {
  (prediction, comparison) = examine_small(program_of(lines), depth)
  expect_within(prediction.reaches, comparison.uncollected.reaches)
}

fn expect_within(narrow: [Reach?], wide: [Reach?]) {
  for address, found in narrow {
    sharp = found else continue
    blurred = wide[address] else panic("it was reached")
    expect covers(blurred.written, sharp.written)
    for i, operand in sharp.operands { expect covers(blurred.operands[i], operand) }
  }
}

test "collection never makes a prediction worse" (seed: u32) {
  expect_no_worse(typical.program(seed))
  expect_no_worse(odd.program(seed))
  expect_no_worse(guards.program(seed))
  expect_no_worse(object_loops.sentinels(seed))
  expect_no_worse(tags.program(seed))
}

test "collection never makes a prediction worse at any depth" (seed: u32, depth: SmallDepth) {
  expect_no_worse(typical.layered(seed), depth)
  expect_no_worse(object_loops.sentinels(seed), depth)
}

test "a larger depth never makes a prediction worse" (seed: u32, depth: SmallDepth) {
  program = program_of(typical.layered(seed))
  expect_within(
    examine_small(program, depth + 1).0.reaches,
    examine_small(program, depth).0.reaches,
  )
}

fn examine_lines(lines: [Text], depth: Depth?, learns: Bool) -> Findings {
  outcome = examine(program_of(lines), 1000, depth, learns: learns)
  :finished(findings) = outcome else panic("a sample is small")
  findings
}

test "learning adds no value, warning or stored state" (seed: u32, depth: SmallDepth?) {
  for lines in [
    guards.program(seed),
    object_loops.sentinels(seed),
    tags.program(seed),
    typical.program(seed),
    odd.program(seed),
  ] {
    (sharp, blurred) = (examine_lines(lines, depth, true), examine_lines(lines, depth, false))
    expect blurred.warnings.has_all(sharp.warnings)
    (:finished(ours), :finished(theirs)) =
      (sharp.comparison, blurred.comparison) else panic("a sample is small")
    for (narrow, wide) in [
      (sharp.prediction, blurred.prediction),
      (ours.uncollected, theirs.uncollected),
    ] {
      expect_within(narrow.reaches, wide.reaches)
      expect narrow.stored_states <= wide.stored_states
    }
  }
}

// What the plain analyzer learns to reach each line.
fn plain_reaches(
  lines: [Text],
  collects: Bool,
  depth: Depth?,
  uses_sentinels: Bool,
) -> List<Reach?> {
  found = plain.analyze(
    shorthand.parse(lines),
    collects,
    depth,
    learns: true,
    uses_sentinels: uses_sentinels,
  )
  List.filled_by(lines.size, at => found.get(at + 1).map(reach => copy reach))
}

// Checks that sentinels add no line or value to what the plain analyzer learns without them, and so
// no warning. Returns whether they took any away.
fn sentinels_help(lines: [Text], collection: Collection, depth: Depth?) -> Bool {
  sharp = plain_reaches(lines, collection is :on, depth, uses_sentinels: true)
  blurred = plain_reaches(lines, collection is :on, depth, uses_sentinels: false)
  expect_within(sharp, blurred)
  sharp != blurred
}

test "learning from a sentinel never makes a prediction worse" (
  seed: u32,
  collection: Collection,
  depth: SmallDepth?,
) {
  set_time_limit(120s)
  _ = sentinels_help(object_loops.sentinels(seed), collection, depth)
}

// The other tests on those programs would show little if this failed.
test "sentinels often matter in the programs that compare objects" {
  all = List.filled_by(40, seed => object_loops.sentinels(seed))
  expect all.count(lines => sentinels_help(lines, :on, none)) >= 20
}

// The other tests on random programs would show little if this failed.
test "collection often matters in the random programs" {
  all = List.filled_by(200, seed => examine_sample(seed))
  expect all.count(((sharp, other)) => sharp.reaches != other.uncollected.reaches) >= 30
  expect all.count(((_, comparison)) => not comparison.eliminated.is_empty()) >= 5
}

test "learning often matters in the programs with guards" {
  all = List.filled_by(100, seed => {
    lines = guards.program(seed)
    (examine_lines(lines, none, true), examine_lines(lines, none, false))
  })

  expect all.count(((sharp, blurred)) => sharp.prediction != blurred.prediction) >= 50
  expect all.count(((sharp, blurred)) => sharp.warnings != blurred.warnings) >= 10
}

test "a limit gives the whole prediction or none of it" (seed: u32) {
  (whole, _) = examine_sample(seed)
  for limit in 1..whole.stored_states {
    expect examine(sample(seed), limit) == :out_of_states(limit, none)
  }

  expect examine(sample(seed), whole.stored_states) is :finished(findings)
    and findings.prediction == whole
}

type SmallLimit = Int where 1 <= it <= 40

test "skipping the comparison changes nothing else" (
  seed: u32,
  limit: SmallLimit,
  depth: SmallDepth?,
) {
  program = sample(seed)
  expect examine(program, limit, depth, compares: false) == match examine(program, limit, depth) {
    :finished(findings) => Outcome.finished(Findings { ..findings, comparison: :skipped })
    :out_of_states(_, _) => Outcome.out_of_states(limit, depth)
  }
}
