// Checks that the analysis agrees exactly with the plain analyzer, on random programs.
import ./analysis { Collection, analyze }
import ./calls { Depth }
import ./flow { Flow }
import ./helpers { SmallDepth, program_of }
import ./plain
import ./prediction { Reach }
import ./samples/comparisons
import ./samples/guards
import ./samples/object_loops
import ./samples/odd
import ./samples/tags
import ./samples/typical
import ./shorthand
import ./value { Site }

fn reach_text(reach: Reach, line_of: fn(Site) -> Int) -> Text {
  (reach.operands + [reach.written]).map(value => value.text(line_of)).join(" ")
}

fn expect_agreement(lines: [Text], collection: Collection, depth: Depth? = none) {
  for learns in [true, false] { expect_same_reaches(lines, collection, depth, learns) }
}

pub fn expect_same_reaches(lines: [Text], collection: Collection, depth: Depth?, learns: Bool) {
  program = program_of(lines)
  prediction = analyze(program, Flow.new(program), collection, 100_000, depth, learns)
  expected = plain.analyze(shorthand.parse(lines), collection is :on, depth, learns)

  line_of = program.instructions.map(instruction => instruction.line)
  for address, found in prediction.reaches {
    expect found.map(reach => reach_text(reach, site => line_of[Int(site)]))
      == expected.get(line_of[address]).map(reach => reach_text(reach, site => Int(site)))
  }
}

test "it agrees exactly with the plain analyzer" (seed: u32, collection: Collection) {
  expect_agreement(typical.program(seed), collection)
}

test "it agrees with the plain analyzer on odd programs" (seed: u32, collection: Collection) {
  for i in 0..4 { expect_agreement(odd.program(Int(seed) * 4 + i), collection) }
}

test "it agrees with the plain analyzer at each depth" (
  seed: u32,
  collection: Collection,
  depth: SmallDepth,
) {
  set_time_limit(120s)
  expect_agreement(typical.layered(seed), collection, depth)
  expect_agreement(typical.program(seed), collection, depth)
  expect_agreement(odd.program(seed), collection, depth)
}

test "it learns exactly what the plain analyzer does" (
  seed: u32,
  collection: Collection,
  depth: SmallDepth?,
) {
  set_time_limit(120s)
  expect_same_reaches(guards.program(seed), collection, depth, learns: true)
}

test "it learns from chains of comparisons exactly what the plain analyzer does" (seed: u32) {
  for i in 0..4 {
    expect_same_reaches(comparisons.program(Int(seed) * 4 + i), :on, none, learns: true)
  }
}

test "it learns from any number of tags exactly what the plain analyzer does" (seed: u32) {
  set_time_limit(120s)
  expect_same_reaches(tags.program(seed), :on, none, learns: true)
}

test "it learns from sentinels exactly what the plain analyzer does" (
  seed: u32,
  collection: Collection,
  depth: SmallDepth?,
) {
  set_time_limit(120s)
  expect_agreement(object_loops.sentinels(seed), collection, depth)
}

test "a walk gives exactly what the plain analyzer does" (
  seed: u32,
  collection: Collection,
  depth: SmallDepth?,
) {
  set_time_limit(120s)
  expect_agreement(object_loops.walks(seed), collection, depth)
}
