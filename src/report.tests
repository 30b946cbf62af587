// Checks the printed report against real runs, and against the plain analyzer.
import ./findings { examine }
import ./helpers { SmallDepth, program_of }
import ./machine { Crash, Sighting }
import ./plain
import ./samples/comparisons
import ./samples/guards
import ./samples/object_loops
import ./samples/odd
import ./samples/tags
import ./samples/typical
import ./shorthand { Record, is_variable }

fn report_for(lines: [Text], depth: Depth? = none, learns: Bool = true) -> Text {
  program = program_of(lines)
  write(program, examine(program, max_states: 1000, depth: depth, learns: learns))
}

fn predicts(report: Str, sighting: Sighting) -> Bool {
  start = "\n{"{sighting.line}".pad_start(5)}  "
  row = (report.cut_text(start).1 else return false).cut('\n').0
  (reads, writes) = row.cut_text("->")
  side = if sighting.is_written { writes else "" } else { reads }
  set = (side.cut_text(" {sighting.variable} \{").1 else return false).cut('}').0
  set.split_text(", ").any(member => match member {
    "any integer" => sighting.value.to_int() is not none
    "any integer but 0" => sighting.value.to_int() is some(integer) and integer != 0
    else => member == sighting.value
  })
}

fn warns_of(report: Str, crash: Crash) -> Bool {
  warnings = (report.cut_text("\nWarnings").1 else return false).cut_text("\n\n").0
  message: Text = match crash.needed {
    "truth" => "may be 0 or null"
    "a divisor" => "may be 0, which"
    else => "may be {crash.was}, but {crash.needed} is needed"
  }

  warnings.contains("line {crash.line}: {crash.operand} {message}")
}

fn expect_sound(lines: [Text], depth: Depth? = none) {
  reports = [report_for(lines, depth), report_for(lines, depth, learns: false)]
  code = shorthand.parse(lines)
  var sightings = Set<Sighting>()
  for seed in 0..8 {
    run = machine.run(code, seed, max_steps: 300)
    sightings.add_all(run.sightings)
    if run.crash is some(crash) { expect reports.all(report => warns_of(report, crash)) }
  }

  for sighting in sightings { expect reports.all(report => predicts(report, sighting)) }
}

test "every value and every crash of a real run is predicted" (seed: u32) {
  for i in 0..4 { expect_sound(typical.program(Int(seed) * 4 + i)) }
}

test "real runs of odd programs are predicted too" (seed: u32) {
  for i in 0..4 { expect_sound(odd.program(Int(seed) * 4 + i)) }
}

test "real runs are predicted at every depth" (seed: u32, depth: SmallDepth) {
  expect_sound(typical.layered(seed), depth)
  expect_sound(typical.program(seed), depth)
  expect_sound(odd.program(seed), depth)
}

test "learning loses no value and no crash of a real run" (seed: u32, depth: SmallDepth?) {
  for i in 0..4 { expect_sound(guards.program(Int(seed) * 4 + i), depth) }
}

test "chains of comparisons lose no value of a real run" (seed: u32) {
  expect_sound(comparisons.program(seed))
}

test "tests of many tags lose no value and no crash of a real run" (seed: u32) {
  expect_sound(tags.program(seed))
}

test "sentinels lose no value and no crash of a real run" (seed: u32, depth: SmallDepth?) {
  set_time_limit(120s)
  for i in 0..4 {
    expect_sound(object_loops.sentinels(Int(seed) * 4 + i), depth)
  }
}

// A chain has at most one call of each function, since it leaves out the recursive calls.
test "a depth as long as the longest chain gives the same report as none" (seed: u32, extra: u8) {
  function_count = Int(seed) % 6
  lines = typical.layered(seed, function_count)
  expect report_for(lines, function_count) == report_for(lines)
  expect report_for(lines, function_count + Int(extra)) == report_for(lines)
}

test "the check notices a value or a crash that the report lacks" {
  report = report_for(["x = set 1", "y = div x x", "return y"])
  sighting = Sighting { line: 2, is_written: false, variable: "x", value: "1" }
  expect predicts(report, sighting)
  expect not predicts(report, Sighting { ..sighting, value: "2" })
  expect not predicts(report, Sighting { ..sighting, is_written: true })
  expect not warns_of(report, Crash {
    line: 2,
    operand: "x",
    was: "an integer",
    needed: "a divisor",
  })
}

// The warnings that README.md's rules give for what the plain analyzer found, as they're printed.
// None is given twice.
fn plain_warnings(code: [Record], reaches: Map<Int, Reach>) -> List<Text> {
  var warnings = List<Text>()
  for at, record in code {
    reach = reaches.get(at + 1) else continue
    for position, value in reach.operands {
      needs_object = record.op is "load" | "store" and position == 0
      needs_integer = record.op is "add" | "sub" | "mul" | "div" | "less"
      rules: List<(Bool, Str)> = [
        (needs_object and value.has_null, "null, but an object is needed"),
        (
          needs_object and value.only(:integer) != Value.nothing(),
          "an integer, but an object is needed",
        ),
        (needs_integer and value.has_null, "null, but an integer is needed"),
        (needs_integer and value.sites.count() > 0, "an object, but an integer is needed"),
        (record.op == "div" and position == 1 and value.has_zero, "0, which can't be a divisor"),
        (
          record.op == "assert" and (value.has_null or value.has_zero),
          "0 or null, which fails the assertion",
        ),
      ]

      for (applies, problem) in rules {
        if applies {
          warnings.push_unique("  line {at + 1}: {record.operands[position]} may be {problem}\n")
        }
      }
    }
  }

  warnings
}

fn plain_row(record: Record, found: Reach?) -> Text {
  reach = found else return "unreachable"
  var parts = List<Text>()
  for i, operand in record.operands {
    if is_variable(operand) {
      parts.push_unique("{operand} {reach.operands[i].text(site => Int(site))}")
    }
  }

  if record.to is some(to) {
    parts.push("-> {to} {reach.written.text(site => Int(site))}")
  }

  if parts.is_empty() { "reached" } else { parts.join(" ") }
}

fn expect_exact(lines: [Text], depth: Depth? = none) {
  code = shorthand.parse(lines)
  (sharp, blurred) = (
    plain.analyze(code, collects: true, depth: depth, learns: true),
    plain.analyze(code, collects: false, depth: depth, learns: true),
  )
  (rows, some(rest)) = report_for(lines, depth).cut_text(
    "\n\n{if plain_warnings(code, sharp).is_empty() { "No warnings" } else { "Warnings" }}"
  ) else panic("the verdict is wrong")

  // A row's last column follows the last two spaces in it.
  var expected: List<Text> = ["possible values"]
  for at, record in code {
    if record.op is "label" | "function" { continue }
    expected.push(plain_row(record, sharp.get(at + 1)))
    without = plain_row(record, blurred.get(at + 1))
    if without != expected.last() { expected.push(without) }
  }

  printed = rows.lines().filter(row => not row.is_empty() and not row.contains("  function "))
  expect printed.map(row => last_column(row)) == expected

  warnings = plain_warnings(code, sharp)
  eliminated = plain_warnings(code, blurred).filter(warning => not warnings.has(warning))
  standing: Text = if warnings.is_empty() {
    "no run of this program can go wrong.\n"
  } else {
    "{warnings.size}\n{warnings.join("")}"
  }

  expect rest.cut_text("\nStored states").0
    == ": {standing}\nFalse warnings that collection eliminated: {eliminated.size}\n{eliminated.join("")}"
}

fn last_column(row: Str) -> Text { (row.split_text("  ").last() else "").trim_start() }

test "the report has exactly the plain analyzer's values and warnings" (seed: u32) {
  expect_exact(typical.program(seed))
  expect_exact(odd.program(seed))
}

test "the depth applies to both analyses" (seed: u32, depth: SmallDepth) {
  expect_exact(typical.layered(seed, function_count: 3), depth)
}

test "both analyses learn" (seed: u32, depth: SmallDepth?) {
  set_time_limit(120s)
  expect_exact(guards.program(seed), depth)
}

test "a variable that's used twice in one instruction has each warning once" {
  expect report_for(["n = mul n n", "return n"])
    .contains("\nWarnings: 1\n  line 1: n may be null, but an integer is needed\n\n")
  expect report_for([
    "label top",
    "box = new",
    "store item box 6",
    "n = load item box",
    "n = mul n n",
    "jump top",
  ]).contains("eliminated: 1\n  line 5: n may be null, but an integer is needed\n\n")
}
