// Checks the printed report against real runs.
import ./findings { examine }
import ./machine { Crash, Sighting }
import ./odd_samples
import ./records
import ./samples
import ./shorthand

fn report_for(lines: [Text]) -> Text {
  program = records.read(shorthand.to_json(lines))
  write(program, examine(program, max_states: 1000))
}

fn predicts(report: Str, sighting: Sighting) -> Bool {
  start = "\n{"{sighting.line}".pad_start(5)}  "
  row = (report.cut_text(start).1 else return false).cut('\n').0
  (reads, writes) = row.cut_text("->")
  side = if sighting.is_written { writes else "" } else { reads }
  set = (side.cut_text(" {sighting.variable} \{").1 else return false).cut('}').0
  set.split_text(", ").any(member => match member {
    "any integer" => sighting.value.to_int() is not none
    "any integer but 0" => sighting.value.to_int() is some(integer) and integer != 0
    else => member == sighting.value
  })
}

fn warns_of(report: Str, crash: Crash) -> Bool {
  warnings = (report.cut_text("\nWarnings").1 else return false).cut_text("\n\n").0
  message: Text = match crash.needed {
    "truth" => "may be 0 or null"
    "a divisor" => "may be 0, which"
    else => "may be {crash.was}, but {crash.needed} is needed"
  }

  warnings.contains("line {crash.line}: {crash.operand} {message}")
}

fn expect_sound(lines: [Text]) {
  report = report_for(lines)
  code = shorthand.parse(lines)
  var sightings = Set<Sighting>()
  for seed in 0..8 {
    run = machine.run(code, seed, max_steps: 300)
    sightings.add_all(run.sightings)
    if run.crash is some(crash) { expect warns_of(report, crash) }
  }

  for sighting in sightings { expect predicts(report, sighting) }
}

test "every value and every crash of a real run is predicted" (seed: u32) {
  for i in 0..4 { expect_sound(samples.program(Int(seed) * 4 + i)) }
}

test "real runs of odd programs are predicted too" (seed: u32) {
  for i in 0..4 { expect_sound(odd_samples.program(Int(seed) * 4 + i)) }
}

test "the check notices a value or a crash that the report lacks" {
  report = report_for(["x = set 1", "y = div x x", "return y"])
  sighting = Sighting { line: 2, is_written: false, variable: "x", value: "1" }
  expect predicts(report, sighting)
  expect not predicts(report, Sighting { ..sighting, value: "2" })
  expect not predicts(report, Sighting { ..sighting, is_written: true })
  expect not warns_of(report, Crash {
    line: 2,
    operand: "x",
    was: "an integer",
    needed: "a divisor",
  })
}
