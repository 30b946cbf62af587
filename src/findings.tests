import ./records
import ./samples
import ./shorthand
import ./value { Value }

fn examine_sample(seed: Int) -> Findings {
  examine(records.read(shorthand.to_json(samples.program(seed))))
}

fn covers(wide: Value, narrow: Value) -> Bool { wide.join(narrow) == wide }

test "collection never makes a prediction worse" (seed: u32) {
  findings = examine_sample(seed)
  for address, found in findings.prediction.reaches {
    sharp = found else continue
    blurred = findings.comparison.uncollected.reaches[address] else panic("it was reached")
    expect covers(blurred.written, sharp.written)
    for i, operand in sharp.operands { expect covers(blurred.operands[i], operand) }
  }
}

// The other tests on random programs would show little if this failed.
test "collection often matters in the random programs" {
  all = List.filled_by(200, seed => examine_sample(seed))
  expect all.count(each => each.prediction.reaches != each.comparison.uncollected.reaches) >= 30
  expect all.count(each => not each.comparison.eliminated.is_empty()) >= 5
}
