// Makes random trees of comparisons among a few variables, each of which starts as any integer or
// as a few values. So a comparison often can't narrow anything until a later one has.
import ./writer { Writer }

const integers: List<Text> = ["i", "j", "k"]
const constants: List<Text> = ["0", "1", "2", "7"]

pub fn program(seed: Int) -> List<Text> {
  var writer = Writer.new(seed)
  for variable in integers {
    writer.lines.push("{variable} = {writer.pick(["input", "set 1"])}")
    for _ in 0..writer.rng.below(4) {
      (label, other) = (writer.new_label(), writer.pick(constants + ["null", "-1"]))
      writer.lines.extend(["go = input", "branch {label} go"])
      writer.lines.extend(["{variable} = set {other}", "label {label}"])
    }
  }

  writer.add_comparisons(depth: 4)
  writer.lines
}

fn Writer.add_comparisons(edit self, depth: Int) {
  if depth == 0 {
    return @lines.extend(integers.map(each => "print {each}") + ["return null"])
  }

  var operands = [@pick(integers), @pick(integers + integers + constants + ["null"])]
  @rng.shuffle(edit operands)
  (op, label) = (@pick(["equal", "equal", "less"]), @new_label())
  @lines.extend(["s = {op} {operands.join(" ")}", "branch {label} s"])
  @add_comparisons(depth - 1)
  @lines.push("label {label}")
  @add_comparisons(depth - 1)
}
