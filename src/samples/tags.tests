// Makes random trees of tests on the tag of an object that's from any of about nine lines. Most
// tags are constants, and the rest are `i`, which may be any integer, or `j`, which is one of two.
import ./writer { Writer }

pub fn program(seed: Int) -> List<Text> {
  var writer = Writer.new(seed)
  writer.lines.extend(["i = input", "k = input", "j = set {writer.tag()}", "go = input"])
  writer.lines.extend(["branch chosen go", "j = set {writer.tag()}", "label chosen"])
  if writer.rng.below(2) == 0 { writer.lines.push("assert i") }
  for kind in 0..writer.rng.between(7, 12) {
    tag = writer.pick(List.filled(12, "{kind - 1}") + ["i", "j", "j", writer.tag()])
    writer.lines.extend(["a = new tag:{tag}", "go = input", "branch got go"])
  }

  writer.lines.extend(["label got", "t = load tag a"])
  writer.add_tag_tests(depth: 4)
  writer.lines
}

fn Writer.add_tag_tests(edit self, depth: Int) {
  @lines.push("print a")
  if depth == 0 { return @lines.extend(["print t", "print k", "return null"]) }

  // `k` is older than `t`, unless it has been read again.
  match @rng.below(16) {
    0 => @lines.push("t = load tag a")
    1 => @lines.push("k = input")
    2 => @lines.extend(["store tag a {@tag()}", "k = load tag a"])
    else => {}
  }

  var operands: List<Text> = match @rng.below(8) {
    0..=2 => ["t", @tag()]
    3..=4 => ["t", @pick(["j", "k", "k"])]
    else => [@pick(["j", "k", "k"]), @tag()]
  }

  @rng.shuffle(edit operands)
  (op, label) = (@pick(["equal", "less"]), @new_label())
  @lines.extend(["s = {op} {operands.join(" ")}", "branch {label} s"])
  @add_tag_tests(depth - 1)
  @lines.push("label {label}")
  @add_tag_tests(depth - 1)
}

fn Writer.tag(edit self) -> Text {
  match @rng.below(12) {
    0 => @pick(["null", "{Int.min_value()}", "{Int.max_value()}"])
    1..=5 => "{@rng.between(-1, 2)}"
    else => "{@rng.between(-2, 10)}"
  }
}
