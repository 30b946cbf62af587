// Makes random programs that have much to learn from. Their variables and fields start with several
// values each, and most branches lead to exits of their own, so that paths go far without merging.
import random

const objects: List<Text> = ["a", "b", "c"]
const integers: List<Text> = ["i", "j", "k"]
const results: List<Text> = ["s", "t"]
const constants: List<Text> = ["0", "1", "2", "7"]
const variables = objects + integers + results

// Leaves `a` as either of two objects, `b` as just one, and `c` as null or a list of many.
const opening: List<Text> = [
  "i = input",
  "j = set 1",
  "k = set 0",
  "label more",
  "b = new tag:j item:i next:c",
  "a = set b",
  "go = input",
  "branch ready go",
  "c = new tag:k item:j next:c",
  "j = set 2",
  "k = set 7",
  "go = input",
  "branch more go",
  "a = new tag:0 item:k next:b",
  "label ready",
  "store next b a",
]

type Writer {
  rng: random.Rng,
  can_call: Bool,
  lines: List<Text> = opening,
  exits: List<Text> = [],
  // The loads and comparisons so far, without their variables, so that they can be repeated.
  tests: List<Text> = ["load tag a"],
  label_count: Int = 0,
}

pub fn program(seed: Int) -> List<Text> {
  var writer = Writer { rng: random.new(seed), can_call: seed % 3 == 0 }
  writer.add_body(max_size: 14)
  if writer.can_call {
    writer.lines.push("function f a b c i j k")
    writer.add_body(max_size: 6)
  }

  writer.lines
}

// A tree of comparisons among a few variables, each of which starts as any integer or as a few
// values. So a comparison often can't narrow anything until a later one has.
pub fn comparisons(seed: Int) -> List<Text> {
  var writer = Writer { rng: random.new(seed), can_call: false, lines: [] }
  for variable in integers {
    writer.lines.push("{variable} = {writer.pick(["input", "set 1"])}")
    for _ in 0..writer.rng.below(4) {
      (label, other) = (writer.new_label(), writer.pick(constants + ["null", "-1"]))
      writer.lines.extend(["go = input", "branch {label} go"])
      writer.lines.extend(["{variable} = set {other}", "label {label}"])
    }
  }

  writer.add_comparisons(depth: 4)
  writer.lines
}

fn Writer.add_comparisons(edit self, depth: Int) {
  if depth == 0 {
    return @lines.extend(integers.map(each => "print {each}") + ["return null"])
  }

  var operands = [@pick(integers), @pick(integers + integers + constants + ["null"])]
  @rng.shuffle(edit operands)
  (op, label) = (@pick(["equal", "equal", "less"]), @new_label())
  @lines.extend(["s = {op} {operands.join(" ")}", "branch {label} s"])
  @add_comparisons(depth - 1)
  @lines.push("label {label}")
  @add_comparisons(depth - 1)
}

// A tree of tests on the tag of an object that's from any of about nine lines. Most tags are
// constants, and the rest are `i`, which may be any integer, or `j`, which is one of two.
pub fn tags(seed: Int) -> List<Text> {
  var writer = Writer { rng: random.new(seed), can_call: false, lines: [] }
  writer.lines.extend(["i = input", "k = input", "j = set {writer.tag()}", "go = input"])
  writer.lines.extend(["branch chosen go", "j = set {writer.tag()}", "label chosen"])
  if writer.rng.below(2) == 0 { writer.lines.push("assert i") }
  for kind in 0..writer.rng.between(7, 12) {
    tag = writer.pick(List.filled(12, "{kind - 1}") + ["i", "j", "j", writer.tag()])
    writer.lines.extend(["a = new tag:{tag}", "go = input", "branch got go"])
  }

  writer.lines.extend(["label got", "t = load tag a"])
  writer.add_tag_tests(depth: 4)
  writer.lines
}

fn Writer.add_tag_tests(edit self, depth: Int) {
  @lines.push("print a")
  if depth == 0 { return @lines.extend(["print t", "print k", "return null"]) }

  // `k` is older than `t`, unless it has been read again.
  match @rng.below(16) {
    0 => @lines.push("t = load tag a")
    1 => @lines.push("k = input")
    2 => @lines.extend(["store tag a {@tag()}", "k = load tag a"])
    else => {}
  }

  var operands: List<Text> = match @rng.below(8) {
    0..=2 => ["t", @tag()]
    3..=4 => ["t", @pick(["j", "k", "k"])]
    else => [@pick(["j", "k", "k"]), @tag()]
  }

  @rng.shuffle(edit operands)
  (op, label) = (@pick(["equal", "less"]), @new_label())
  @lines.extend(["s = {op} {operands.join(" ")}", "branch {label} s"])
  @add_tag_tests(depth - 1)
  @lines.push("label {label}")
  @add_tag_tests(depth - 1)
}

fn Writer.tag(edit self) -> Text {
  match @rng.below(12) {
    0 => @pick(["null", "{Int.min_value()}", "{Int.max_value()}"])
    1..=5 => "{@rng.between(-1, 2)}"
    else => "{@rng.between(-2, 10)}"
  }
}

// A loop that compares a few objects, and makes others before it uses the results. So a site often
// has one object at a comparison, and many, or a different one, at the branch.
pub fn sentinels(seed: Int) -> List<Text> {
  start: List<Text> = ["a = new", "b = new next:a", "c = new next:b", "store next a c"]
  var writer = Writer { rng: random.new(seed), can_call: seed % 3 == 0, lines: start }
  writer.add_object_loop(max_size: 16)
  if writer.can_call {
    writer.lines.push("function f a b c")
    writer.add_object_loop(max_size: 6)
  }

  writer.lines
}

// The same kind of loop, which also walks down a list that's long enough to be explored in parts.
pub fn walks(seed: Int) -> List<Text> {
  var writer = Writer { rng: random.new(seed), can_call: seed % 3 == 0, lines: [] }
  for _ in 0..writer.rng.between(5, 8) { writer.lines.push("a = new next:a") }
  writer.lines.extend(["b = set a", "c = load next a"])
  writer.add_object_loop(max_size: 4, first: ["b = load next b"])
  if writer.can_call {
    writer.lines.push("function f a b c")
    writer.add_object_loop(max_size: 3, first: ["a = load next a"])
  }

  writer.lines
}

fn Writer.add_object_loop(edit self, max_size: Int, first: [Text] = []) {
  @lines.push("label top")
  @lines.extend(first)
  for _ in 0..@rng.below(4) {
    (label, line) = (@new_label(), @object_change())
    @lines.extend(["go = input", "branch {label} go", line, "label {label}"])
  }

  var tests = results.map(_ => "equal {@pick(objects)} {@pick(objects)}")
  for i, result in results { @lines.push("{result} = {tests[i]}") }
  for _ in 0..@rng.between(3, max_size) {
    match @rng.below(12) {
      0..=3 => {
        line = @object_change()
        @lines.push(line)
      }
      4..=7 => {
        again = @rng.below(4) == 0
        action = if again { @pick(tests) } else { "equal {@pick(objects)} {@object()}" }
        tests.push(action)
        @lines.push("{@pick(results)} = {action}")
      }
      else => @add_object_guard()
    }
  }

  @lines.extend(["go = input", "branch top go", "return {@pick(objects)}"])
  @lines.append(replace(edit @exits, []))
}

fn Writer.object_change(edit self) -> Text {
  to = @pick(objects)
  match @rng.below(12) {
    0..=3 => "{to} = new next:{@object()}"
    4..=6 => "{to} = set {@object()}"
    7..=9 => "{to} = load next {@pick(objects)}"
    10 if @can_call => "{to} = call f {@object()} {@pick(objects)} {@pick(objects)}"
    else => "store next {to} {@pick(objects)}"
  }
}

// Shows the objects on both sides of a branch, either of which may be the one that goes on.
fn Writer.add_object_guard(edit self) {
  (exit, tested) = (@new_label(), @pick(results))
  views = objects.map(each => "print {each}").filter(_ => @rng.below(3) > 0)
  if @rng.below(3) == 0 { @lines.push("{tested} = equal {tested} 0") }
  @lines.extend(["branch {exit} {tested}"] + views)
  @exits.extend(["label {exit}"] + views + [@pick(["return a", "jump top"])])
}

fn Writer.add_body(edit self, max_size: Int) {
  @lines.push("label top")
  for _ in 0..@rng.below(3) { @add_choice() }
  for _ in 0..@rng.between(3, max_size) { @add_statement() }
  @lines.extend(["go = input", "branch top go", "label end"])
  @add_views()
  @lines.push("return {@pick(objects)}")
  @lines.append(replace(edit @exits, []))
}

// Changes some variables and fields on just one of two paths, which then merge.
fn Writer.add_choice(edit self) {
  label = @new_label()
  @lines.extend(["go = input", "branch {label} go"])
  for _ in 0..@rng.between(1, 3) {
    line = @change()
    @lines.push(line)
  }

  @lines.push("label {label}")
}

fn Writer.change(edit self) -> Text {
  match @rng.below(9) {
    0..=1 => "{@pick(objects)} = new tag:{@integer()} item:{@integer()} next:{@object()}"
    2 => "{@pick(objects)} = set {@object()}"
    3..=4 => "{@pick(integers)} = set {@integer()}"
    5 => "{@pick(integers)} = {@pick(["input", "add j 1"])}"
    6..=7 => "store {@pick(["tag", "item"])} {@pick(objects)} {@integer()}"
    else => "store next {@pick(objects)} {@object()}"
  }
}

fn Writer.add_statement(edit self) {
  match @rng.below(16) {
    0..=9 => {
      tested = @add_test()
      if @rng.below(3) == 0 { @add_statement() }
      if @rng.below(5) > 0 { @add_guard(tested) }
    }
    10..=12 => {
      line = @change()
      @lines.push(line)
    }
    13 => @add_guard(@pick(variables))
    14 => @add_choice()
    else => if @can_call {
      line = "{@pick(objects)} = call f {@pick(objects)} b c {@integer()} j k"
      @lines.push(line)
    }
  }
}

// Adds a load or a comparison, and returns the variable that has its result.
fn Writer.add_test(edit self) -> Text {
  action: Text = match @rng.below(12) {
    0..=1 => "load {@pick(["tag", "item"])} {@pick(objects)}"
    2 => "load next {@pick(objects)}"
    3 => "equal {@pick(objects)} {@object()}"
    4..=5 => "equal {@pick(integers)} {@integer()}"
    6 => "less {@integer()} {@pick(integers)}"
    7 => "less {@pick(integers)} {@pick(integers + ["1", "2", "-9223372036854775808"])}"
    8 => "equal {@pick(results)} {@pick(results + ["0", "1"])}"
    else => @pick(copy @tests)
  }

  @tests.push(action)
  is_integer = action.starts_with("load ") and not action.starts_with("load next")
  to = @pick(
    if is_integer { integers } else if action.starts_with("load") { objects } else { results }
  )
  @lines.push("{to} = {action}")
  if not is_integer or @rng.below(3) == 0 { return to }

  comparison = "{@pick(["equal", "less"])} {to} {@integer()}"
  @tests.push(comparison)
  @lines.push("s = {comparison}")
  "s"
}

fn Writer.add_guard(edit self, tested: Str) {
  match @rng.below(16) {
    0 => @lines.push("assert {tested}")
    1 => @lines.push("branch end {tested}")
    else => {
      // Either side may be the one that goes on.
      exit = @new_label()
      if @rng.below(2) == 0 {
        @lines.push("branch {exit} {tested}")
      } else {
        @lines.extend(["branch {exit}_on {tested}", "jump {exit}", "label {exit}_on"])
      }

      main = replace(edit @lines, ["label {exit}"])
      for _ in 0..@rng.below(3) { @add_statement() }
      @add_views()
      last = @pick(["return a", "return b", "jump end", "jump top"])
      @exits.append(replace(edit @lines, main) + [last])
    }
  }
}

// Shows some of what has been learned.
fn Writer.add_views(edit self) {
  for _ in 0..@rng.between(2, 5) {
    line: Text = match @rng.below(4) {
      0 => "x = load {@pick(["tag", "item", "next"])} {@pick(objects)}"
      else => "print {@pick(variables)}"
    }

    @lines.push(line)
  }
}

fn Writer.new_label(edit self) -> Text {
  @label_count += 1
  "l{@label_count}"
}

fn Writer.object(edit self) -> Text {
  if @rng.below(4) == 0 { "null" } else { @pick(objects) }
}

fn Writer.integer(edit self) -> Text {
  @pick(if @rng.below(2) == 0 { constants } else { integers })
}

fn Writer.pick(edit self, choices: [Text]) -> Text { choices[@rng.below(choices.size)] }
