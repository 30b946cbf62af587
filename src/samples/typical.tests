// Makes random programs, in shorthand. Most operands have the right kind, so that runs last long
// enough to make several objects at one place and to keep some of them.
import ./writer { Writer }

const objects: List<Text> = ["a", "b", "c"]
const integers: List<Text> = ["i", "j", "0", "1", "2", "-1", "5"]
const anything: List<Text> = ["a", "b", "c", "i", "j", "x", "x", "null", "0", "3"]
const label_count = 3

const opening: List<Text> = [
  "a = new item:0",
  "b = new item:1 next:a",
  "c = set b",
  "i = set 1",
  "j = set 4",
]

pub fn program(seed: Int) -> List<Text> {
  function_count = seed % 4
  var writer = Writer.new(seed, opening)
  writer.add_body(function_count, max_size: 20)
  for function in 0..function_count {
    writer.lines.extend(["function f{function} a b i", "c = set a", "j = set 2"])
    writer.lines.extend(["go = input", "branch work go", "return b", "label work"])
    writer.add_body(function_count, max_size: 6)
  }

  writer.lines
}

// The functions of `program` mostly recurse, so its chains are short. These mostly call later ones,
// so that there are many chains, of up to `function_count` calls.
pub fn layered(seed: Int, function_count: Int = 5) -> List<Text> {
  var writer = Writer.new(seed, opening)
  writer.add_layer(0, function_count)
  for function in 0..function_count {
    writer.lines.extend(["function f{function} a b i", "c = set a", "j = set 2"])
    writer.add_layer(function + 1, function_count)
  }

  writer.lines
}

fn Writer.add_layer(edit self, next: Int, function_count: Int) {
  @lines.push("label l0")
  for _ in 0..@rng.between(1, 3) {
    var lines = if @rng.below(2) == 0 { @statement(function_count: 0) } else { List<Text>() }
    if next < function_count {
      callee = if @rng.below(3) == 0 { @rng.between(next, function_count - 1) } else { next }
      lines.push(@call(callee))
    }

    @lines.extend(lines)
  }

  if next > 0 and @rng.below(6) == 0 {
    callee = @rng.between(max(next - 2, 0), next - 1)
    recursion = @call(callee)
    @lines.extend(["go = input", "branch l1 go", recursion])
  }

  @lines.extend(["label l1", "label l2", "return {@pick(objects)}"])
}

fn Writer.call(edit self, callee: Int) -> Text {
  "{@pick(objects)} = call f{callee} {@pick(objects)} {@pick(objects)} {@pick(integers)}"
}

fn Writer.add_body(edit self, function_count: Int, max_size: Int) {
  size = @rng.between(2, max_size)
  places = List.filled_by(label_count, label => if label == 0 { 0 } else { @rng.below(size) })
  for place in 0..size {
    for label, its_place in places {
      if its_place == place { @lines.push("label l{label}") }
    }

    lines = @statement(function_count)
    @lines.extend(lines)
  }

  @lines.extend(["go = input", "branch l0 go", "return {@usually(objects)}"])
}

// It may call any of the first `function_count` functions.
fn Writer.statement(edit self, function_count: Int) -> List<Text> {
  (object, other, integer) = (@pick(objects), @usually(objects), @usually(integers))
  if function_count > 0 and @rng.below(4) == 0 {
    call = "call f{@rng.below(function_count)} {other} {@pick(objects)} {integer}"
    return [if @rng.below(4) == 0 { call } else { "{object} = {call}" }]
  }

  fresh = "fresh{@lines.size}"
  match @rng.below(33) {
    0..=2 => ["{object} = new next:{other} item:{integer}"]
    3 => ["{object} = new", "store item {object} {integer}", "store next {object} {other}"]
    4..=5 => ["{object} = set {other}"]
    6..=8 => ["store item {other} {integer}"]
    9..=10 => ["store next {object} {other}"]
    11..=13 => ["{@pick(["i", "j", "x"])} = load item {other}"]
    14..=15 => ["{object} = load next {other}"]
    16 => {
      op = @pick(["add", "sub", "mul", "div", "less"])
      ["{@pick(["i", "j"])} = {op} {integer} {@usually(integers)}"]
    }
    17 => ["x = equal {@pick(anything)} {@pick(anything)}", "branch {@label()} x"]
    18..=20 => ["go = input", "branch {@label()} go"]
    21 => ["branch {@label()} {@pick(anything)}"]
    22 => ["{@pick(["assert", "print"])} {@pick(anything)}"]
    23..=26 => [
      "{object} = new next:{@pick(["null", "{other}"])} item:{@pick(anything)}",
      "store item {object} {integer}",
      "store next {object} {@pick(objects)}",
      "i = load item {object}",
      "x = div 60 i",
    ]
    // Writes to the newest object from a site, and reads an older one, if this is in a loop.
    27..=29 => [
      "older = set newest",
      "newest = new item:1",
      "store item newest {integer}",
      "branch {fresh} older",
      "older = set {object}",
      "label {fresh}",
      "x = load item older",
      "store item newest 9",
    ]
    // Lets an object die on just one of two paths.
    30..=31 => [
      "x = new item:1",
      "go = input",
      "branch {fresh} go",
      "store item x 8",
      "x = set {other}",
      "label {fresh}",
      "i = load item x",
    ]
    else => [@pick(["x = set {other}", "j = input", "jump {@label()}", "return x"])]
  }
}

fn Writer.usually(edit self, choices: [Text]) -> Text {
  @pick(if @rng.below(16) == 0 { anything[..] } else { choices })
}

fn Writer.label(edit self) -> Text { "l{@rng.below(label_count)}" }
