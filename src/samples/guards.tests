// Makes random programs that have much to learn from. Their variables and fields start with several
// values each, and most branches lead to exits of their own, so that paths go far without merging.
import ./writer { Writer }

pub const objects: List<Text> = ["a", "b", "c"]
const integers: List<Text> = ["i", "j", "k"]
pub const results: List<Text> = ["s", "t"]
const constants: List<Text> = ["0", "1", "2", "7"]
const variables = objects + integers + results

// Leaves `a` as either of two objects, `b` as just one, and `c` as null or a list of many.
const opening: List<Text> = [
  "i = input",
  "j = set 1",
  "k = set 0",
  "label more",
  "b = new tag:j item:i next:c",
  "a = set b",
  "go = input",
  "branch ready go",
  "c = new tag:k item:j next:c",
  "j = set 2",
  "k = set 7",
  "go = input",
  "branch more go",
  "a = new tag:0 item:k next:b",
  "label ready",
  "store next b a",
]

// What the statements of one program have to know of each other.
type Context {
  can_call: Bool,
  exits: List<Text> = [],  // The code to go after the current function's.
  // The loads and comparisons so far, without their variables, so that they can be repeated.
  tests: List<Text> = ["load tag a"],
}

pub fn program(seed: Int) -> List<Text> {
  var writer = Writer.new(seed, opening), context = Context { can_call: seed % 3 == 0 }
  writer.add_body(edit context, max_size: 14)
  if context.can_call {
    writer.lines.push("function f a b c i j k")
    writer.add_body(edit context, max_size: 6)
  }

  writer.lines
}

fn Writer.add_body(edit self, edit context: Context, max_size: Int) {
  @lines.push("label top")
  for _ in 0..@rng.below(3) { @add_choice() }
  for _ in 0..@rng.between(3, max_size) { @add_statement(edit context) }
  @lines.extend(["go = input", "branch top go", "label end"])
  @add_views()
  @lines.push("return {@pick(objects)}")
  @lines.append(replace(edit context.exits, []))
}

// Changes some variables and fields on just one of two paths, which then merge.
fn Writer.add_choice(edit self) {
  label = @new_label()
  @lines.extend(["go = input", "branch {label} go"])
  for _ in 0..@rng.between(1, 3) {
    line = @change()
    @lines.push(line)
  }

  @lines.push("label {label}")
}

fn Writer.change(edit self) -> Text {
  match @rng.below(9) {
    0..=1 =>
      "{@pick(objects)} = new tag:{@integer()} item:{@integer()} next:{object_or_null(edit self)}"
    2 => "{@pick(objects)} = set {object_or_null(edit self)}"
    3..=4 => "{@pick(integers)} = set {@integer()}"
    5 => "{@pick(integers)} = {@pick(["input", "add j 1"])}"
    6..=7 => "store {@pick(["tag", "item"])} {@pick(objects)} {@integer()}"
    else => "store next {@pick(objects)} {object_or_null(edit self)}"
  }
}

fn Writer.add_statement(edit self, edit context: Context) {
  match @rng.below(16) {
    0..=9 => {
      tested = @add_test(edit context)
      if @rng.below(3) == 0 { @add_statement(edit context) }
      if @rng.below(5) > 0 { @add_guard(edit context, tested) }
    }
    10..=12 => {
      line = @change()
      @lines.push(line)
    }
    13 => @add_guard(edit context, @pick(variables))
    14 => @add_choice()
    else => if context.can_call {
      line = "{@pick(objects)} = call f {@pick(objects)} b c {@integer()} j k"
      @lines.push(line)
    }
  }
}

// Adds a load or a comparison, and returns the variable that has its result.
fn Writer.add_test(edit self, edit context: Context) -> Text {
  action: Text = match @rng.below(12) {
    0..=1 => "load {@pick(["tag", "item"])} {@pick(objects)}"
    2 => "load next {@pick(objects)}"
    3 => "equal {@pick(objects)} {object_or_null(edit self)}"
    4..=5 => "equal {@pick(integers)} {@integer()}"
    6 => "less {@integer()} {@pick(integers)}"
    7 => "less {@pick(integers)} {@pick(integers + ["1", "2", "-9223372036854775808"])}"
    8 => "equal {@pick(results)} {@pick(results + ["0", "1"])}"
    else => @pick(context.tests)
  }

  context.tests.push(action)
  is_integer = action.starts_with("load ") and not action.starts_with("load next")
  to = @pick(
    if is_integer { integers } else if action.starts_with("load") { objects } else { results }
  )
  @lines.push("{to} = {action}")
  if not is_integer or @rng.below(3) == 0 { return to }

  comparison = "{@pick(["equal", "less"])} {to} {@integer()}"
  context.tests.push(comparison)
  @lines.push("s = {comparison}")
  "s"
}

fn Writer.add_guard(edit self, edit context: Context, tested: Str) {
  match @rng.below(16) {
    0 => @lines.push("assert {tested}")
    1 => @lines.push("branch end {tested}")
    else => {
      // Either side may be the one that goes on.
      exit = @new_label()
      if @rng.below(2) == 0 {
        @lines.push("branch {exit} {tested}")
      } else {
        @lines.extend(["branch {exit}_on {tested}", "jump {exit}", "label {exit}_on"])
      }

      main = replace(edit @lines, ["label {exit}"])
      for _ in 0..@rng.below(3) { @add_statement(edit context) }
      @add_views()
      last = @pick(["return a", "return b", "jump end", "jump top"])
      context.exits.append(replace(edit @lines, main) + [last])
    }
  }
}

// Shows some of what has been learned.
fn Writer.add_views(edit self) {
  for _ in 0..@rng.between(2, 5) {
    line: Text = match @rng.below(4) {
      0 => "x = load {@pick(["tag", "item", "next"])} {@pick(objects)}"
      else => "print {@pick(variables)}"
    }

    @lines.push(line)
  }
}

pub fn object_or_null(edit writer: Writer) -> Text {
  if writer.rng.below(4) == 0 { "null" } else { writer.pick(objects) }
}

fn Writer.integer(edit self) -> Text {
  @pick(if @rng.below(2) == 0 { constants } else { integers })
}
