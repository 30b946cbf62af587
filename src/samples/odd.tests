// Makes small random programs in the shapes that typical.tests leaves out: functions with any
// number of parameters in any order, objects with many fields, loops back to an entry, code that
// never returns, unset variables, an operand that's used twice and the largest integers.
import ./writer { Writer }

const variables: List<Text> = ["a", "b", "c", "d", "e"]
const fields: List<Text> = ["p", "q", "r", "s"]

const constants: List<Text> = [
  "null", "0", "1", "2", "3", "-1", "9223372036854775807", "-9223372036854775808",
]

const operators: List<Text> = ["add", "sub", "mul", "div", "less"]
const label_count = 2

// The parameters of each function.
type Signatures = List<List<Text>>

pub fn program(seed: Int) -> List<Text> {
  var writer = Writer.new(seed)
  functions = List.filled_by(seed % 3, _ => writer.some_of(variables))
  writer.add_body(functions)
  for function, names in functions {
    writer.lines.push("function f{function} {names.join(" ")}")
    writer.add_body(functions)
  }

  writer.lines
}

fn Writer.add_body(edit self, functions: Signatures) {
  size = @rng.between(1, 9)
  places = List.filled_by(label_count, _ => @rng.below(size))
  for place in 0..size {
    for label, its_place in places {
      if its_place == place { @lines.push("label l{label}") }
    }

    lines = @statement(functions)
    @lines.extend(lines)
  }

  last: Text = if @rng.below(6) == 0 { "jump {@label()}" } else { "return {@operand()}" }
  @lines.push(last)
}

fn Writer.statement(edit self, functions: Signatures) -> List<Text> {
  (to, other) = (@pick(variables), @pick(variables))
  if not functions.is_empty() and @rng.below(4) == 0 {
    function = @rng.below(functions.size)
    count = functions[function].size
    call = "call f{function} {List.filled_by(count, _ => @operand()).join(" ")}"
    return [if @rng.below(4) == 0 { call } else { "{to} = {call}" }]
  }

  match @rng.below(15) {
    0..=1 => ["{to} = {@allocation()}"]
    2..=3 => ["{to} = {@allocation()}", "{other} = load {@pick(fields)} {to}"]
    4 => ["{to} = {@allocation()}", "store {@pick(fields)} {to} {@operand()}"]
    5 => ["{to} = set {@operand()}"]
    6 => ["{to} = input"]
    7 => ["{to} = equal {@operand()} {@operand()}"]
    8 => {
      op = @pick(operators)
      ["{to} = set {@pick(constants)}", "{other} = {op} {to} {@pick(constants + [to])}"]
    }
    9 => ["go = input", "branch {@label()} go"]
    10 => ["branch {@label()} {@operand()}"]
    11 => variables.map(variable => "print {variable}")
    12 => {
      twice = @operand()
      ["{to} = {@pick(operators)} {twice} {twice}"]
    }
    else => [
      @pick([
        "{to} = load {@pick(fields)} {@operand()}",
        "store {@pick(fields)} {@operand()} {@operand()}",
        "{to} = div {@operand()} {@operand()}",
        "assert {@operand()}",
      ]),
    ]
  }
}

fn Writer.allocation(edit self) -> Text {
  "new {@some_of(fields).map(field => "{field}:{@operand()}").join(" ")}"
}

fn Writer.some_of(edit self, names: [Text]) -> List<Text> {
  var chosen = copy names
  @rng.shuffle(edit chosen)
  chosen.truncate(@rng.below(names.size + 1))
  chosen
}

fn Writer.operand(edit self) -> Text {
  @pick(if @rng.below(3) == 0 { constants } else { variables })
}

fn Writer.label(edit self) -> Text { "l{@rng.below(label_count)}" }
