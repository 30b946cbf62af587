// Reads a program from instruction records, which are JSON objects, one on each line.
import json
import ./program {
  Address, Field, Function, FunctionId, Instruction, Operand, Operation, Operator, Program,
  Variable,
}

pub data InvalidProgram { line: Int, problem: Text }

// An instruction that names a label or a function, which may come later.
type Reference { from: Address, name: Text }

// The main code, or one function's. Each has its own labels.
type Body { start: Address, labels: Map<Text, Address> = Map(), jumps: List<Reference> = [] }

type Reader {
  program: Program = Program {
    instructions: [],
    functions: [],
    variable_names: ["return address"],
    field_names: [],
  },
  variables: Map<Text, Variable> = Map(),
  fields: Map<Text, Field> = Map(),
  functions: Map<Text, FunctionId> = Map(),
  body: Body = Body { start: 0 },
  calls: List<Reference> = [],
  line: Int = 1,  // The line of the latest record.
}

pub fn read(source: [u8]) -> Program fails InvalidProgram {
  var reader = Reader {}, line = 0
  for text in source.split('\n') {
    line += 1
    if text.trim().is_empty() { continue }

    // The parser reads every such half as U+FFFD, so two different names could become one.
    if json.has_lone_surrogate(text) {
      fail InvalidProgram { line, problem: "has half of a surrogate pair, which isn't a character" }
    }

    reader.add_record(line, json.parse(text).root()) catch json.Error(e) {
      fail InvalidProgram { line, problem: "{e}" }
    }
  }

  reader.end_body()
  reader.resolve_calls()
  take reader.program
}

fn Reader.add_record(edit self, line: Int, record: json.Node) {
  op = record.at("op").text()
  if op == "function" { @end_body() }

  @line = line
  match op {
    "function" => @add_function(record)
    "label" => @add_label(record)
    else => {
      instruction = @instruction(op, record)
      @program.instructions.push(instruction)
    }
  }
}

fn Reader.add_function(edit self, record: json.Node) {
  @allow_only(record, ["op", "name", "params"])
  name = name_in(record.at("name"))
  if @functions.has(name) { fail record.at("name").error("is already a function") }

  parameters = record.at("params").items().map(node => @variable(node))
  if Set.of(parameters).size < parameters.size {
    fail record.at("params").error("has a name twice")
  }

  entry = @program.instructions.size
  @program.functions.push(Function { line: @line, name, parameters, entry })
  @functions[name] = FunctionId.at(@program.functions, @program.functions.size - 1)
  @body = Body { start: entry }
}

fn Reader.add_label(edit self, record: json.Node) {
  @allow_only(record, ["op", "name"])
  name = name_in(record.at("name"))
  if @body.labels.has(name) { fail record.at("name").error("is already a label") }
  @body.labels[name] = @program.instructions.size
}

fn Reader.instruction(edit self, op: Str, record: json.Node) -> Instruction {
  if Operator.from_name(op) is some(operator) {
    return @build(record, :compute(operator), ["left", "right"], ["to"])
  }

  match op {
    "set" => @build(record, :set, ["value"], ["to"])
    "input" => @build(record, :input, [], ["to"])
    "equal" => @build(record, :equal, ["left", "right"], ["to"])
    "new" => @allocation(record)
    "load" => @build(record, :load(@field_in(record)), ["object"], ["to", "field"])
    "store" => @build(record, :store(@field_in(record)), ["object", "value"], ["field"])
    "jump" => @build(record, :jump(@target_in(record)), [], ["label"])
    "branch" => @build(record, :branch(@target_in(record)), ["if"], ["label"])
    "assert" => @build(record, :assert, ["value"], [])
    "print" => @build(record, :print, ["value"], [])
    "call" => @call(record)
    "return" => @build(record, :leave, ["value"], [])
    else => fail record.at("op").error("isn't a known instruction")
  }
}

// Reads a record's operands, and its "to" if that's among the other members that it may have.
fn Reader.build(
  edit self,
  record: json.Node,
  take operation: Operation,
  operand_members: [Str],
  other_members: [Str],
) -> Instruction {
  var members: List<Str> = ["op"]
  members.extend(operand_members)
  members.extend(other_members)
  @allow_only(record, members)

  operands = operand_members.map(member => @operand(record.at(member)))
  to = if other_members.has("to") { some(@variable(record.at("to"))) } else { none }
  Instruction { line: @line, operation, operands, to }
}

// A misspelled member would otherwise be skipped, and another program than the user's analyzed.
fn Reader.allow_only(self, record: json.Node, members: [Str]) {
  for member in record.entries() {
    if not members.has(member.name) {
      fail InvalidProgram {
        line: @line,
        problem: "\"{member.name}\": doesn't belong in this record",
      }
    }
  }
}

fn Reader.allocation(edit self, record: json.Node) -> Instruction {
  var fields = List<Field>(), operands = List<Operand>()
  if record.get("fields") is some(members) {
    for member in members.entries() {
      if not is_name(member.name) { fail members.error("has a field with an invalid name") }
      fields.push(@field(member.name))
      operands.push(@operand(member.value))
    }
  }

  Instruction { ..@build(record, :new(fields), [], ["to", "fields"]), operands }
}

// The operation is a placeholder, which `resolve_calls` replaces.
fn Reader.call(edit self, record: json.Node) -> Instruction {
  @allow_only(record, ["op", "to", "function", "args"])
  name = name_in(record.at("function"))
  @calls.push(Reference { from: @program.instructions.size, name })

  operands = record.at("args").items().map(node => @operand(node))
  to = record.get("to").map(node => @variable(node))
  Instruction { line: @line, operation: :print, operands, to }
}

fn Reader.operand(edit self, node: json.Node) -> Operand {
  match node.value() {
    :text(_) => :variable(@variable(node))
    :number(digits) => :integer(digits.to_int() else fail node.error("must be a 64-bit integer"))
    :null => :null
    else => fail node.error("must be a variable's name, an integer or null")
  }
}

fn Reader.variable(edit self, node: json.Node) -> Variable {
  name = name_in(node)
  if name == "null" or spells_integer(name) {
    fail node.error("names a variable, so it can't be a constant in quotes")
  }

  @variables.get_or_insert_by(name, () => {
    @program.variable_names.push(name)
    Variable.at(@program.variable_names, @program.variable_names.size - 1)
  })
}

fn Reader.field(edit self, name: Str) -> Field {
  @fields.get_or_insert_by(name, () => {
    @program.field_names.push(name)
    Field.at(@program.field_names, @program.field_names.size - 1)
  })
}

fn Reader.field_in(edit self, record: json.Node) -> Field { @field(name_in(record.at("field"))) }

// Returns a placeholder, which `end_body` replaces with the label's address.
fn Reader.target_in(edit self, record: json.Node) -> Address {
  from = @program.instructions.size
  @body.jumps.push(Reference { from, name: name_in(record.at("label")) })
  from
}

fn Reader.end_body(edit self) fails InvalidProgram {
  edit instructions = @program.instructions
  if instructions.is_empty() {
    fail InvalidProgram { line: @line, problem: "the program must begin with its main code" }
  }

  is_closed =
    instructions[@body.start..].last() is some(last) and not last.operation.falls_through()
  if not is_closed or @body.labels.any((_, address) => address == instructions.size) {
    fail InvalidProgram { line: @line, problem: "the code must end with a return or a jump" }
  }

  for reference in @body.jumps {
    edit instruction = instructions[reference.from]
    target = @body.labels.get(reference.name) else fail InvalidProgram {
      line: instruction.line,
      problem: "there's no label {reference.name}",
    }

    instruction.operation = if instruction.operation is :jump(_) {
      :jump(target)
    } else {
      :branch(target)
    }
  }
}

fn Reader.resolve_calls(edit self) fails InvalidProgram {
  for reference in @calls {
    edit instruction = @program.instructions[reference.from]
    line = instruction.line
    function = @functions.get(reference.name)
      else fail InvalidProgram { line, problem: "there's no function {reference.name}" }

    wanted = @program.functions[function].parameters.size
    if instruction.operands.size != wanted {
      arguments = wanted.with_noun("argument", "arguments")
      fail InvalidProgram { line, problem: "{reference.name} takes {arguments}" }
    }

    instruction.operation = :call(function)
  }
}

fn name_in(node: json.Node) -> Text {
  name = node.text()
  if not is_name(name) {
    fail node.error("must be a name, with no spaces or control characters")
  }

  name
}

// Names are printed in the report, so they mustn't be able to forge a line of it.
fn is_name(text: Str) -> Bool {
  not text.is_empty() and not text.chars.any(c => c.is_space() or c.is_unsafe_to_print())
}

// It may be too large for 64 bits, which is when JSON writers tend to add the quotes.
fn spells_integer(text: Str) -> Bool {
  _ = text.parse_int() catch e { return e is not :malformed }
  true
}
