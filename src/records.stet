// Reads a program from instruction records, which are JSON objects, one on each line.
import json
import ./program { Address, Field, Instruction, Operand, Operation, Operator, Program, Variable }

pub data InvalidProgram { line: Int, problem: Text }

// A jump or a branch, whose label may come later.
type Reference { from: Address, label: Text }

type Reader {
  program: Program = Program { instructions: [], variable_names: [], field_names: [] },
  variables: Map<Text, Variable> = Map(),
  fields: Map<Text, Field> = Map(),
  labels: Map<Text, Address> = Map(),
  references: List<Reference> = [],
  line: Int = 1,  // The line of the latest record.
}

pub fn read(source: [u8]) -> Program fails InvalidProgram {
  var reader = Reader {}, line = 0
  for text in source.split('\n') {
    line += 1
    if text.trim().is_empty() { continue }

    reader.line = line
    reader.add_record(json.parse(text).root()) catch json.Error(e) {
      fail InvalidProgram { line, problem: "{e}" }
    }
  }

  reader.end_body()
  take reader.program
}

fn Reader.add_record(edit self, record: json.Node) {
  op = record.at("op").text()
  if op == "label" {
    @allow_only(record, ["op", "name"])
    name = name_in(record.at("name"))
    if @labels.has(name) { fail record.at("name").error("is already a label") }
    @labels[name] = @program.instructions.size
    return
  }

  instruction = @instruction(op, record)
  @program.instructions.push(instruction)
}

fn Reader.instruction(edit self, op: Str, record: json.Node) -> Instruction {
  if Operator.from_name(op) is some(operator) {
    return @build(record, :compute(operator), ["left", "right"], ["to"])
  }

  match op {
    "set" => @build(record, :set, ["value"], ["to"])
    "input" => @build(record, :input, [], ["to"])
    "equal" => @build(record, :equal, ["left", "right"], ["to"])
    "new" => @allocation(record)
    "load" => @build(record, :load(@field_in(record)), ["object"], ["to", "field"])
    "store" => @build(record, :store(@field_in(record)), ["object", "value"], ["field"])
    "jump" => @build(record, :jump(@target_in(record)), [], ["label"])
    "branch" => @build(record, :branch(@target_in(record)), ["if"], ["label"])
    "assert" => @build(record, :assert, ["value"], [])
    "print" => @build(record, :print, ["value"], [])
    "return" => @build(record, :leave, ["value"], [])
    else => fail record.at("op").error("isn't a known instruction")
  }
}

// Reads a record's operands, and its "to" if that's among the other members that it may have.
fn Reader.build(
  edit self,
  record: json.Node,
  take operation: Operation,
  operand_members: [Str],
  other_members: [Str],
) -> Instruction {
  var members: List<Str> = ["op"]
  members.extend(operand_members)
  members.extend(other_members)
  @allow_only(record, members)

  operands = operand_members.map(member => @operand(record.at(member)))
  to = if other_members.has("to") { some(@variable(record.at("to"))) } else { none }
  Instruction { line: @line, operation, operands, to }
}

// A misspelled member would otherwise be skipped, and another program than the user's analyzed.
fn Reader.allow_only(self, record: json.Node, members: [Str]) {
  for member in record.entries() {
    if not members.has(member.name) {
      fail InvalidProgram {
        line: @line,
        problem: "\"{member.name}\": doesn't belong in this record",
      }
    }
  }
}

fn Reader.allocation(edit self, record: json.Node) -> Instruction {
  var fields = List<Field>(), operands = List<Operand>()
  if record.get("fields") is some(members) {
    for member in members.entries() {
      if not is_name(member.name) { fail members.error("has a field with an invalid name") }
      fields.push(@field(member.name))
      operands.push(@operand(member.value))
    }
  }

  Instruction { ..@build(record, :new(fields), [], ["to", "fields"]), operands }
}

fn Reader.operand(edit self, node: json.Node) -> Operand {
  match node.value() {
    :text(_) => :variable(@variable(node))
    :number(digits) => :integer(digits.to_int() else fail node.error("must be a 64-bit integer"))
    :null => :null
    else => fail node.error("must be a variable's name, an integer or null")
  }
}

fn Reader.variable(edit self, node: json.Node) -> Variable {
  name = name_in(node)
  @variables.get_or_insert_by(name, () => {
    @program.variable_names.push(name)
    Variable.at(@program.variable_names, @program.variable_names.size - 1)
  })
}

fn Reader.field(edit self, name: Str) -> Field {
  @fields.get_or_insert_by(name, () => {
    @program.field_names.push(name)
    Field.at(@program.field_names, @program.field_names.size - 1)
  })
}

fn Reader.field_in(edit self, record: json.Node) -> Field { @field(name_in(record.at("field"))) }

// Returns a placeholder, which `end_body` replaces with the label's address.
fn Reader.target_in(edit self, record: json.Node) -> Address {
  from = @program.instructions.size
  @references.push(Reference { from, label: name_in(record.at("label")) })
  from
}

fn Reader.end_body(edit self) fails InvalidProgram {
  edit instructions = @program.instructions
  is_closed = instructions.last() is some(last) and not last.operation.falls_through()
  if not is_closed or @labels.any((_, address) => address == instructions.size) {
    fail InvalidProgram { line: @line, problem: "the code must end with a return or a jump" }
  }

  for reference in @references {
    edit instruction = instructions[reference.from]
    target = @labels.get(reference.label) else fail InvalidProgram {
      line: instruction.line,
      problem: "there's no label {reference.label}",
    }

    instruction.operation = if instruction.operation is :jump(_) {
      :jump(target)
    } else {
      :branch(target)
    }
  }
}

fn name_in(node: json.Node) -> Text {
  name = node.text()
  if not is_name(name) {
    fail node.error("must be a name, with no spaces or control characters")
  }

  name
}

// Names are printed in the report, so they mustn't be able to forge a line of it.
fn is_name(text: Str) -> Bool {
  not text.is_empty() and not text.chars.any(c => c.is_space() or c.is_unsafe_to_print())
}
