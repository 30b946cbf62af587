// The program that's being analyzed, with its names resolved to numbers.

pub type Variable = index of Program.variable_names
pub type Field = index of Program.field_names

// An instruction's position in `Program.instructions`.
pub type Address = Size

pub type Operand = variable(Variable) | integer(Int) | null

pub table Operator | symbol: Str {
  add              | "+"
  sub              | "-"
  mul              | "*"
  div              | "/"
  less             | "<"
}

// Each comment lists the instruction's operands, in order.
pub type Operation =
  | set  // the value
  | input
  | compute(Operator)  // left, right
  | equal              // left, right
  | new(List<Field>)   // a value for each field
  | load(Field)        // the object
  | store(Field)       // the object, the value
  | jump(Address)
  | branch(Address)  // the condition
  | assert           // the condition
  | print            // the value
  | leave            // the value to return

pub data Instruction {
  line: Int,
  operation: Operation,
  operands: List<Operand> = [],
  to: Variable? = none,
}

// A run starts at the first instruction, and can't fall off the last.
pub data Program {
  instructions: List<Instruction>,
  variable_names: List<Text>,
  field_names: List<Text>,
}

pub fn Operation.falls_through(self) -> Bool { self is not (:jump(_) | :leave) }

pub fn Program.operand_text(self, operand: Operand) -> Text {
  match operand {
    :variable(variable) => @variable_names[variable]
    :integer(integer) => "{integer}"
    :null => "null"
  }
}

// Writes an instruction as a line of pseudocode.
pub fn Program.instruction_text(self, instruction: Instruction) -> Text {
  operands = instruction.operands.map(operand => @operand_text(operand))
  action: Text = match instruction.operation {
    :set => operands[0]
    :input => "input"
    :compute(operator) => "{operands[0]} {operator.symbol} {operands[1]}"
    :equal => "{operands[0]} == {operands[1]}"
    :new(fields) => {
      pairs = List.filled_by(fields.size, i => "{@field_names[fields[i]]}: {operands[i]}")
      "new({pairs.join(", ")})"
    }
    :load(field) => "{operands[0]}.{@field_names[field]}"
    :store(field) => "{operands[0]}.{@field_names[field]} = {operands[1]}"
    :jump(target) => "jump to {@instructions[target].line}"
    :branch(target) => "if {operands[0]} jump to {@instructions[target].line}"
    :assert => "assert {operands[0]}"
    :print => "print {operands[0]}"
    :leave => "return {operands[0]}"
  }

  if instruction.to is some(variable) { "{@variable_names[variable]} = {action}" } else { action }
}
