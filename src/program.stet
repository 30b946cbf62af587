// The program that's being analyzed, with its names resolved to numbers.

pub type Variable = index of Program.variable_names
pub type FunctionId = index of Program.functions
pub type Field = index of Program.field_names

// An instruction's position in `Program.instructions`.
pub type Address = Size

pub type Operand = variable(Variable) | integer(Int) | null

pub table Operator | symbol: Str {
  add              | "+"
  sub              | "-"
  mul              | "*"
  div              | "/"
  less             | "<"
}

// Each comment lists the instruction's operands, in order.
pub type Operation =
  | set  // the value
  | input
  | compute(Operator)  // left, right
  | equal              // left, right
  | new(List<Field>)   // a value for each field
  | load(Field)        // the object
  | store(Field)       // the object, the value
  | jump(Address)
  | branch(Address)   // the condition
  | assert            // the condition
  | print             // the value
  | call(FunctionId)  // the arguments
  | leave             // the value to return

pub data Instruction {
  line: Int,
  operation: Operation,
  operands: List<Operand> = [],
  to: Variable? = none,
}

pub data Function { line: Int, name: Text, parameters: List<Variable>, entry: Address }

// The main code comes first, and then each function's in turn. None of them can fall or jump into
// another.
pub data Program {
  instructions: List<Instruction>,
  functions: List<Function>,
  variable_names: List<Text>,
  field_names: List<Text>,
}

// A hidden variable, which a call sets and a return reads. It's null in the main code.
pub fn Program.return_address(self) -> Variable { Variable.at(@variable_names, 0) }

// The entry of the function that this address is in, which mustn't be in the main code.
pub fn Program.entry_of(self, address: Address) -> Address {
  @functions[@functions.partition_point(function => function.entry <= address) - 1].entry
}

pub fn Operation.falls_through(self) -> Bool { self is not (:jump(_) | :leave) }

pub fn Program.operand_text(self, operand: Operand) -> Text {
  match operand {
    :variable(variable) => @variable_names[variable]
    :integer(integer) => "{integer}"
    :null => "null"
  }
}

// Writes an instruction as a line of pseudocode.
pub fn Program.instruction_text(self, instruction: Instruction) -> Text {
  operands = instruction.operands.map(operand => @operand_text(operand))
  action: Text = match instruction.operation {
    :set => operands[0]
    :input => "input"
    :compute(operator) => "{operands[0]} {operator.symbol} {operands[1]}"
    :equal => "{operands[0]} == {operands[1]}"
    :new(fields) => {
      pairs = List.filled_by(fields.size, i => "{@field_names[fields[i]]}: {operands[i]}")
      "new({pairs.join(", ")})"
    }
    :load(field) => "{operands[0]}.{@field_names[field]}"
    :store(field) => "{operands[0]}.{@field_names[field]} = {operands[1]}"
    :jump(target) => "jump to {@instructions[target].line}"
    :branch(target) => "if {operands[0]} jump to {@instructions[target].line}"
    :assert => "assert {operands[0]}"
    :print => "print {operands[0]}"
    :call(function) => "{@functions[function].name}({operands.join(", ")})"
    :leave => "return {operands[0]}"
  }

  if instruction.to is some(variable) { "{@variable_names[variable]} = {action}" } else { action }
}

pub fn Program.function_text(self, function: Function) -> Text {
  parameters = function.parameters.map(parameter => @variable_names[parameter])
  "function {function.name}({parameters.join(", ")})"
}
