// Runs a program for real, with real objects, as README.md defines the instructions.
import random
import ./shorthand { Record, find_function, find_label, is_variable }

type Real = null | integer(Int) | object(Size)

type Object { line: Int, fields: Map<Text, Real> }

// A variable's value as an instruction read or wrote it, spelled as the report does.
pub data Sighting { line: Int, is_written: Bool, variable: Text, value: Text }

// Why a run stopped, as in "was null" and "needed an object".
pub data Crash { line: Int, operand: Text, was: Text, needed: Text }

pub data Run { sightings: Set<Sighting> = Set(), crash: Crash? = none }

type Frame { call: Int, variables: Map<Text, Real> }

type Machine {
  records: [Record],
  inputs: random.Rng,
  at: Int = 0,
  variables: Map<Text, Real> = Map(),
  callers: List<Frame> = [],
  objects: List<Object> = [],
  run: Run = Run {},
}

const usual_inputs = [0, 0, 0, 0, 1, 1, 1, 2, -1, 7, Int.min_value()]

// The seed chooses the inputs. A program that's still going after `max_steps` is stopped.
pub fn run(records: [Record], seed: Int, max_steps: Int) -> Run {
  var machine = Machine { records, inputs: random.new(seed) }
  for _ in 0..max_steps {
    goes_on = machine.step() catch crash {
      machine.run.crash = crash
      false
    }

    if not goes_on { break }
  }

  machine.run
}

fn Machine.step(edit self) -> Bool fails Crash {
  record = @records[@at]
  for operand in record.operands {
    if is_variable(operand) { @note(operand, is_written: false) }
  }

  match record.op {
    "label" | "print" => {}
    "set" => @write(@operand(0))
    "input" => @write(:integer(usual_inputs[@inputs.below(usual_inputs.size)]))
    "equal" => @write(:integer(Int(@operand(0) == @operand(1))))
    "new" => {
      fields =
        Map.of_pairs(List.filled_by(record.fields.size, i => (record.fields[i], @operand(i))))
      @objects.push(Object { line: @at + 1, fields })
      @write(:object(@objects.size - 1))
    }
    "load" => @write(@objects[@object(0)].fields.get(record.name) else :null)
    "store" => {
      (object, stored) = (@object(0), @operand(1))
      @objects[object].fields[record.name] = stored
    }
    "jump" => @at = find_label(@records, @at)
    "branch" => if is_true(@operand(0)) { @at = find_label(@records, @at) }
    "assert" => if not is_true(@operand(0)) { fail @crash(0, "truth") }
    "call" => {
      entry = find_function(@records, @at)
      var variables = Map<Text, Real>()
      for i, parameter in @records[entry].operands { variables[parameter] = @operand(i) }
      @callers.push(Frame { call: @at, variables: replace(edit @variables, variables) })
      @at = entry
    }
    "return" => {
      returned = @operand(0)
      caller = @callers.pop() else return false
      (@at, @variables) = (caller.call, caller.variables)
      @write(returned)
    }
    else => @write(:integer(@arithmetic(record.op)))
  }

  @at += 1
  true
}

fn is_true(value: Real) -> Bool { value is not (:null | :integer(0)) }

fn Machine.arithmetic(self, op: Str) -> Int fails Crash {
  (a, b) = (i128(@integer(0)), i128(@integer(1)))
  Int.wrap(match op {
    "add" => a + b
    "sub" => a - b
    "mul" => a * b
    "less" => if a < b { 1 } else { 0 }
    "div" => if b == 0 { fail @crash(1, "a divisor") } else { a / b }
    else => panic("unknown op")
  })
}

fn Machine.value(self, operand: Str) -> Real {
  if operand.to_int() is some(integer) {
    :integer(integer)
  } else {
    @variables.get(operand) else :null
  }
}

fn Machine.operand(self, position: Int) -> Real { @value(@records[@at].operands[position]) }

fn Machine.integer(self, position: Int) -> Int fails Crash {
  :integer(integer) = @operand(position) else fail @crash(position, "an integer")
  integer
}

fn Machine.object(self, position: Int) -> Size fails Crash {
  :object(object) = @operand(position) else fail @crash(position, "an object")
  object
}

fn Machine.crash(self, position: Int, needed: Str) -> Crash {
  was = match @operand(position) {
    :null => "null"
    :integer(_) => "an integer"
    :object(_) => "an object"
  }

  Crash { line: @at + 1, operand: @records[@at].operands[position], was, needed }
}

fn Machine.write(edit self, value: Real) {
  variable = @records[@at].to else return
  @variables[variable] = value
  @note(variable, is_written: true)
}

fn Machine.note(edit self, variable: Str, is_written: Bool) {
  value: Text = match @value(variable) {
    :null => "null"
    :integer(integer) => "{integer}"
    :object(object) => "object@{@objects[object].line}"
  }

  @run.sightings.add(Sighting { line: @at + 1, is_written, variable, value })
}
