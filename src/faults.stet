// The ways in which an instruction can go wrong. A real run stops at the first.
import ./program { Operation }
import ./value { Concrete, Filter, Value }

pub table Fault      | message: Str {
  null_for_object    | "may be null, but an object is needed"
  integer_for_object | "may be an integer, but an object is needed"
  null_for_integer   | "may be null, but an integer is needed"
  object_for_integer | "may be an object, but an integer is needed"
  zero_divisor       | "may be 0, which can't be a divisor"
  failed_assertion   | "may be 0 or null, which fails the assertion"
}

// Whether a real run stops if the operand at this position has this value.
pub spec fn goes_wrong(operation: Operation, position: Int, operand: Concrete) -> Bool {
  match operation {
    :load(_) | :store(_) => position == 0 and operand is not :object(_)
    :compute(operator) =>
      operand is not :integer(integer) or (operator is :div and position == 1 and integer == 0)
    :assert => operand is :null | :integer(0)
    else => false
  }
}

// The values that an operation accepts for its operand at this position.
pub table accepted(operation: Operation, position: Int) -> Filter {
  :load(_) or :store(_) | 0 => :object
  :compute(:div)        | 1 => :divisor
  :compute(_)           | _ => :integer
  :assert               | _ => :truthy
  _                     | _ => :anything
}

// The analysis follows every run that goes on, and none that stops.
pub proof fn accepts_what_goes_on(operation: Operation, position: Int, operand: Concrete) {
  claim accepted(operation, position).passes(operand) != goes_wrong(operation, position, operand)
}

// The faults that an operand with one of these values may cause.
pub fn possible(operation: Operation, position: Int, value: Value) -> List<Fault> {
  claim every operand: Concrete {
    if value.has(operand) and goes_wrong(operation, position, operand) { not result.is_empty() }
  }

  filter = accepted(operation, position)
  needs_integer = filter is :integer | :divisor
  Fault.all.filter(fault => match fault {
    :null_for_object => filter is :object and value.has_null
    :integer_for_object => filter is :object and (value.has_zero or value.has_nonzero())
    :null_for_integer => needs_integer and value.has_null
    :object_for_integer => needs_integer and not value.sites.is_empty()
    :zero_divisor => filter is :divisor and value.has_zero
    :failed_assertion => filter is :truthy and (value.has_null or value.has_zero)
  })
}

test possible {
  :compute(:div), 0, Value.any_integer()  => []
  :compute(:div), 1, Value.any_integer()  => [:zero_divisor]
  :compute(:div), 1, Value.of(:null)      => [:null_for_integer]
  :compute(:add), 0, Value.of(:object(1)) => [:object_for_integer]
  :equal, 0, Value.of(:object(1))         => []
  :assert, 0, Value.of(:object(1))        => []
  :assert, 0, Value.of(:null)             => [:failed_assertion]
}
