// The ways in which an instruction can go wrong. A real run stops at the first.
import ./program { Operation }
import ./value { Filter, Value }

pub table Fault      | message: Str {
  null_for_object    | "may be null, but an object is needed"
  integer_for_object | "may be an integer, but an object is needed"
  null_for_integer   | "may be null, but an integer is needed"
  object_for_integer | "may be an object, but an integer is needed"
  zero_divisor       | "may be 0, which can't be a divisor"
  failed_assertion   | "may be 0 or null, which fails the assertion"
}

// The values that an operation accepts for its operand at this position.
pub table accepted(operation: Operation, position: Int) -> Filter {
  :load(_) or :store(_) | 0 => :object
  :compute(:div)        | 1 => :divisor
  :compute(_)           | _ => :integer
  :assert               | _ => :truthy
  _                     | _ => :anything
}

// The faults that an operand with one of these values may cause.
pub fn possible(operation: Operation, position: Int, value: Value) -> List<Fault> {
  filter = accepted(operation, position)
  needs_integer = filter is :integer | :divisor
  Fault.all.filter(fault => match fault {
    :null_for_object => filter is :object and value.has_null
    :integer_for_object => filter is :object and (value.has_zero or value.has_nonzero())
    :null_for_integer => needs_integer and value.has_null
    :object_for_integer => needs_integer and not value.sites.is_empty()
    :zero_divisor => filter is :divisor and value.has_zero
    :failed_assertion => filter is :truthy and (value.has_null or value.has_zero)
  })
}

test possible {
  :compute(:div), 0, Value.any_integer()  => []
  :compute(:div), 1, Value.any_integer()  => [:zero_divisor]
  :compute(:div), 1, Value.of(:null)      => [:null_for_integer]
  :compute(:add), 0, Value.of(:object(1)) => [:object_for_integer]
  :equal, 0, Value.of(:object(1))         => []
  :assert, 0, Value.of(:object(1))        => []
  :assert, 0, Value.of(:null)             => [:failed_assertion]
}
