// The ways in which an instruction can go wrong. A real run stops at the first.
import ./program { Operation }
import ./value { Concrete, Filter, Value }

pub table Fault      | message: Str {
  null_for_object    | "may be null, but an object is needed"
  integer_for_object | "may be an integer, but an object is needed"
  null_for_integer   | "may be null, but an integer is needed"
  object_for_integer | "may be an object, but an integer is needed"
  zero_divisor       | "may be 0, which can't be a divisor"
  failed_assertion   | "may be 0 or null, which fails the assertion"
}

// The fault that stops a real run if the operand at this position has this value.
pub spec fn fault_met(operation: Operation, position: Int, operand: Concrete) -> Fault? {
  match (operation, position, operand) {
    (:load(_) | :store(_), 0, :null) => :null_for_object
    (:load(_) | :store(_), 0, :integer(_)) => :integer_for_object
    (:compute(_), _, :null) => :null_for_integer
    (:compute(_), _, :object(_)) => :object_for_integer
    (:compute(:div), 1, :integer(0)) => :zero_divisor
    (:assert, _, :null | :integer(0)) => :failed_assertion
    else => none
  }
}

// Whether some member of the set would meet this fault.
pub spec fn may_meet(operation: Operation, position: Int, value: Value, fault: Fault) -> Bool {
  any operand: Concrete {
    value.has(operand) and fault_met(operation, position, operand) == fault
  }
}

// The values that an operation accepts for its operand at this position.
pub table accepted(operation: Operation, position: Int) -> Filter {
  :load(_) or :store(_) | 0 => :object
  :compute(:div)        | 1 => :divisor
  :compute(_)           | _ => :integer
  :assert               | _ => :truthy
  _                     | _ => :anything
}

// The analysis follows every run that goes on, and none that stops.
pub proof fn accepts_what_goes_on(operation: Operation, position: Int, operand: Concrete) {
  claim accepted(operation, position).passes(operand)
    == (fault_met(operation, position, operand) is none)
}

// The faults that an operand with one of these values may cause.
pub fn possible(operation: Operation, position: Int, value: Value) -> List<Fault> {
  claim every fault: Fault {
    result.has(fault) == may_meet(operation, position, value, fault)
  }

  proof value.shows_a_member_of_each_kind()
  filter = accepted(operation, position)
  needs_integer = filter is :integer | :divisor
  Fault.all.filter(fault => match fault {
    :null_for_object => filter is :object and value.has_null
    :integer_for_object => filter is :object and (value.has_zero or value.has_nonzero())
    :null_for_integer => needs_integer and value.has_null
    :object_for_integer => needs_integer and not value.sites.is_empty()
    :zero_divisor => filter is :divisor and value.has_zero
    :failed_assertion => filter is :truthy and (value.has_null or value.has_zero)
  })
}

test possible {
  :compute(:div), 0, Value.any_integer()  => []
  :compute(:div), 1, Value.any_integer()  => [:zero_divisor]
  :compute(:div), 1, Value.of(:null)      => [:null_for_integer]
  :compute(:add), 0, Value.of(:object(1)) => [:object_for_integer]
  :equal, 0, Value.of(:object(1))         => []
  :assert, 0, Value.of(:object(1))        => []
  :assert, 0, Value.of(:null)             => [:failed_assertion]
}
