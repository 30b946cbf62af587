// Ranges of integers, which are what the result of `less` says about an operand.
part of value

// The integers from `low` to `high`, of which there may be none.
pub data Range { low: Int = Int.min_value(), high: Int = Int.max_value() }

// Its ends are as far out as they can be, so that widening it to an integer gives just that one.
pub const empty_range = Range { low: Int.max_value(), high: Int.min_value() }

pub fn Range.has(self, integer: Int) -> Bool { @low <= integer <= @high }

pub fn Range.meet(self, other: Range) -> Range {
  claim every integer: Int {
    result.has(integer) == (@has(integer) and other.has(integer))
  }

  Range { low: max(@low, other.low), high: min(@high, other.high) }
}

// The least range that has this integer too.
pub fn Range.including(self, integer: Int) -> Range {
  Range { low: min(@low, integer), high: max(@high, integer) }
}

// The same, for each integer that the set names.
pub fn Range.including_listed(self, value: Value) -> Range {
  var range = if value.has_zero { @including(0) } else { self }
  if value.nonzero is :listed(listed) {
    for integer in listed { range = range.including(integer) }
  }

  range
}

pub type Order = less | at_most | greater | at_least

pub spec fn Order.holds(self, a: Int, b: Int) -> Bool {
  match self {
    :less => a < b
    :at_most => a <= b
    :greater => a > b
    :at_least => a >= b
  }
}

// The integers that are in this order with some member of the set.
pub fn Order.range(self, other: Value) -> Range {
  claim every a: Int, b: Int {
    if other.has(:integer(b)) and @holds(a, b) { result.has(a) }
  }

  span = other.span() else return empty_range
  match self {
    :less => Range { high: span.high.checked_sub(1) else return empty_range }
    :at_most => Range { high: span.high }
    :greater => Range { low: span.low.checked_add(1) else return empty_range }
    :at_least => Range { low: span.low }
  }
}

// The integers that don't stay clear of the range, on the side that this order puts them. That
// always includes the last integer of all, which nothing is beyond.
pub fn Order.reaching(self, range: Range) -> Range {
  if self is :less | :at_most { Range { low: range.low } } else { Range { high: range.high } }
}

pub fn Value.within(self, range: Range) -> Value {
  claim @covers(result)
  claim every integer: Int {
    if @has(:integer(integer)) and range.has(integer) { result.has(:integer(integer)) }
  }

  fits_nonzero = range.low <= range.high and (range.low != 0 or range.high != 0)
  Value {
    has_zero: @has_zero and range.has(0),
    nonzero: if fits_nonzero {
      @nonzero.filter(integer => range.has(integer))
    } else {
      :listed([])
    },
  }
}

// Whether the set names one of these integers.
pub fn Value.lists_within(self, range: Range) -> Bool {
  (@has_zero and range.has(0))
    or (@nonzero is :listed(listed) and listed.any(integer => range.has(integer)))
}

// From the set's least integer to its greatest, if it has any.
fn Value.span(self) -> Range? {
  claim every integer: Int {
    if @has(:integer(integer)) { result is some(span) and span.has(integer) }
  }

  integers = @integers() else return Range {}
  Range { low: try integers.min(), high: try integers.max() }
}
