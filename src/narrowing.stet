// What's left of a set once something is known about its value.
part of value

// How one value is known to stand to another.
pub type Relation = equal | unequal | ordered(Order)

pub type Order = less | at_most | greater | at_least

// Whether two values of a real run may stand in this relation.
pub spec fn Relation.may_hold(self, a: Concrete, b: Concrete, sentinels: Value) -> Bool {
  match (self, a, b) {
    (:equal, _, _) => a == b
    (:unequal, _, _) => may_differ(a, b, sentinels)
    (:ordered(order), :integer(x), :integer(y)) => order.holds(x, y)
    else => false
  }
}

pub spec fn Order.holds(self, a: Int, b: Int) -> Bool {
  match self {
    :less => a < b
    :at_most => a <= b
    :greater => a > b
    :at_least => a >= b
  }
}

// The same knowledge, from the other value's side.
pub table Relation.flipped(self) -> Relation {
  :equal              => :equal
  :unequal            => :unequal
  :ordered(:less)     => :ordered(:greater)
  :ordered(:at_most)  => :ordered(:at_least)
  :ordered(:greater)  => :ordered(:less)
  :ordered(:at_least) => :ordered(:at_most)
}

pub proof fn flipping_swaps_the_sides(
  relation: Relation,
  a: Concrete,
  b: Concrete,
  sentinels: Value,
) {
  claim relation.flipped().may_hold(b, a, sentinels) == relation.may_hold(a, b, sentinels)
}

// The integers from `low` to `high`, of which there may be none.
pub data Range { low: Int = Int.min_value(), high: Int = Int.max_value() }

// Its ends are as far out as they can be, so that widening it to an integer gives just that one.
pub const empty_range = Range { low: Int.max_value(), high: Int.min_value() }

pub fn Range.has(self, integer: Int) -> Bool { @low <= integer <= @high }

pub fn Range.meet(self, other: Range) -> Range {
  claim every integer: Int {
    result.has(integer) == (@has(integer) and other.has(integer))
  }

  Range { low: max(@low, other.low), high: min(@high, other.high) }
}

// The least range that has this integer too.
pub fn Range.including(self, integer: Int) -> Range {
  Range { low: min(@low, integer), high: max(@high, integer) }
}

// The same, for each integer that the set names.
pub fn Range.including_listed(self, value: Value) -> Range {
  var range = if value.has_zero { @including(0) } else { self }
  if value.nonzero is :listed(listed) {
    for integer in listed { range = range.including(integer) }
  }

  range
}

// The integer in the range that's nearest to `start`, of those that are neither 0 nor excluded.
fn Range.nearest_nonzero(self, start: Int, is_excluded: fn(Int) -> Bool) -> Int? {
  claim if result is some(found) { @has(found) and found != 0 and not is_excluded(found) }
  claim every integer: Int {
    if @has(integer) and integer != 0 and not is_excluded(integer) { result is not none }
  }

  if @low > @high { return none }

  var below = start.clamp(@low, @high), above = below
  loop {
    invariant every tried: Int {
      if below < tried < above { tried == 0 or is_excluded(tried) }
    }

    if above != 0 and not is_excluded(above) { return above }
    if below != 0 and not is_excluded(below) { return below }
    if below == @low and above == @high { return none }
    below -= Int(below > @low)
    above += Int(above < @high)
  }
}

// The members that may stand in this relation to some member of the other set. Integers that aren't
// listed stay or go together, unless they're equal to some that are.
pub fn Value.fitting(
  self,
  relation: Relation,
  other: Value,
  sentinels: Value = Value.nothing(),
) -> Value {
  claim @covers(result)
  claim every a: Concrete, b: Concrete {
    if @has(a) and other.has(b) and relation.may_hold(a, b, sentinels) { result.has(a) }
  }

  // What differs from a sentinel isn't that sentinel.
  claim every site: Site {
    is_sentinel = sentinels.has(:object(site))
    if is_sentinel and other == Value.of(:object(site)) and relation is :unequal {
      not result.has(:object(site))
    }
  }

  if other == Value.nothing() { return other }
  match relation {
    :equal => @meet(other)
    :unequal => if other.is_one_value(sentinels) { @without(other) } else { self }
    :ordered(order) => @within(order.range(other))
  }
}

// The members that both sets have.
pub fn Value.meet(self, other: Value) -> Value {
  claim every concrete: Concrete {
    result.has(concrete) == (@has(concrete) and other.has(concrete))
  }

  Value {
    has_null: @has_null and other.has_null,
    has_zero: @has_zero and other.has_zero,
    nonzero: match @nonzero {
      :all => other.nonzero
      :listed(listed) => :listed(listed.filter(integer => other.has(:integer(integer))))
    },
    sites: if @sites.count() <= other.sites.count() {
      @sites.filter(site => other.sites.has(site))
    } else {
      other.sites.filter(site => @sites.has(site))
    },
  }
}

// A nonzero integer of the set that's in the range and isn't excluded. If the set doesn't list its
// integers, it's the nearest to `start`.
pub fn Value.nonzero_within(self, range: Range, start: Int, is_excluded: fn(Int) -> Bool) -> Int? {
  // What it finds is such an integer, and it misses none, however many the set has.
  claim if result is some(found) {
    @has(:integer(found)) and found != 0 and range.has(found) and not is_excluded(found)
  }

  claim every integer: Int {
    if @has(:integer(integer))
        and integer != 0
        and range.has(integer)
        and not is_excluded(integer) {
      result is not none
    }
  }

  :listed(listed) = @nonzero else return range.nearest_nonzero(start, is_excluded)
  listed.first_where(integer => range.has(integer) and not is_excluded(integer))
}

pub fn Value.objects_where(self, keeps: fn(Site) -> Bool) -> Value {
  Value { sites: @sites.filter(keeps) }
}

// Null and the integers that the set names one by one.
pub fn Value.constants(self) -> List<Concrete> {
  var constants = List<Concrete>()
  if @has_null { constants.push(:null) }
  if @has_zero { constants.push(:integer(0)) }
  if @nonzero is :listed(listed) { constants.append(listed.map(integer => :integer(integer))) }
  constants
}

// The members that the other set lacks. Integers that aren't listed are all kept.
pub fn Value.without(self, other: Value) -> Value {
  claim @covers(result)

  Value {
    has_null: @has_null and not other.has_null,
    has_zero: @has_zero and not other.has_zero,
    nonzero: @nonzero.filter(integer => not other.has(:integer(integer))),
    sites: @sites.without(other.sites),
  }
}

pub fn Value.within(self, range: Range) -> Value {
  claim @covers(result)
  claim every integer: Int {
    if @has(:integer(integer)) and range.has(integer) { result.has(:integer(integer)) }
  }

  fits_nonzero = range.low <= range.high and (range.low != 0 or range.high != 0)
  Value {
    has_zero: @has_zero and range.has(0),
    nonzero: if fits_nonzero {
      @nonzero.filter(integer => range.has(integer))
    } else {
      :listed([])
    },
  }
}

// Integers that aren't listed are all kept.
fn Nonzero.filter(self, keeps: fn(Int) -> Bool) -> Nonzero {
  if self is :listed(listed) { :listed(listed.filter(keeps)) } else { :all }
}

// The integers that are in this order with some member of the set.
pub fn Order.range(self, other: Value) -> Range {
  claim every a: Int, b: Int {
    if other.has(:integer(b)) and @holds(a, b) { result.has(a) }
  }

  span = other.span() else return empty_range
  match self {
    :less => Range { high: span.high.checked_sub(1) else return empty_range }
    :at_most => Range { high: span.high }
    :greater => Range { low: span.low.checked_add(1) else return empty_range }
    :at_least => Range { low: span.low }
  }
}

// The integers that don't stay clear of the range, on the side that this order puts them. That
// always includes the last integer of all, which nothing is beyond.
pub fn Order.reaching(self, range: Range) -> Range {
  if self is :less | :at_most { Range { low: range.low } } else { Range { high: range.high } }
}

// Whether the set names one of these integers.
pub fn Value.lists_within(self, range: Range) -> Bool {
  (@has_zero and range.has(0))
    or (@nonzero is :listed(listed) and listed.any(integer => range.has(integer)))
}

// From the set's least integer to its greatest, if it has any.
fn Value.span(self) -> Range? {
  claim every integer: Int {
    if @has(:integer(integer)) { result is some(span) and span.has(integer) }
  }

  integers = @integers() else return Range {}
  Range { low: try integers.min(), high: try integers.max() }
}
