// What's left of a set once something is known about its value.
part of value

// How one value is known to stand to another.
pub type Relation = equal | unequal | ordered(Order)

// Whether two values of a real run may stand in this relation.
pub spec fn Relation.may_hold(self, a: Concrete, b: Concrete, sentinels: Value) -> Bool {
  match (self, a, b) {
    (:equal, _, _) => a == b
    (:unequal, _, _) => may_differ(a, b, sentinels)
    (:ordered(order), :integer(x), :integer(y)) => order.holds(x, y)
    else => false
  }
}

// The same knowledge, from the other value's side.
pub table Relation.flipped(self) -> Relation {
  :equal              => :equal
  :unequal            => :unequal
  :ordered(:less)     => :ordered(:greater)
  :ordered(:at_most)  => :ordered(:at_least)
  :ordered(:greater)  => :ordered(:less)
  :ordered(:at_least) => :ordered(:at_most)
}

pub proof fn flipping_swaps_the_sides(
  relation: Relation,
  a: Concrete,
  b: Concrete,
  sentinels: Value,
) {
  claim relation.flipped().may_hold(b, a, sentinels) == relation.may_hold(a, b, sentinels)
}

// The members that may stand in this relation to some member of the other set. Integers that aren't
// listed stay or go together, unless they're equal to some that are.
pub fn Value.fitting(
  self,
  relation: Relation,
  other: Value,
  sentinels: Value = Value.nothing(),
) -> Value {
  claim @covers(result)
  claim every a: Concrete, b: Concrete {
    if @has(a) and other.has(b) and relation.may_hold(a, b, sentinels) { result.has(a) }
  }

  // What differs from a sentinel isn't that sentinel.
  claim every site: Site {
    is_sentinel = sentinels.has(:object(site))
    if is_sentinel and other == Value.of(:object(site)) and relation is :unequal {
      not result.has(:object(site))
    }
  }

  if other == Value.nothing() { return other }
  match relation {
    :equal => @meet(other)
    :unequal => if other.is_one_value(sentinels) { @without(other) } else { self }
    :ordered(order) => @within(order.range(other))
  }
}

// The members that both sets have.
pub fn Value.meet(self, other: Value) -> Value {
  claim every concrete: Concrete {
    result.has(concrete) == (@has(concrete) and other.has(concrete))
  }

  Value {
    has_null: @has_null and other.has_null,
    has_zero: @has_zero and other.has_zero,
    nonzero: match @nonzero {
      :all => other.nonzero
      :listed(listed) => :listed(listed.filter(integer => other.has(:integer(integer))))
    },
    sites: if @sites.count() <= other.sites.count() {
      @sites.filter(site => other.sites.has(site))
    } else {
      other.sites.filter(site => @sites.has(site))
    },
  }
}

pub fn Value.objects_where(self, keeps: fn(Site) -> Bool) -> Value {
  Value { sites: @sites.filter(keeps) }
}

// Null and the integers that the set names one by one.
pub fn Value.constants(self) -> List<Concrete> {
  var constants = List<Concrete>()
  if @has_null { constants.push(:null) }
  if @has_zero { constants.push(:integer(0)) }
  if @nonzero is :listed(listed) { constants.append(listed.map(integer => :integer(integer))) }
  constants
}

// The members that the other set lacks. Integers that aren't listed are all kept.
pub fn Value.without(self, other: Value) -> Value {
  claim @covers(result)

  Value {
    has_null: @has_null and not other.has_null,
    has_zero: @has_zero and not other.has_zero,
    nonzero: @nonzero.filter(integer => not other.has(:integer(integer))),
    sites: @sites.without(other.sites),
  }
}

// Integers that aren't listed are all kept.
fn Nonzero.filter(self, keeps: fn(Int) -> Bool) -> Nonzero {
  if self is :listed(listed) { :listed(listed.filter(keeps)) } else { :all }
}
