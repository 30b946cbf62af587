// The sets of values that the analysis predicts, and arithmetic on them.
part narrowing, ranges, sites, witnesses

import ./program { Operator }

// A set that would list more nonzero integers than this has all of them instead. So a loop that
// counts reaches a fixed point.
const max_listed_integers = 8

// A place where objects are made. It stands for all of them.
pub type Site = distinct u32

// One value in a real run, with an object known only by where it was made.
pub type Concrete = null | integer(Int) | object(Site)

pub type Nonzero = listed(List<Int>) | all

// The lists are sorted and have no repeats, so that equal sets are equal Values. Zero is kept apart
// from the other integers, so that a branch can rule it out even when they aren't listed.
pub type Value {
  pub readonly has_null: Bool = false,
  pub readonly has_zero: Bool = false,
  pub readonly nonzero: Nonzero = :listed([]),
  pub readonly sites: Sites = Sites {},
}
  claim if @nonzero is :listed(listed) { not listed.has(0) }

// The kinds of value that an instruction accepts, or that take one side of a branch.
pub table Filter | null: Bool | zero: Bool | nonzero: Bool | objects: Bool {
  anything       | true       | true       | true          | true
  object         | false      | false      | false         | true
  integer        | false      | true       | true          | false
  divisor        | false      | false      | true          | false
  truthy         | false      | false      | true          | true
  falsy          | true       | true       | false         | false
}

pub spec fn Filter.passes(self, concrete: Concrete) -> Bool {
  match concrete {
    :null => @null
    :integer(integer) => if integer == 0 { @zero } else { @nonzero }
    :object(_) => @objects
  }
}

// A branch keeps each value on the side that a real run would take, and only there.
pub proof fn each_value_takes_its_own_side(concrete: Concrete) {
  claim Filter.falsy.passes(concrete) == (concrete is :null | :integer(0))
  claim Filter.truthy.passes(concrete) == (concrete is not (:null | :integer(0)))
}

pub fn Value.nothing() -> Value { Value {} }

pub fn Value.any_integer() -> Value { Value { has_zero: true, nonzero: :all } }

pub fn Value.of(concrete: Concrete) -> Value {
  claim result.has(concrete)

  match concrete {
    :null => Value { has_null: true }
    :integer(integer) => of_integers([integer])
    :object(site) => Value { sites: Sites { tail: [site] } }
  }
}

pub fn Value.has(self, concrete: Concrete) -> Bool {
  match concrete {
    :null => @has_null
    :integer(0) => @has_zero
    :integer(integer) => @nonzero is not :listed(listed) or listed.has(integer)
    :object(site) => @sites.has(site)
  }
}

pub fn Value.has_nonzero(self) -> Bool { @nonzero is not :listed([]) }

// Names a member for each of the set's parts that isn't empty.
pub proof fn Value.shows_a_member_of_each_kind(self) {
  claim @has(:null) == @has_null and @has(:integer(0)) == @has_zero
  claim if @nonzero is :all { @has(:integer(1)) }
  claim if @nonzero is :listed([first, ..]) { first != 0 and @has(:integer(first)) }
  claim if @sites.items() is [first, ..] { @has(:object(first)) }
}

pub spec fn Value.covers(self, other: Value) -> Bool {
  every concrete: Concrete {
    if other.has(concrete) { @has(concrete) }
  }
}

pub fn Value.join(self, other: Value) -> Value {
  claim result.covers(self) and result.covers(other)
  claim every site in result.sites.items() { @sites.has(site) or other.sites.has(site) }

  nonzero = if @nonzero is :listed(ours) and other.nonzero is :listed(theirs) {
    list_or_all(ours + theirs)
  } else {
    :all
  }

  Value {
    has_null: @has_null or other.has_null,
    has_zero: @has_zero or other.has_zero,
    nonzero,
    sites: @sites.union(other.sites),
  }
}

pub fn Value.overlaps(self, other: Value) -> Bool {
  claim every concrete: Concrete {
    if @has(concrete) and other.has(concrete) { result }
  }

  overlap(@nonzero, other.nonzero) or @overlaps_besides_nonzero(other)
}

pub fn Value.overlaps_besides_nonzero(self, other: Value) -> Bool {
  claim every concrete: Concrete {
    if @has(concrete) and other.has(concrete) and not Filter.divisor.passes(concrete) { result }
  }

  (@has_null and other.has_null) or (@has_zero and other.has_zero) or @sites.overlaps(other.sites)
}

fn overlap(a: Nonzero, b: Nonzero) -> Bool {
  match (a, b) {
    (:all, :all) => true
    (:all, :listed(listed)) | (:listed(listed), :all) => not listed.is_empty()
    (:listed(ours), :listed(theirs)) => ours.any(integer => theirs.has(integer))
  }
}

pub fn Value.only(self, filter: Filter) -> Value {
  claim every concrete: Concrete {
    result.has(concrete) == (@has(concrete) and filter.passes(concrete))
  }

  Value {
    has_null: @has_null and filter.null,
    has_zero: @has_zero and filter.zero,
    nonzero: if filter.nonzero { @nonzero } else { :listed([]) },
    sites: if filter.objects { @sites } else { Sites {} },
  }
}

// Whether `only` would leave the set as it is.
pub fn Value.is_within(self, filter: Filter) -> Bool {
  claim result == (@only(filter) == self)

  (filter.null or not @has_null)
    and (filter.zero or not @has_zero)
    and (filter.nonzero or not @has_nonzero())
    and (filter.objects or @sites.is_empty())
}

// The results of `operator` on every pair of integers from the two sets.
pub fn compute(operator: Operator, left: Value, right: Value) -> Value {
  claim every a: Int, b: Int {
    if left.has(:integer(a)) and right.has(:integer(b)) and apply(operator, a, b) is some(answer) {
      result.has(:integer(answer))
    }
  }

  (some(lefts), some(rights)) = (left.integers(), right.integers()) else {
    return if operator is :less { of_integers([0, 1]) } else { Value.any_integer() }
  }

  var answers = List<Int>()
  for i, a in lefts {
    invariant every done in lefts[..i], b in rights {
      if apply(operator, done, b) is some(answer) { answers.has(answer) }
    }

    answers.append(rights.filter_map(b => apply(operator, a, b)))
  }

  of_integers(answers)
}

// Has 1 if the two may be equal, and 0 if they may differ. `sentinels` has the sites that are known
// to stand for just one object.
pub fn compare(left: Value, right: Value, sentinels: Value = Value.nothing()) -> Value {
  claim every a: Concrete {
    if left.has(a) and right.has(a) { result.has(:integer(1)) }
  }

  claim every a: Concrete, b: Concrete {
    if left.has(a) and right.has(b) and may_differ(a, b, sentinels) { result.has(:integer(0)) }
  }

  // A sentinel is sure to equal itself.
  claim every site: Site {
    is_sentinel = sentinels.has(:object(site))
    if is_sentinel and left == Value.of(:object(site)) and right == left {
      every outcome: Concrete { result.has(outcome) == (outcome == :integer(1)) }
    }
  }

  may_match = left.overlaps(right)
  must_match = left == right and left.is_one_value(sentinels)
  Value { has_zero: not must_match, nonzero: :listed(if may_match { [1] } else { [] }) }
}

// Two objects may differ even if they were made at the same site, unless that's a sentinel's.
pub spec fn may_differ(a: Concrete, b: Concrete, sentinels: Value) -> Bool {
  a != b or (a is :object(_) and not sentinels.has(a))
}

// Integers have 64 bits and wrap. Returns none for a division by zero.
fn apply(operator: Operator, a: Int, b: Int) -> Int? {
  claim (result is none) == (operator is :div and b == 0)
  claim if result is some(answer) { (exact(operator, a, b) - answer) % (1 << 64) == 0 }

  match operator {
    :add => a +% b
    :sub => a -% b
    :mul => a *% b
    :div => if b == -1 { 0 -% a } else { a.checked_div(b) }
    :less => Int(a < b)
  }
}

// The answer with no limit on its size.
spec fn exact(operator: Operator, a: Int, b: Int) -> Int {
  match operator {
    :add => a + b
    :sub => a - b
    :mul => a * b
    :div => if b == 0 { 0 } else { a / b }
    :less => if a < b { 1 } else { 0 }
  }
}

// Returns none if there are too many to list.
fn Value.integers(self) -> List<Int>? {
  claim if result is some(all) {
    every integer: Int {
      if @has(:integer(integer)) { all.has(integer) }
    }
  }

  :listed(listed) = @nonzero else return none
  if @has_zero { listed + [0] } else { listed }
}

pub fn Value.is_constant(self) -> Bool {
  :listed(listed) = @nonzero else return false
  @sites.is_empty() and listed.size + Int(@has_zero) + Int(@has_null) <= 1
}

// Whether the set has objects from one site, and nothing else.
pub fn Value.is_one_site(self) -> Bool { @sites.count() == 1 and @is_within(:object) }

// Whether the set is a constant or a sentinel, and so can mean only one value of a real run.
pub fn Value.is_one_value(self, sentinels: Value) -> Bool {
  @is_constant() or (@is_one_site() and @overlaps(sentinels))
}

fn of_integers(integers: [Int]) -> Value {
  claim every integer in integers { result.has(:integer(integer)) }

  Value { has_zero: integers.has(0), nonzero: list_or_all(integers.filter(each => each != 0)) }
}

fn list_or_all(take integers: List<Int>) -> Nonzero {
  claim if result is :listed(listed) {
    every integer in old integers { listed.has(integer) }
  }

  integers.sort()
  integers.dedup()
  if integers.size > max_listed_integers { :all } else { :listed(integers) }
}

// Writes the set, as in "{null, 0, 7, object@12}", where 12 is the line that made the object.
pub fn Value.text(self, line_of: fn(Site) -> Int) -> Text {
  var members = List<Text>()
  if @has_null { members.push("null") }
  if @integers() is some(integers) {
    for integer in integers.sorted() { members.push("{integer}") }
  } else {
    members.push(if @has_zero { "any integer" } else { "any integer but 0" })
  }

  for site in @sites.list() { members.push("object@{line_of(site)}") }
  "\{{members.join(", ")}}"
}
