// A summary stands for all of the objects that were made at one site.
import ./value { Concrete, Filter, Value }
import ./value_pool { ValueId, ValuePool, nothing_id, null_id }

pub type Count = one | many

pub data Slot { key: u32, value: ValueId }

// A key that has no slot holds null.
pub type Summary { pub readonly count: Count, pub readonly slots: List<Slot> }
  claim is_in_order(@slots)

spec fn is_in_order(slots: [Slot]) -> Bool {
  every j in 0..slots.size {
    every i in 0..j { slots[i].key < slots[j].key }
  }
}

// The value that these slots give a key.
pub spec fn value_at(slots: [Slot], key: u32) -> ValueId {
  slots.first_where(slot => slot.key == key)?.value else null_id
}

pub fn Summary.new(count: Count, take slots: List<Slot>) -> Summary {
  require every i in 1..slots.size { slots[i - 1].key < slots[i].key }

  Summary { count, slots }
}

pub fn Summary.get(self, key: u32) -> ValueId {
  claim every slot in @slots { slot.key != key or result == slot.value }
  claim result == null_id or any slot in @slots { slot.key == key }

  if @slots.get(@place_for(key)) is some(slot) and slot.key == key { slot.value } else { null_id }
}

fn Summary.place_for(self, key: u32) -> Int {
  claim 0 <= result <= @slots.size
  claim every at, slot in @slots { (at < result) == (slot.key < key) }

  @slots.partition_point(slot => slot.key < key)
}

// Whether this has every value of the other, and stands for many objects if the other does.
spec fn Summary.covers(self, other: Summary, values: ValuePool) -> Bool {
  (@count is :many or other.count is :one)
    and every key: u32 { values.covers(@get(key), other.get(key)) }
}

fn Summary.set(edit self, key: u32, value: ValueId) {
  claim @get(key) == value and @count == old @count
  claim every other: u32 { other == key or @get(other) == (old self).get(other) }

  at = @place_for(key)
  if at < @slots.size and @slots[at].key == key {
    @slots[at].value = value
  } else {
    @slots.insert(at, Slot { key, value })
  }
}

// Writes to one of this summary's objects, or, unless `is_only_target`, perhaps to none of them.
fn Summary.write(
  edit self,
  key: u32,
  value: ValueId,
  is_only_target: Bool,
  edit values: ValuePool,
) {
  claim values.extends(old values) and @count == old @count
  claim every other: u32 { other == key or @get(other) == (old self).get(other) }
  claim every written: Concrete {
    if (old values).has(value, written) { values.has(@get(key), written) }
  }

  claim if is_only_target and @count is :one {
    @get(key) == value
  } else {
    every held: Concrete {
      if (old values).has((old self).get(key), held) { values.has(@get(key), held) }
    }
  }

  replaces = is_only_target and @count is :one
  @set(key, if replaces { value } else { values.join(@get(key), value) })
}

// The summary for a place that either of two paths may reach. Only one of them is taken, so one
// object on each path is still one object.
fn Summary.join(self, other: Summary, edit values: ValuePool) -> Summary {
  claim values.extends(old values)
  claim result.covers(self, values) and result.covers(other, values)
  claim (result.count is :one) == (@count is :one and other.count is :one)

  var slots = List<Slot>(), i = 0, j = 0
  while i < @slots.size or j < other.slots.size {
    invariant is_in_order(slots) and values.extends(old values)
    invariant every done in slots {
      (i == @slots.size or done.key < @slots[i].key)
        and (j == other.slots.size or done.key < other.slots[j].key)
        and values.covers(done.value, @get(done.key))
        and values.covers(done.value, other.get(done.key))
    }

    invariant every taken in @slots[..i] {
      any done in slots { done.key == taken.key }
    }

    invariant every taken in other.slots[..j] {
      any done in slots { done.key == taken.key }
    }

    invariant every taken in @slots[..i] { j == other.slots.size or taken.key < other.slots[j].key }
    invariant every taken in other.slots[..j] { i == @slots.size or taken.key < @slots[i].key }

    takes_ours = i < @slots.size and (j == other.slots.size or @slots[i].key <= other.slots[j].key)
    key = if takes_ours { @slots[i].key } else { other.slots[j].key }
    takes_theirs = j < other.slots.size and other.slots[j].key == key
    ours = if takes_ours { @slots[i].value } else { null_id }
    theirs = if takes_theirs { other.slots[j].value } else { null_id }
    slots.push(Slot { key, value: values.join(ours, theirs) })
    i += Int(takes_ours)
    j += Int(takes_theirs)
  }

  Summary { count: if @count is :one { other.count } else { :many }, slots }
}

pub type SummaryId = distinct u32

// Keeps each distinct Summary once, along with the values in them.
pub type Pool {
  pub readonly values: ValuePool = ValuePool.new(),
  summaries: Set<Summary> = Set(),
  joins: Map<(SummaryId, SummaryId), SummaryId> = Map(),
}
  // A remembered join is as good as a new one.
  claim every pair, joined in @joins { is_join(@summaries, @values, joined, pair.0, pair.1) }

spec fn is_join(
  summaries: Set<Summary>,
  values: ValuePool,
  joined: SummaryId,
  a: SummaryId,
  b: SummaryId,
) -> Bool {
  Int(a) < summaries.size and Int(b) < summaries.size and Int(joined) < summaries.size and {
    (both, ours, theirs) =
      (summaries.key_at(Int(joined)), summaries.key_at(Int(a)), summaries.key_at(Int(b)))
    both.covers(ours, values)
      and both.covers(theirs, values)
      and (both.count is :one or ours.count is :many or theirs.count is :many)
  }
}

// Whether each id of the earlier pool still means the same.
pub spec fn Pool.extends(self, earlier: Pool) -> Bool {
  @values.extends(earlier.values)
    and @summaries.size >= earlier.summaries.size
    and every i in 0..earlier.summaries.size { @summaries.key_at(i) == earlier.summaries.key_at(i) }
}

pub spec fn Pool.value_at(self, id: SummaryId, key: u32) -> ValueId {
  if Int(id) < @summaries.size { @summaries.key_at(Int(id)).get(key) } else { nothing_id }
}

pub spec fn Pool.holds(self, id: SummaryId, key: u32, concrete: Concrete) -> Bool {
  @values.has(@value_at(id, key), concrete)
}

pub spec fn Pool.count(self, id: SummaryId) -> Count? {
  if Int(id) < @summaries.size { @summaries.key_at(Int(id)).count } else { none }
}

pub spec fn Pool.is_many(self, id: SummaryId) -> Bool { @count(id) == :many }

// Whether `wide` has every value of `narrow`, and stands for many objects if that does.
pub spec fn Pool.covers(self, wide: SummaryId, narrow: SummaryId) -> Bool {
  wide == narrow
    or (Int(wide) < @summaries.size
      and Int(narrow) < @summaries.size
      and @summaries.key_at(Int(wide)).covers(@summaries.key_at(Int(narrow)), @values))
}

pub fn Pool.new() -> Pool { Pool {} }

// The values can only be added to, and only through these, so that remembered joins stay right.
pub fn Pool.add_value(edit self, take value: Value) -> ValueId { @values.add(value) }

pub fn Pool.join_values(edit self, a: ValueId, b: ValueId) -> ValueId {
  claim @extends(old self) and @values.covers(result, a) and @values.covers(result, b)

  @values.join(a, b)
}

pub fn Pool.meet_values(edit self, a: ValueId, b: ValueId) -> ValueId { @values.meet(a, b) }

pub fn Pool.only(edit self, id: ValueId, filter: Filter) -> ValueId { @values.only(id, filter) }

pub fn Pool.summary(self, id: SummaryId) -> read Summary { @summaries.key_at(Int(id)) }

pub fn Pool.add(edit self, take summary: Summary) -> SummaryId {
  if @summaries.position(summary) is some(position) { return SummaryId(position) }
  @summaries.put(summary)
  SummaryId(@summaries.size - 1)
}

// Returns the summary that `Summary.write` makes of this one.
pub fn Pool.write(
  edit self,
  id: SummaryId,
  key: u32,
  value: ValueId,
  is_only_target: Bool,
) -> SummaryId {
  claim @extends(old self) and @count(result) == (old self).count(id) and @count(result) is not none
  claim every written: Concrete {
    if (old @values).has(value, written) { @holds(result, key, written) }
  }

  claim every slot: u32, held: Concrete {
    if slot == key and is_only_target and (old self).count(id) == :one {
      @holds(result, slot, held) == @values.has(value, held)
    } else if (old self).holds(id, slot, held) {
      @holds(result, slot, held)
    }
  }

  var summary = copy @summary(id)
  summary.write(key, value, is_only_target, edit @values)
  @add(summary)
}

// Whether each of these slots that has this key has the value.
pub spec fn Pool.allows(self, slots: [Slot], key: u32, held: Concrete) -> Bool {
  every slot in slots { slot.key != key or @values.has(slot.value, held) }
}

// Returns the summary in which each of these slots has only the values that are also given here.
// One that stands for many objects is left as it is.
pub fn Pool.narrow(edit self, id: SummaryId, slots: [Slot]) -> SummaryId {
  claim @extends(old self) and @count(result) == (old self).count(id)
  claim (old self).count(id) == :one or result == id
  claim every key: u32, held: Concrete {
    if @holds(result, key, held) { @holds(id, key, held) }
  }

  claim every key: u32, held: Concrete {
    if (old self).holds(id, key, held) and (old self).allows(slots, key, held) {
      @holds(result, key, held)
    }
  }

  if @summary(id).count is :many { return id }

  var summary = copy @summary(id)
  spec whole = summary
  for slot in slots {
    invariant @extends(old self) and identical(@summaries, old @summaries) and summary.count is :one
    invariant every key: u32 { @values.covers(whole.get(key), summary.get(key)) }
    invariant every key: u32, held: Concrete {
      if (old @values).has(whole.get(key), held) and (old self).allows(slots, key, held) {
        @values.has(summary.get(key), held)
      }
    }

    summary.set(slot.key, @meet_values(summary.get(slot.key), slot.value))
  }

  @add(summary)
}

pub fn Pool.join(edit self, a: SummaryId, b: SummaryId) -> SummaryId {
  claim @extends(old self) and @covers(result, a) and @covers(result, b)
  claim @is_many(result) == (@is_many(a) or @is_many(b))

  if a == b { return a }
  if @joins.get((a, b)) is some(known) { return known }

  ours = @summaries.key_at(Int(a))
  theirs = @summaries.key_at(Int(b))
  joined = @add(ours.join(theirs, edit @values))
  @joins[(a, b)] = joined
  joined
}
