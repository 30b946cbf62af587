// A summary stands for all of the objects that were made at one site.
import ./value { Concrete }
import ./value_pool { ValueId, ValuePool, null_id }

pub type Count = one | many

pub data Slot { key: u32, value: ValueId }

// The slots are sorted by key. A key that has no slot holds null.
pub data Summary { count: Count, slots: List<Slot> }

pub fn Summary.get(self, key: u32) -> ValueId {
  slot = @slots.first_where(each => each.key == key) else return null_id
  slot.value
}

fn Summary.set(edit self, key: u32, value: ValueId) {
  claim @get(key) == value and @count == old @count
  claim every other: u32 { other == key or @get(other) == (old self).get(other) }

  at = @slots.find_where(each => each.key >= key) else @slots.size
  if at < @slots.size and @slots[at].key == key {
    @slots[at].value = value
  } else {
    @slots.insert(at, Slot { key, value })
  }
}

// Writes to one of this summary's objects, or, unless `is_only_target`, perhaps to none of them.
fn Summary.write(
  edit self,
  key: u32,
  value: ValueId,
  is_only_target: Bool,
  edit values: ValuePool,
) {
  claim values.extends(old values) and @count == old @count
  claim every other: u32 { other == key or @get(other) == (old self).get(other) }
  claim every written: Concrete {
    if (old values).has(value, written) { values.has(@get(key), written) }
  }

  claim if is_only_target and @count is :one {
    @get(key) == value
  } else {
    every held: Concrete {
      if (old values).has((old self).get(key), held) { values.has(@get(key), held) }
    }
  }

  replaces = is_only_target and @count is :one
  @set(key, if replaces { value } else { values.join(@get(key), value) })
}

// The summary for a place that either of two paths may reach. Only one of them is taken, so one
// object on each path is still one object.
fn Summary.join(self, other: Summary, edit values: ValuePool) -> Summary {
  var slots = List<Slot>(), i = 0, j = 0
  while i < @slots.size or j < other.slots.size {
    takes_ours = i < @slots.size and (j == other.slots.size or @slots[i].key <= other.slots[j].key)
    key = if takes_ours { @slots[i].key } else { other.slots[j].key }
    takes_theirs = j < other.slots.size and other.slots[j].key == key
    ours = if takes_ours { @slots[i].value } else { null_id }
    theirs = if takes_theirs { other.slots[j].value } else { null_id }
    slots.push(Slot { key, value: values.join(ours, theirs) })
    i += Int(takes_ours)
    j += Int(takes_theirs)
  }

  Summary { count: if @count is :one { other.count } else { :many }, slots }
}

pub type SummaryId = distinct u32

// Keeps each distinct Summary once, along with the values in them.
pub type Pool {
  pub values: ValuePool = ValuePool.new(),
  summaries: Set<Summary> = Set(),
  joins: Map<(SummaryId, SummaryId), SummaryId> = Map(),
}

pub spec fn Pool.holds(self, id: SummaryId, key: u32, concrete: Concrete) -> Bool {
  Int(id) < @summaries.size and @values.has(@summaries.key_at(Int(id)).get(key), concrete)
}

pub spec fn Pool.is_single(self, id: SummaryId) -> Bool {
  Int(id) < @summaries.size and @summaries.key_at(Int(id)).count is :one
}

pub fn Pool.new() -> Pool { Pool {} }

pub fn Pool.summary(self, id: SummaryId) -> read Summary { @summaries.key_at(Int(id)) }

pub fn Pool.add(edit self, take summary: Summary) -> SummaryId {
  if @summaries.position(summary) is some(position) { return SummaryId(position) }
  @summaries.put(summary)
  SummaryId(@summaries.size - 1)
}

// Returns the summary that `Summary.write` makes of this one.
pub fn Pool.write(
  edit self,
  id: SummaryId,
  key: u32,
  value: ValueId,
  is_only_target: Bool,
) -> SummaryId {
  claim every other: SummaryId, slot: u32, held: Concrete {
    if (old self).holds(other, slot, held) { @holds(other, slot, held) }
  }

  claim every slot: u32, held: Concrete {
    is_replaced = slot == key and is_only_target and (old self).is_single(id)
    if (old self).holds(id, slot, held) and not is_replaced { @holds(result, slot, held) }
  }

  var summary = copy @summary(id)
  summary.write(key, value, is_only_target, edit @values)
  @add(summary)
}

pub fn Pool.join(edit self, a: SummaryId, b: SummaryId) -> SummaryId {
  if a == b { return a }
  if @joins.get((a, b)) is some(known) { return known }

  ours = @summaries.key_at(Int(a))
  theirs = @summaries.key_at(Int(b))
  joined = @add(ours.join(theirs, edit @values))
  @joins[(a, b)] = joined
  joined
}
