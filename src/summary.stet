// A summary stands for all of the objects that were made at one site.
import ./value_pool { ValueId, ValuePool, null_id }

pub type Count = one | many

pub data Slot { key: u32, value: ValueId }

// The slots are sorted by key. A key that has no slot holds null.
pub data Summary { count: Count, slots: List<Slot> }

pub fn Summary.get(self, key: u32) -> ValueId {
  slot = @slots.first_where(each => each.key == key) else return null_id
  slot.value
}

pub fn Summary.set(edit self, key: u32, value: ValueId) {
  at = @slots.find_where(each => each.key >= key) else @slots.size
  if at < @slots.size and @slots[at].key == key {
    @slots[at].value = value
  } else {
    @slots.insert(at, Slot { key, value })
  }
}

// Writes to one of this summary's objects, or, unless `is_only_target`, perhaps to none of them.
pub fn Summary.write(
  edit self,
  key: u32,
  value: ValueId,
  is_only_target: Bool,
  edit values: ValuePool,
) {
  replaces = is_only_target and @count is :one
  @set(key, if replaces { value } else { values.join(@get(key), value) })
}

// The summary for a place that either of two paths may reach. Only one of them is taken, so one
// object on each path is still one object.
pub fn Summary.join(self, other: Summary, edit values: ValuePool) -> Summary {
  var slots = List<Slot>(), i = 0, j = 0
  while i < @slots.size or j < other.slots.size {
    takes_ours = i < @slots.size and (j == other.slots.size or @slots[i].key <= other.slots[j].key)
    key = if takes_ours { @slots[i].key } else { other.slots[j].key }
    takes_theirs = j < other.slots.size and other.slots[j].key == key
    ours = if takes_ours { @slots[i].value } else { null_id }
    theirs = if takes_theirs { other.slots[j].value } else { null_id }
    slots.push(Slot { key, value: values.join(ours, theirs) })
    i += Int(takes_ours)
    j += Int(takes_theirs)
  }

  Summary { count: if @count is :one { other.count } else { :many }, slots }
}

pub type SummaryId = distinct u32

// Keeps each distinct Summary once, along with the values in them.
pub type Pool {
  pub values: ValuePool = ValuePool.new(),
  summaries: Set<Summary> = Set(),
  joins: Map<(SummaryId, SummaryId), SummaryId> = Map(),
}

pub fn Pool.new() -> Pool { Pool {} }

pub fn Pool.summary(self, id: SummaryId) -> read Summary { @summaries.key_at(Int(id)) }

pub fn Pool.add(edit self, take summary: Summary) -> SummaryId {
  if @summaries.position(summary) is some(position) { return SummaryId(position) }
  @summaries.put(summary)
  SummaryId(@summaries.size - 1)
}

pub fn Pool.join(edit self, a: SummaryId, b: SummaryId) -> SummaryId {
  if a == b { return a }
  if @joins.get((a, b)) is some(known) { return known }

  ours = @summaries.key_at(Int(a))
  theirs = @summaries.key_at(Int(b))
  joined = @add(ours.join(theirs, edit @values))
  @joins[(a, b)] = joined
  joined
}
