// Keeps each distinct Value once. States hold ids, so copying or comparing one is cheap.
import ./value { Filter, Value }

pub type ValueId = distinct u32

// Every pool starts with these.
pub const nothing_id: ValueId = 0
pub const null_id: ValueId = 1

pub type ValuePool { values: Set<Value>, joins: Map<(ValueId, ValueId), ValueId> }

pub fn ValuePool.new() -> ValuePool {
  ValuePool { values: Set.of([Value.nothing(), Value.of(:null)]), joins: Map() }
}

pub fn ValuePool.count(self) -> Size { @values.size }

pub fn ValuePool.get(self, id: ValueId) -> read Value { @values.key_at(Int(id)) }

pub fn ValuePool.add(edit self, take value: Value) -> ValueId {
  if @values.position(value) is some(position) { return ValueId(position) }
  @values.put(value)
  ValueId(@values.size - 1)
}

pub fn ValuePool.join(edit self, a: ValueId, b: ValueId) -> ValueId {
  if a == b or b == nothing_id { return a }
  if a == nothing_id { return b }
  if @joins.get((a, b)) is some(known) { return known }

  joined = @add(@get(a).join(@get(b)))
  @joins[(a, b)] = joined
  joined
}

pub fn ValuePool.only(edit self, id: ValueId, filter: Filter) -> ValueId {
  if @get(id).is_within(filter) { id } else { @add(@get(id).only(filter)) }
}
