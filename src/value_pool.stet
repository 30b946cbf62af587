// Keeps each distinct Value once. States hold ids, so copying or comparing one is cheap.
import ./value { Concrete, Filter, Value }

pub type ValueId = distinct u32

// Every pool starts with these.
pub const nothing_id: ValueId = 0
pub const null_id: ValueId = 1

pub type ValuePool { values: Set<Value>, joins: Map<(ValueId, ValueId), ValueId> }
  claim @values.size > 1 and @values.key_at(0) == Value.nothing()
  claim @values.key_at(1) == Value.of(:null)
  // A remembered join has every member of both sides.
  claim every pair, joined in @joins {
    Int(pair.0) < @values.size
      and Int(pair.1) < @values.size
      and Int(joined) < @values.size
      and @values.key_at(Int(joined)).covers(@values.key_at(Int(pair.0)))
      and @values.key_at(Int(joined)).covers(@values.key_at(Int(pair.1)))
  }

pub spec fn ValuePool.has(self, id: ValueId, concrete: Concrete) -> Bool {
  Int(id) < @values.size and @values.key_at(Int(id)).has(concrete)
}

// Whether `wide` has every member of `narrow`. That stays true as the pool grows.
pub spec fn ValuePool.covers(self, wide: ValueId, narrow: ValueId) -> Bool {
  wide == narrow
    or (Int(narrow) < @values.size and every concrete: Concrete {
      if @has(narrow, concrete) { @has(wide, concrete) }
    })
}

// Whether each id of the earlier pool still has the same value.
pub spec fn ValuePool.extends(self, earlier: ValuePool) -> Bool {
  @values.size >= earlier.values.size
    and every i in 0..earlier.values.size { @values.key_at(i) == earlier.values.key_at(i) }
}

pub fn ValuePool.new() -> ValuePool {
  ValuePool { values: Set.of([Value.nothing(), Value.of(:null)]), joins: Map() }
}

pub fn ValuePool.count(self) -> Size { @values.size }

pub fn ValuePool.get(self, id: ValueId) -> read Value { @values.key_at(Int(id)) }

pub fn ValuePool.add(edit self, take value: Value) -> ValueId {
  claim @extends(old self) and Int(result) < @count() and @get(result) == old value

  if @values.position(value) is some(position) { return ValueId(position) }
  @values.put(value)
  ValueId(@values.size - 1)
}

pub fn ValuePool.join(edit self, a: ValueId, b: ValueId) -> ValueId {
  claim @extends(old self) and @covers(result, a) and @covers(result, b)

  if a == b or b == nothing_id { return a }
  if a == nothing_id { return b }
  if @joins.get((a, b)) is some(known) { return known }

  joined = @add(@get(a).join(@get(b)))
  @joins[(a, b)] = joined
  joined
}

pub fn ValuePool.meet(edit self, a: ValueId, b: ValueId) -> ValueId {
  claim @extends(old self) and @covers(a, result)
  claim every concrete: Concrete {
    @has(result, concrete) == ((old self).has(a, concrete) and (old self).has(b, concrete))
  }

  if a == b { a } else { @add(@get(a).meet(@get(b))) }
}

pub fn ValuePool.only(edit self, id: ValueId, filter: Filter) -> ValueId {
  claim @extends(old self)
  claim every concrete: Concrete {
    @has(result, concrete) == ((old self).has(id, concrete) and filter.passes(concrete))
  }

  if @get(id).is_within(filter) { id } else { @add(@get(id).only(filter)) }
}
