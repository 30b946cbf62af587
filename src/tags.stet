// What a loaded value says about which object it came from.
//
// An object stays while it has a witness, which is a value that its field could have held and that
// isn't ruled out. A set that doesn't list its integers can't lose just one, so those are checked
// against its comparisons with single integers.
part of facts

// For a loaded value that doesn't list its integers.
type Witnesses {
  // This has every nonzero integer that an object is relying on.
  span: Range = empty_range,
  // The witness for the fields that could hold any integer. The next is looked for beside it.
  of_any: Int = 0,
}

fn Facts.witnesses_of(self, symbol: Symbol) -> Witnesses {
  @witnesses.get(symbol) else Witnesses {}
}

fn Facts.is_unlisted_tag(self, symbol: Symbol, pool: Pool) -> Bool {
  @value_of(symbol, pool).nonzero is :all and @sources.get(symbol) is not none
}

fn Facts.exclude(edit self, tag: Symbol, integer: Int) {
  if @is_excluded(tag, integer) { return }
  @excluded.put((tag, integer), true)
  if @witnesses_of(tag).span.has(integer) { @due.push(:tag(tag)) }
}

// The symbol has been narrowed to a set that lists its integers.
fn Facts.apply_may_be_witness(edit self, symbol: Symbol, span: Range, pool: Pool) {
  :listed(listed) = @value_of(symbol, pool).nonzero else return
  if listed.any(integer => span.has(integer) and @all_witnesses.has(integer)) {
    @wake(symbol, :lists_within(span))
  }
}

fn Facts.is_excluded(self, tag: Symbol, integer: Int) -> Bool {
  @excluded.get((tag, integer)) is not none
}

// Keeps the objects whose field could have held a value that isn't ruled out.
fn Facts.apply_tag(edit self, tag: Symbol, edit pool: Pool) -> Bool {
  at = @sources.get(tag) else panic("a tag was loaded")
  loaded = @value_of(tag, pool)
  kept = if loaded.nonzero is :all {
    @find_witnesses(at, pool)
  } else {
    @objects_holding(at, pool, held => held.overlaps(loaded))
  }

  @narrow(@loads.items[at].object, pool.add_value(kept), pool)
}

// The load's objects for which each set that the field could hold passes the test.
fn Facts.objects_holding(self, at: Size, pool: Pool, passes: fn(Value) -> Bool) -> Value {
  load = @loads.items[at]
  @value_of(load.object, pool)
    .objects_where(site => load.held_at(site).all(each => passes(pool.values.get(each.1))))
}

// Returns the load's objects that have a witness.
fn Facts.find_witnesses(edit self, at: Size, pool: Pool) -> Value {
  tag = @loads.items[at].result
  loaded = @value_of(tag, pool)
  range = @bounds.get(tag) else Range {}
  var witnesses = Witnesses { of_any: @witnesses_of(tag).of_any }, found = List<Int>()
  kept = @objects_holding(at, pool, held => {
    if held.overlaps_besides_nonzero(loaded) { return true }

    witness = held.nonzero_within(range, witnesses.of_any, integer => @is_excluded(tag, integer))
      else return false
    found.push(witness)
    witnesses.span = witnesses.span.including(witness)
    if held.nonzero is :all { witnesses.of_any = witness }
    true
  })

  if found.is_empty() and @witnesses.get(tag) is none { return kept }
  @witnesses.put(tag, witnesses)
  @all_witnesses.extend(found)
  @wake(tag, :new_witnesses)
  kept
}
