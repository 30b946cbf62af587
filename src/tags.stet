// What a loaded value says about which object it came from.
//
// An object stays while its field could have held a value that isn't ruled out. If the loaded
// value's set doesn't list its integers, unlisted.stet knows which of those are ruled out.
part of facts

fn Facts.is_unlisted_tag(self, symbol: Symbol, pool: Pool) -> Bool {
  @value_of(symbol, pool).nonzero is :all and @sources.get(symbol) is not none
}

// The symbol differs from the other. If that's one nonzero integer, a tag's set may be unable to
// lose it, but it can no longer be a witness.
fn Facts.exclude(edit self, symbol: Symbol, other: Value, pool: Pool) {
  :listed([integer]) = other.nonzero else return
  if @is_unlisted_tag(symbol, pool) and other.is_constant() and @unlisted.exclude(symbol, integer) {
    @due.push(:tag(symbol))
  }
}

// Keeps the objects whose field could have held a value that isn't ruled out.
fn Facts.apply_tag(edit self, tag: Symbol, edit pool: Pool) -> Bool {
  at = @sources.get(tag) else panic("a tag was loaded")
  loaded = @value_of(tag, pool)
  kept = if loaded.nonzero is :all {
    @objects_with_witnesses(at, pool)
  } else {
    @objects_holding(at, pool, held => held.overlaps(loaded))
  }

  @narrow(@loads.items[at].object, pool.add_value(kept), pool)
}

// The load's objects for which each set that the field could hold passes the test.
fn Facts.objects_holding(self, at: Size, pool: Pool, passes: fn(Value) -> Bool) -> Value {
  load = @loads.items[at]
  @value_of(load.object, pool)
    .objects_where(site => load.held_at(site).all(each => passes(pool.values.get(each.1))))
}

// The objects that stay, for a tag that doesn't list its integers.
fn Facts.objects_with_witnesses(edit self, at: Size, pool: Pool) -> Value {
  tag = @loads.items[at].result
  loaded = @value_of(tag, pool)
  var search = @unlisted.start_search(tag)
  kept = @objects_holding(at, pool, held => {
    held.overlaps_besides_nonzero(loaded) or @unlisted.find_witness(edit search, held)
  })

  if @unlisted.finish_search(search) { @wake(tag, :new_witnesses) }
  kept
}
