// What a loaded value says about which object it came from.
//
// An object stays while it has a witness, which is a value that its field could have held and that
// isn't ruled out. A set that doesn't list its integers can't lose just one, so those are checked
// against its comparisons with single integers.
part of facts

// For a loaded value that doesn't list its integers.
type Witnesses {
  // This has every nonzero integer that an object is relying on.
  span: Range = empty_range,
  // The witness for the fields that could hold any integer. The next is looked for beside it.
  of_any: Int = 0,
}

fn Facts.witnesses_of(self, symbol: Symbol) -> Witnesses {
  @witnesses.get(symbol) else Witnesses {}
}

fn Facts.is_unlisted_tag(self, symbol: Symbol, pool: Pool) -> Bool {
  @value_of(symbol, pool).nonzero is :all and @sources.get(symbol) is not none
}

fn Facts.exclude(edit self, tag: Symbol, integer: Int) {
  @excluded.put((tag, integer), true)
  @due.push(:tag(tag))
}

fn Facts.is_excluded(self, tag: Symbol, integer: Int) -> Bool {
  @excluded.get((tag, integer)) is not none
}

// Keeps the objects that still have a witness.
fn Facts.apply_tag(edit self, tag: Symbol, edit pool: Pool) -> Bool {
  load = @loads[@sources.get(tag) else panic("a tag was loaded")]
  loaded = @value_of(tag, pool)
  range = @bounds.get(tag) else Range {}
  was = @witnesses_of(tag)
  var now = Witnesses { of_any: was.of_any }
  kept = @value_of(load.object, pool).objects_where(site => load.held_at(site).all(each => {
    held = pool.values.get(each.1)
    if held.overlaps_besides_nonzero(loaded) { return true }

    witness = held.shared_nonzero(loaded, range, now.of_any, integer => @is_excluded(tag, integer))
      else return false
    now.span = now.span.including(witness)
    if held.nonzero is :all { now.of_any = witness }
    true
  }))

  object = load.object
  if loaded.nonzero is :all and now != was {
    @witnesses.put(tag, now)
    @wake(tag, :new_witnesses)
  }

  @narrow(object, pool.add_value(kept), pool)
}
