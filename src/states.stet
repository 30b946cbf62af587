// The states that are stored where paths merge: collecting a path, joining it into one, and
// starting from one again.
part of analysis

// `variables` has a value for each variable that's live at the place, in Flow's order.
type State { place: Place, variables: List<ValueId>, snapshot: Snapshot }

spec fn State.is_copy_of(self, path: Search) -> Bool {
  @snapshot.heap == path.heap and @variables == path.roots
}

// Whether this has all the values of both, and only the summaries that one of them has.
spec fn State.is_merge_of(
  self,
  stored: State,
  heap: AbstractHeap,
  values: [ValueId],
  pool: Pool,
) -> Bool {
  @snapshot.heap.covers(stored.snapshot.heap, pool)
    and @snapshot.heap.covers(heap, pool)
    and every site: Site {
      @snapshot.heap.has(site) == (stored.snapshot.heap.has(site) or heap.has(site))
    }
    and every i, value in values {
      @variables.get(i) is some(merged)
        and stored.variables.get(i) is some(earlier)
        and pool.values.covers(merged, value)
        and pool.values.covers(merged, earlier)
    }
}

// Merges the current path into the state that's stored for this place.
fn Explorer.merge(edit self, place: Place) {
  // The path is collected first. Then it's stored, along with all that was stored there before.
  claim (old self).search_at(place.address).leaves(@heap)
  claim if succeeds {
    @stored.get(place) is some(now) and match (old @stored).get(place) {
      none => now.place == place and now.is_copy_of(@search_at(place.address))
      some(was) => now.is_merge_of(was, @heap, @search_at(place.address).roots, @pool)
    }
  }

  // If that changes what's stored, it's queued.
  claim if succeeds {
    @agenda.statuses.get(place) is some(:queued(_))
      or (@stored.get(place) == (old @stored).get(place) and identical(@agenda, old @agenda))
  }

  claim every other: Place {
    other == place
      or (@stored.get(other) == (old @stored).get(other)
        and @agenda.statuses.get(other) == (old @agenda).statuses.get(other))
  }

  // It gives up only if it needs a new state, and there's no room for one.
  claim fails == (not (old @stored).has(place) and (old @stored).size == @max_states)

  @collect(place.address)
  values = @live_values(place.address)
  work = if edit @stored.get(place) is some(stored) {
    stored.absorb(@heap, values, @latest, edit @pool) else return
  } else {
    if @stored.size >= @max_states { fail OutOfStates {} }
    state = @save(place, values)
    @stored[place] = state
    Work.whole
  }

  // A shared callee can wait if its callers can go on without it.
  @agenda.add(place, work, can_wait: @has_exit_from(place))
}

fn Explorer.save(edit self, place: Place, take values: List<ValueId>) -> State {
  claim result.place == place and result.variables == old values and result.snapshot.heap == @heap
  claim identical(self, Explorer { ..old self, latest: @latest })

  State { place, variables: values, snapshot: @snapshot() }
}

// Joins a path's heap and live values into the state. Returns what then has to be explored, or
// none if it had them all already.
fn State.absorb(
  edit self,
  heap: AbstractHeap,
  take values: List<ValueId>,
  latest: Snapshot,
  edit pool: Pool,
) -> Work? {
  claim pool.extends(old pool) and @is_merge_of(old self, heap, old values, pool)
  claim result is not none or self == old self

  var merged = @snapshot.restore()
  has_heap_grown = merged.join(heap, edit pool)
  if has_heap_grown { @snapshot = merged.snapshot(latest) }

  join_each(edit values, @variables, edit pool)
  was = replace(edit @variables, values)
  if has_heap_grown { Work.whole } else if was != @variables { Work.new_objects(was) } else { none }
}

fn join_each(edit values: [ValueId], stored: [ValueId], edit pool: Pool) {
  claim pool.extends(old pool) and values.size <= stored.size
  claim every i, joined in values {
    pool.values.covers(joined, stored[i]) and pool.values.covers(joined, (old values)[i])
  }

  for i in 0..values.size { values[i] = pool.join_values(stored[i], values[i]) }
}

fn Explorer.snapshot(edit self) -> Snapshot {
  @latest = @heap.snapshot(@latest)
  @latest
}

fn Explorer.restore(edit self, take state: State) {
  for i, variable in @flow.live[state.place.address] { @put(variable, state.variables[i]) }
  @heap = state.snapshot.restore()
  @latest = take state.snapshot
}

// What a collection at this address has to search: the heap, from each live variable.
spec fn Explorer.search_at(self, address: Address) -> Search {
  Search {
    heap: @heap,
    roots: (@flow.live.get(address) else []).map(variable => @value_in(variable)),
    first_site: if @collection is :on { 0 } else { @calls.first_frame },
    pool: @pool,
  }
}

// Garbage can only be noticed when states merge, or when its site makes another object. So
// collecting at those two moments is as good as collecting after every instruction.
fn Explorer.collect(edit self, address: Address) {
  claim (old self).search_at(address).leaves(@heap)
  claim identical(self, Explorer { ..old self, heap: @heap, collector: @collector })

  // Frames are removed even without collection, as any analysis pops its stack.
  first_site: Site = if @collection is :on { 0 } else { @calls.first_frame }
  roots = @live_values(address)
  @collector.collect(edit @heap, roots, first_site, @pool)
}

fn Explorer.live_values(self, address: Address) -> List<ValueId> {
  @flow.live[address].map(variable => @value_in(variable))
}
