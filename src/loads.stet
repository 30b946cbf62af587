// What a loaded value says about the object that it came from.
part of facts

// One run of a load. `held` has each site that the object could be from, in order, with what its
// field could hold then.
type Load { object: Symbol, key: u32, result: Symbol, held: List<(Site, ValueId)> }

// What can put a load out of date: a write to its field in any object, or another object from the
// site of its own.
pub type Change = wrote(key: u32) | made(Site)

pub fn Facts.note(edit self, change: Change) {
  if @learns { @changes.put(change, @loads.size) }
}

fn Facts.has_happened_since(self, load: Size, change: Change) -> Bool {
  @changes.get(change) is some(loads) and load < loads
}

fn Load.held_at(self, site: Site) -> ValueId {
  @held[@held.partition_point(each => each.0 < site)].1
}

// The symbol for a field of the object, which can't be anything but an object. Returns none if no
// run can be on this path.
pub fn Facts.load(
  edit self,
  object: Symbol,
  key: u32,
  edit heap: AbstractHeap,
  edit pool: Pool,
) -> Symbol? {
  sites = copy @value_of(object, pool).sites
  result = @fresh(heap.load(sites, key, edit pool))
  if not @learns { return result }

  held = sites.map(site => (site, heap.field(site, key, pool)))
  @watchers.add(result, :tag(@loads.size))
  for symbol in [object, result] { @watchers.add(symbol, :field(@loads.size)) }
  @loads.push(Load { object, key, result, held })

  // Learning may have left a field with no values, which rules its object out.
  @due.push(:tag(@loads.size - 1))
  if @learn(result, @set_of(result), edit heap, edit pool) { result } else { none }
}

// Keeps the objects whose field could have held what's left of the loaded value.
fn Facts.apply_tag(edit self, at: Size, edit pool: Pool) -> Bool {
  load = @loads[at]
  loaded = @value_of(load.result, pool)
  kept = @value_of(load.object, pool)
    .objects_where(site => { pool.values.get(load.held_at(site)).overlaps(loaded) })

  object = load.object
  @narrow(object, pool.add_value(kept))
}

// Takes what the loaded value has lost out of the field, if that's known to hold it still.
fn Facts.apply_field(self, at: Size, edit heap: AbstractHeap, edit pool: Pool) {
  Load { object, key, result, .. } = @loads[at]
  [site] = copy @value_of(object, pool).sites else return
  if @has_happened_since(at, :wrote(key)) or @has_happened_since(at, :made(site)) { return }
  if not heap.has_one(site, pool) { return }

  kept = pool.values.get(heap.field(site, key, pool)).meet(@value_of(result, pool))
  heap.store([site], key, pool.add_value(kept), edit pool)
}
