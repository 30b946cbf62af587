// What a loaded value says about the object that it came from.
part of facts

// One run of a load. `held` has each site that the object could be from, in order, with what its
// field could hold then.
type Load { object: Symbol, key: u32, result: Symbol, held: List<(Site, ValueId)> }

// What can put a load out of date: a write to its field in any object, or another object from the
// site of its own.
pub type Change = wrote(key: u32) | made(Site)

pub fn Facts.note(edit self, change: Change) {
  if @learns { @changes.put(change, @loads.size) }
}

fn Facts.has_happened_since(self, load: Size, change: Change) -> Bool {
  @changes.get(change) is some(loads) and load < loads
}

fn Load.held_at(self, site: Site) -> ValueId {
  @held[@held.partition_point(each => each.0 < site)].1
}

// The symbol for a field of the object, which can't be anything but an object. Returns none if no
// run can be on this path.
pub fn Facts.load(
  edit self,
  object: Symbol,
  key: u32,
  edit heap: AbstractHeap,
  edit pool: Pool,
) -> Symbol? {
  sites = copy @value_of(object, pool).sites
  loaded = heap.load(sites, key, edit pool)
  if not @learns { return @fresh(loaded) }

  held = sites.map(site => (site, heap.field(site, key, pool)))
  earlier = @standing_load(object, key)
  result = if earlier is some(at) { @loads[at].result } else { @fresh(loaded) }

  // A repeat can say more than the load before it only if the objects have changed.
  is_old_news = earlier is some(at)
    and @loads[at].held == held
    and not sites.any(site => @has_happened_since(at, :made(site)))
  if not is_old_news { @add_load(Load { object, key, result, held }) }
  if earlier is not none and not is_old_news { @due.push(:field(object, key)) }
  @confine(result, loaded, edit heap, edit pool)
}

// The latest load of the object's field, unless a field of that name has been written since.
fn Facts.standing_load(self, object: Symbol, key: u32) -> Size? {
  at = try @latest_loads.get((object, key))
  if @has_happened_since(at, :wrote(key)) { none } else { at }
}

fn Facts.add_load(edit self, take load: Load) {
  at = @loads.size
  @latest_loads.put((load.object, load.key), at)
  @watch(load.result, :narrowed, :tag(at))
  @watch(load.result, :narrowed, :field(load.object, load.key))
  @loads.push(load)

  // Learning may have left a field with no values, and a repeat's value may be narrowed already.
  @due.push(:tag(at))
}

// Keeps the objects whose field could have held what's left of the loaded value.
fn Facts.apply_tag(edit self, at: Size, edit pool: Pool) -> Bool {
  load = @loads[at]
  loaded = @value_of(load.result, pool)
  kept = @value_of(load.object, pool)
    .objects_where(site => { pool.values.get(load.held_at(site)).overlaps(loaded) })

  object = load.object
  @narrow(object, pool.add_value(kept), pool)
}

// Takes what the loaded value has lost out of the field, if that's known to hold it still.
fn Facts.apply_field(
  edit self,
  object: Symbol,
  key: u32,
  edit heap: AbstractHeap,
  edit pool: Pool,
) {
  at = @standing_load(object, key) else return
  [site] =
    copy @value_of(object, pool).sites else return @watch(object, :narrowed, :field(object, key))

  if @has_happened_since(at, :made(site)) or not heap.has_one(site, pool) { return }
  whole = heap.field(site, key, pool)
  kept = pool.meet_values(whole, @set_of(@loads[at].result))
  if kept != whole { heap.store([site], key, kept, edit pool) }
}
