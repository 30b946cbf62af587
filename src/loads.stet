// Loads and their repeats, and what a loaded value says about the field that it came from.
part of facts

// How many narrowed fields a waiting branch may have to settle for itself.
const max_unsettled_fields = 64

// A load, together with the earlier ones that it repeats. `held` is sorted, and has each site that
// the object could be from with what its field could hold. A site comes again if a repeat found
// another set there.
type Load { object: Symbol, key: u32, result: Symbol, held: List<(Site, ValueId)> }

// What can put a load out of date: a write to its field in any object, or another object from the
// site of its own.
pub type Change = wrote(key: u32) | made(Site)

pub fn Facts.note(edit self, change: Change) {
  if @learns { @changes.put(change, @loads.items.size) }
}

fn Facts.has_happened_since(self, load: Size, change: Change) -> Bool {
  @changes.get(change) is some(loads) and load < loads
}

fn Load.held_at(self, site: Site) -> [(Site, ValueId)] {
  rest = @held[@held.partition_point(each => each.0 < site)..]
  rest[..rest.find_where(each => each.0 != site) else rest.size]
}

// The symbol for a field of the object, which can't be anything but an object. Returns none if no
// run can be on this path.
pub fn Facts.load(
  edit self,
  object: Symbol,
  key: u32,
  edit heap: AbstractHeap,
  edit pool: Pool,
) -> Symbol? {
  sites = @value_of(object, pool).sites.list()
  loaded = if sites is [site] {
    @field(site, key, heap, pool)
  } else {
    @settle_field(sites, key, edit heap, edit pool)
    heap.load(sites, key, edit pool)
  }

  if not @learns { return @fresh(loaded) }

  held = sites.map(site => (site, @field(site, key, heap, pool)))
  result = match @standing_load(object, key) {
    some(earlier) => @repeat_load(earlier, held)
    none => {
      first = @fresh(loaded)
      @add_load(Load { object, key, result: first, held })
    }
  }

  @confine(result, loaded, heap, edit pool)
}

// A repeat can say more than the loads before it only if the objects that are left have changed.
fn Facts.repeat_load(edit self, at: Size, held: [(Site, ValueId)]) -> Symbol {
  earlier = @loads.items[at]
  news = held.filter(each => not earlier.held_at(each.0).has(each))
  if news.is_empty() and not held.any(each => @has_happened_since(at, :made(each.0))) {
    return earlier.result
  }

  load = Load { ..earlier, held: (earlier.held + news).sorted() }
  @due.push(:field(load.object, load.key))
  @add_load(load)
}

// The latest load of the object's field, unless a field of that name has been written since.
fn Facts.standing_load(self, object: Symbol, key: u32) -> Size? {
  at = try @latest_loads.get((object, key))
  if @has_happened_since(at, :wrote(key)) { none } else { at }
}

// Returns the load's result.
fn Facts.add_load(edit self, take load: Load) -> Symbol {
  result = load.result
  @latest_loads.put((load.object, load.key), @loads.items.size)
  @sources.put(result, @loads.items.size)
  @watch(result, :narrowed, :tag(result))
  @watch(result, :narrowed, :field(load.object, load.key))
  @loads.push(load)

  // Learning may have left a field with no values, and a repeat's value may be narrowed already.
  @due.push(:tag(result))
  result
}

// Takes what the loaded value has lost out of the field, if that's known to hold it still.
fn Facts.apply_field(edit self, object: Symbol, key: u32, heap: AbstractHeap, edit pool: Pool) {
  at = @standing_load(object, key) else return
  [site] =
    @value_of(object, pool).sites.list() else return @watch(object, :narrowed, :field(object, key))

  if @has_happened_since(at, :made(site)) or not heap.has_one(site, pool) { return }
  whole = @field(site, key, heap, pool)
  kept = pool.meet_values(whole, @set_of(@loads.items[at].result))
  if kept != whole { @unsettled.put((site, key), kept) }
}

fn Facts.field(self, site: Site, key: u32, heap: AbstractHeap, pool: Pool) -> ValueId {
  @unsettled.get((site, key)) else heap.field(site, key, pool)
}

// Puts the narrowed fields in the heap. That has to come before it's collected, merged or returned,
// and before a site in it makes another object.
pub fn Facts.settle(edit self, edit heap: AbstractHeap, edit pool: Pool) {
  fields = @unsettled.remove_all().sorted_by(each => each.0)
  for of_site in fields.chunks_by(each => each.0.0) {
    slots = of_site.map((((_, key), value)) => Slot { key, value })
    heap.narrow(of_site[0].0.0, slots, edit pool)
  }
}

// The same, if that's needed before this field is read or written in the heap.
pub fn Facts.settle_field(
  edit self,
  sites: [Site],
  key: u32,
  edit heap: AbstractHeap,
  edit pool: Pool,
) {
  if sites.any(site => @unsettled.get((site, key)) is not none) { @settle(edit heap, edit pool) }
}

// The same, if that's better done once than on both sides of each later branch.
pub fn Facts.settle_if_many(edit self, edit heap: AbstractHeap, edit pool: Pool) {
  if @unsettled.count() > max_unsettled_fields { @settle(edit heap, edit pool) }
}
