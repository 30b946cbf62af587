// What a loaded value says about the object that it came from.
part of facts

// One run of a load. `held` has each site that the object could be from, in order, with what its
// field could hold then.
type Load { object: Symbol, result: Symbol, held: List<(Site, ValueId)> }

fn Load.held_at(self, site: Site) -> ValueId {
  @held[@held.partition_point(each => each.0 < site)].1
}

// The symbol for a field of the object, which can't be anything but an object.
pub fn Facts.load(
  edit self,
  object: Symbol,
  key: u32,
  heap: AbstractHeap,
  edit pool: Pool,
) -> Symbol {
  sites = copy @value_of(object, pool).sites
  result = @fresh(heap.load(sites, key, edit pool))
  if not @learns { return result }

  held = sites.map(site => (site, heap.field(site, key, pool)))
  @watchers.add(result, :tag(@loads.size))
  @loads.push(Load { object, result, held })
  result
}

// Keeps the objects whose field could have held what's left of the loaded value.
fn Facts.apply_tag(edit self, at: Size, edit pool: Pool) -> Bool {
  load = @loads[at]
  loaded = @value_of(load.result, pool)
  kept = @value_of(load.object, pool)
    .objects_where(site => { pool.values.get(load.held_at(site)).overlaps(loaded) })

  object = load.object
  @narrow(object, pool.add_value(kept))
}
