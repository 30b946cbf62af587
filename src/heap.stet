// An approximate heap, which has a summary for each site whose objects may exist.
import ./summary { Pool, Slot, Summary, SummaryId }
import ./value { Concrete, Site }
import ./value_pool { ValueId, nothing_id }

type Entry { site: Site, summary: SummaryId }

// The entries are sorted by site. They're one flat list, so a copy of the heap is one allocation.
pub type AbstractHeap { entries: List<Entry> }

pub fn AbstractHeap.new() -> AbstractHeap { AbstractHeap { entries: [] } }

pub fn AbstractHeap.has(self, site: Site) -> Bool {
  @entries.get(@place_for(site)) is some(entry) and entry.site == site
}

// Makes an object whose slots are sorted by key. If the site already has a summary, the new object
// has to share it.
pub fn AbstractHeap.allocate(edit self, site: Site, take slots: List<Slot>, edit pool: Pool) {
  at = @place_for(site)
  if @has(site) {
    another = pool.add(Summary(:many, slots))
    @entries[at].summary = pool.join(@entries[at].summary, another)
  } else {
    @entries.insert(at, Entry { site, summary: pool.add(Summary(:one, slots)) })
  }
}

pub fn AbstractHeap.summary_at(self, site: Site) -> SummaryId { @entries[@position(site)].summary }

// Reads a slot of an object that was made at one of these sites.
pub fn AbstractHeap.load(self, sites: [Site], key: u32, edit pool: Pool) -> ValueId {
  var loaded = nothing_id
  for site in sites {
    value = pool.summary(@summary_at(site)).get(key)
    loaded = pool.join_values(loaded, value)
  }

  loaded
}

// Whether a write to `key` of an object from these sites has left every slot with all of its
// values, apart from the written slot of the one and only object that can have been meant.
spec fn loses_nothing_else(
  before: [Entry],
  after: [Entry],
  pool_before: Pool,
  pool_after: Pool,
  sites: [Site],
  key: u32,
) -> Bool {
  after.size == before.size and every at, entry in before {
    after[at].site == entry.site and every slot: u32, held: Concrete {
      is_replaced = slot == key and sites == [entry.site] and pool_before.is_single(entry.summary)
      if pool_before.holds(entry.summary, slot, held) and not is_replaced {
        pool_after.holds(after[at].summary, slot, held)
      }
    }
  }
}

// Writes a slot of an object that was made at one of these sites.
pub fn AbstractHeap.store(edit self, sites: [Site], key: u32, value: ValueId, edit pool: Pool) {
  claim loses_nothing_else(old @entries, @entries, old pool, pool, sites, key)

  for done, site in sites {
    // Only a lone target can be replaced, and it's still as it was when it's written.
    invariant if done == 0 { @entries == old @entries and identical(pool, old pool) }

    at = @position(site)
    @entries[at].summary =
      pool.write(@entries[at].summary, key, value, is_only_target: sites.size == 1)
  }
}

// Merges in the heap from another path, and returns whether that changed this one.
pub fn AbstractHeap.join(edit self, other: AbstractHeap, edit pool: Pool) -> Bool {
  if @entries == other.entries { return false }

  var joined = List<Entry>(), at = 0
  joined.reserve(max(@entries.size, other.entries.size))
  for theirs in other.entries {
    while at < @entries.size and @entries[at].site < theirs.site {
      joined.push(@entries[at])
      at += 1
    }

    if at < @entries.size and @entries[at].site == theirs.site {
      joined.push(Entry { ..theirs, summary: pool.join(@entries[at].summary, theirs.summary) })
      at += 1
    } else {
      joined.push(theirs)
    }
  }

  joined.extend(@entries[at..])
  changed = joined != @entries
  @entries = joined
  changed
}

// The tables that a collection works in. They're kept from one to the next, so that marking needs
// no search and no allocation.
pub type Collector {
  // By site: the summaries that haven't been reached yet. It's all none between collections.
  unreached: List<SummaryId?> = [],
  // By value: the latest collection that followed it. Many slots may hold one large set of sites.
  followed_in: List<Int> = [],
  collections: Int = 0,
  pending: List<ValueId> = [],
}

pub fn Collector.new() -> Collector { Collector {} }

// Removes every summary that can't be reached from the roots. Those of the sites below `first_site`
// are neither removed nor searched, so they mustn't lead to any of the others.
pub fn Collector.collect(
  edit self,
  edit heap: AbstractHeap,
  roots: [ValueId],
  first_site: Site,
  pool: Pool,
) {
  first = heap.place_for(first_site)
  last = heap.entries[first..].last() else return
  @unreached.grow_to(Int(last.site) + 1, none)
  for entry in heap.entries[first..] { @unreached[Int(entry.site)] = entry.summary }

  @mark(roots, pool)

  var kept = first
  for at in first..heap.entries.size {
    entry = heap.entries[at]
    heap.entries[kept] = entry
    kept += Int(@unreached[Int(entry.site)].take() is none)
  }

  heap.entries.truncate(kept)
}

fn Collector.mark(edit self, roots: [ValueId], pool: Pool) {
  @collections += 1
  @followed_in.grow_to(pool.values.count(), 0)
  @pending.extend(roots)
  while @pending.pop() is some(id) {
    if replace(edit @followed_in[Int(id)], @collections) == @collections { continue }
    for site in pool.values.get(id).sites {
      if @unreached[Int(site)].take() is some(summary) {
        for slot in pool.summary(summary).slots { @pending.push(slot.value) }
      }
    }
  }
}

fn AbstractHeap.place_for(self, site: Site) -> Int {
  @entries.partition_point(entry => entry.site < site)
}

fn AbstractHeap.position(self, site: Site) -> Int {
  at = @place_for(site)
  if at == @entries.size or @entries[at].site != site { panic("a live object has no summary") }
  at
}
