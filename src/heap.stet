// An approximate heap, which has a summary for each site whose objects may exist.
part collector, snapshots, proofs/marking

import ./summary { Count, Pool, Slot, Summary, SummaryId }
import ./value { Concrete, Site, Value }
import ./value_pool { ValueId, nothing_id, null_id }

type Entry { site: Site, summary: SummaryId }

pub type AbstractHeap { entries: List<Entry> }
  claim is_in_order(@entries)

spec fn is_in_order(entries: [Entry]) -> Bool {
  every j in 0..entries.size {
    every i in 0..j { entries[i].site < entries[j].site }
  }
}

pub spec fn AbstractHeap.find(self, site: Site) -> SummaryId? {
  claim every entry in @entries { entry.site != site or result == entry.summary }
  claim result is none or any entry in @entries { entry.site == site }

  @entries.first_where(entry => entry.site == site)?.summary
}

// Whether this slot of an object from the site may hold the value.
pub spec fn AbstractHeap.holds(self, site: Site, key: u32, held: Concrete, pool: Pool) -> Bool {
  @find(site) is some(summary) and pool.holds(summary, key, held)
}

// How many objects the site's summary stands for, if it has one.
pub spec fn AbstractHeap.count(self, site: Site, pool: Pool) -> Count? {
  pool.count(try @find(site))
}

pub fn AbstractHeap.new() -> AbstractHeap { AbstractHeap { entries: [] } }

pub fn AbstractHeap.has(self, site: Site) -> Bool {
  claim result == (@find(site) is not none)

  @entries.get(@place_for(site)) is some(entry) and entry.site == site
}

// Makes an object whose slots are sorted by key. If the site already has a summary, the new object
// has to share it.
pub fn AbstractHeap.allocate(edit self, site: Site, take slots: List<Slot>, edit pool: Pool) {
  claim pool.extends(old pool) and @has(site)
  claim every other: Site { other == site or @find(other) == (old self).find(other) }

  // A first object is counted as one, and a second makes it many.
  claim @count(site, pool) == if (old self).has(site) { Count.many } else { :one }

  // A first object starts clean, and a later one adds its values to those of the earlier ones.
  claim (old self).has(site)
    or (@find(site) is some(made) and pool.summary(made).slots == old slots)
  claim every key: u32, held: Concrete {
    is_given = pool.values.has(summary.value_at(old slots, key), held)
    if is_given or (old self).holds(site, key, held, old pool) { @holds(site, key, held, pool) }
  }

  at = @place_for(site)
  if @has(site) {
    another = pool.add(Summary(:many, slots))
    @entries[at].summary = pool.join(@entries[at].summary, another)
  } else {
    @entries.insert(at, Entry { site, summary: pool.add(Summary(:one, slots)) })
  }
}

pub fn AbstractHeap.summary_at(self, site: Site) -> SummaryId {
  claim @find(site) == result

  @entries[@position(site)].summary
}

pub fn AbstractHeap.field(self, site: Site, key: u32, pool: Pool) -> ValueId {
  pool.summary(@summary_at(site)).get(key)
}

// Reads a slot of an object that was made at one of these sites, which are sorted.
pub fn AbstractHeap.load(self, sites: [Site], key: u32, edit pool: Pool) -> ValueId {
  claim pool.extends(old pool)
  claim every site in sites, held: Concrete {
    if @holds(site, key, held, old pool) { pool.values.has(result, held) }
  }

  first = sites.first() else return nothing_id
  if sites.size == 1 { return @field(first, key, pool) }

  // The pool keeps every partial join. With this split, a load that has gained a site, wherever it
  // is, finds most of its joins there.
  middle = roundest_site(first, sites[sites.size - 1])
  split = sites.partition_point(site => site < middle)
  low = @load(sites[..split], key, edit pool)
  high = @load(sites[split..], key, edit pool)
  pool.join_values(low, high)
}

// The site above `low`, and up to `high`, that ends in the most zero bits. It's a place to split a
// range that seldom moves when the range does.
fn roundest_site(low: Site, high: Site) -> Site {
  bit = (u32(low) ^ u32(high)).bit_width() - 1
  Site((u32(high) >> bit) << bit)
}

// Writes a slot of an object that was made at one of these sites.
pub fn AbstractHeap.store(edit self, sites: [Site], key: u32, value: ValueId, edit pool: Pool) {
  claim pool.extends(old pool)
  claim every other: Site { sites.has(other) or @find(other) == (old self).find(other) }
  claim every site: Site { @has(site) == (old self).has(site) }
  claim every site: Site {
    if (old self).count(site, old pool) is some(count) { @count(site, pool) == count }
  }

  // Each possible target then holds the written value.
  claim every site in sites, written: Concrete {
    if (old pool).values.has(value, written) { @holds(site, key, written, pool) }
  }

  // It replaces the old value if only one object can be meant, and otherwise nothing is lost.
  claim every site in sites, slot: u32, held: Concrete {
    if slot == key and sites == [site] and (old self).count(site, old pool) == :one {
      @holds(site, slot, held, pool) == pool.values.has(value, held)
    } else if (old self).holds(site, slot, held, old pool) {
      @holds(site, slot, held, pool)
    }
  }

  for done, site in sites {
    // Only a lone target can be replaced, and it's still as it was when it's written.
    invariant if done == 0 { @entries == old @entries and identical(pool, old pool) }
    invariant pool.extends(old pool) and @entries.size == (old @entries).size
    invariant every i, was in old @entries {
      now = @entries[i]
      now.site == was.site
        and (sites[..done].has(was.site) or now.summary == was.summary)
        and ((old pool).count(was.summary) is none
          or pool.count(now.summary) == (old pool).count(was.summary))
    }

    invariant every earlier in sites[..done] { (old self).has(earlier) }
    invariant every now in @entries, written: Concrete {
      if sites[..done].has(now.site) and (old pool).values.has(value, written) {
        pool.holds(now.summary, key, written)
      }
    }

    invariant every i, was in old @entries {
      every slot: u32, held: Concrete {
        if done > 0
            and slot == key
            and sites == [was.site]
            and (old pool).count(was.summary) == :one {
          pool.holds(@entries[i].summary, slot, held) == pool.values.has(value, held)
        } else if (old pool).holds(was.summary, slot, held) {
          pool.holds(@entries[i].summary, slot, held)
        }
      }
    }

    at = @position(site)
    @entries[at].summary =
      pool.write(@entries[at].summary, key, value, is_only_target: sites.size == 1)
  }
}

// Learns that the site's one object has values from these sets in its slots.
pub fn AbstractHeap.narrow(edit self, site: Site, slots: [Slot], edit pool: Pool) {
  claim pool.extends(old pool) and @count(site, pool) == (old self).count(site, old pool)

  // No other summary changes, and nor does this one unless it stands for exactly one object.
  claim every other: Site {
    (other == site and (old self).count(site, old pool) == :one)
      or @find(other) == (old self).find(other)
  }

  // It gains no value, and loses only those that are ruled out.
  claim every key: u32, held: Concrete {
    if @holds(site, key, held, pool) { (old self).holds(site, key, held, pool) }
  }

  claim every key: u32, held: Concrete {
    if (old self).holds(site, key, held, old pool) and (old pool).allows(slots, key, held) {
      @holds(site, key, held, pool)
    }
  }

  at = @position(site)
  @entries[at].summary = pool.narrow(@entries[at].summary, slots)
}

// Whether the site has a summary, and it stands for exactly one object.
pub fn AbstractHeap.has_one(self, site: Site, pool: Pool) -> Bool {
  @has(site) and pool.summary(@summary_at(site)).count is :one
}

// The objects that both sets have, and whose summaries stand for exactly one. If two live values
// are from such a site, they're the same object.
pub fn AbstractHeap.sentinels(self, left: Value, right: Value, pool: Pool) -> Value {
  claim every site: Site {
    result.has(:object(site))
      == (left.has(:object(site)) and right.has(:object(site)) and @count(site, pool) == :one)
  }

  left.meet(right).objects_where(site => @has_one(site, pool))
}

// Whether this has every summary and value of the other, and many objects wherever that has.
pub spec fn AbstractHeap.covers(self, other: AbstractHeap, pool: Pool) -> Bool {
  every site: Site {
    if other.find(site) is some(narrow) { @find(site) is some(wide) and pool.covers(wide, narrow) }
  }
}

spec fn is_joined(joined: [Entry], ours: [Entry], theirs: [Entry], pool: Pool) -> Bool {
  is_in_order(joined)
    and every entry in ours {
      any both in joined {
        both.site == entry.site and pool.covers(both.summary, entry.summary)
      }
    }
    and every entry in theirs {
      any both in joined {
        both.site == entry.site and pool.covers(both.summary, entry.summary)
      }
    }
    and every both in joined {
      any entry in ours {
        both.site == entry.site and (pool.is_many(entry.summary) or not pool.is_many(both.summary))
      }
        or any entry in theirs {
          both.site == entry.site
            and (pool.is_many(entry.summary) or not pool.is_many(both.summary))
        }
    }
}

// Merges in the heap from another path, and returns whether that changed this one.
pub fn AbstractHeap.join(edit self, other: AbstractHeap, edit pool: Pool) -> Bool {
  claim pool.extends(old pool) and result == (self != old self)
  claim @covers(old self, pool) and @covers(other, pool)
  claim every site: Site { @has(site) == ((old self).has(site) or other.has(site)) }
  claim every site: Site {
    (@count(site, pool) == :many)
      == ((old self).count(site, pool) == :many or other.count(site, pool) == :many)
  }

  if @entries == other.entries { return false }

  var joined = List<Entry>(), at = 0
  joined.reserve(max(@entries.size, other.entries.size))
  for done, theirs in other.entries {
    invariant pool.extends(old pool)
      and is_joined(joined, @entries[..at], other.entries[..done], pool)

    // What's joined so far comes before all that's left of both heaps.
    invariant every entry in joined {
      (at == @entries.size or entry.site < @entries[at].site)
        and (done == other.entries.size or entry.site < other.entries[done].site)
    }

    while at < @entries.size and @entries[at].site < theirs.site {
      invariant is_joined(joined, @entries[..at], other.entries[..done], pool)
      invariant every entry in joined {
        (at == @entries.size or entry.site < @entries[at].site) and entry.site < theirs.site
      }

      joined.push(@entries[at])
      at += 1
    }

    if at < @entries.size and @entries[at].site == theirs.site {
      joined.push(Entry { ..theirs, summary: pool.join(@entries[at].summary, theirs.summary) })
      at += 1
    } else {
      joined.push(theirs)
    }
  }

  joined.extend(@entries[at..])
  changed = joined != @entries
  @entries = joined
  changed
}

fn AbstractHeap.place_for(self, site: Site) -> Int {
  claim 0 <= result <= @entries.size
  claim every at, entry in @entries { (at < result) == (entry.site < site) }

  @entries.partition_point(entry => entry.site < site)
}

fn AbstractHeap.position(self, site: Site) -> Int {
  at = @place_for(site)
  if at == @entries.size or @entries[at].site != site { panic("a live object has no summary") }
  at
}
