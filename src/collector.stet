// Removes the summaries that no root reaches from a heap.
part of heap

// What one collection searches. It doesn't look in the summaries of the sites below `first_site`.
pub spec data Search { heap: AbstractHeap, roots: List<ValueId>, first_site: Site, pool: Pool }

pub spec data Steps { count: Int }

// Whether a chain of slots leads from one of the roots to this site.
pub spec fn Search.reaches(self, site: Site) -> Bool {
  any steps: Steps { @reaches_in(steps.count, site) }
}

pub spec fn Search.reaches_in(self, steps: Int, site: Site) -> Bool {
  decreases steps

  if steps <= 0 {
    return any root in @roots { @pool.values.has(root, :object(site)) }
  }

  any from: Site, key: u32 { @reaches_in(steps - 1, from) and @leads(from, key, site) }
}

pub spec fn Search.leads(self, from: Site, key: u32, site: Site) -> Bool {
  from >= @first_site and @heap.holds(from, key, :object(site), @pool)
}

// Whether this is the heap that's left by removing what isn't reached, and changing nothing else.
pub spec fn Search.leaves(self, collected: AbstractHeap) -> Bool {
  every site: Site {
    is_kept = site < @first_site or @reaches(site)
    collected.find(site) == if is_kept { @heap.find(site) } else { none }
  }
}

// The tables that a collection works in. They're kept from one to the next, so that marking needs
// no search and no allocation.
pub type Collector {
  // By site: the summaries that haven't been reached yet.
  unreached: List<SummaryId?> = [],
  marker: Marker = Marker {},
}
  claim every summary in @unreached { summary is none }

type Marker {
  // By value: the latest collection that followed it. Many slots may hold one large set of sites.
  followed_in: List<Int> = [],
  collections: Int = 0,
  pending: List<ValueId> = [],
}
  claim @collections >= 0 and @pending.is_empty()
  claim every collection in @followed_in { collection <= @collections }

pub fn Collector.new() -> Collector { Collector {} }

// Removes every summary that can't be reached from the roots. Those of the sites below `first_site`
// are neither removed nor searched, so they mustn't lead to any of the others.
pub fn Collector.collect(
  edit self,
  edit heap: AbstractHeap,
  roots: [ValueId],
  first_site: Site,
  pool: Pool,
) {
  claim Search { heap: old heap, roots, first_site, pool }.leaves(heap)

  spec search = Search { heap, roots, first_site, pool }
  first = heap.place_for(first_site)
  last = heap.entries[first..].last() else return
  @unreached.grow_to(Int(last.site) + 1, none)
  for entry in heap.entries[first..] {
    invariant Int(last.site) < @unreached.size and search.allows(@unreached)

    @unreached[Int(entry.site)] = entry.summary
  }

  @marker.mark(edit @unreached, roots, pool, proof_only(search))
  spec marks = @unreached

  var kept = first
  for at in first..heap.entries.size {
    invariant first <= kept <= at and heap.entries.size == (old heap).entries.size
    invariant heap.entries[at..] == (old heap).entries[at..] and is_in_order(heap.entries[..kept])
    invariant every entry in heap.entries[..kept], later in (old heap).entries[at..] {
      entry.site < later.site
    }

    invariant every i in 0..marks.size {
      is_ahead = at < heap.entries.size and i >= Int(heap.entries[at].site)
      @unreached[i] == if is_ahead { marks[i] } else { none }
    }

    invariant every entry in heap.entries[..kept] {
      (old heap).find(entry.site) == entry.summary and is_marked(marks, entry.site)
    }

    invariant every entry in (old heap).entries[..at] {
      not is_marked(marks, entry.site) or heap.entries[..kept].has(entry)
    }

    entry = heap.entries[at]
    heap.entries[kept] = entry
    kept += Int(@unreached[Int(entry.site)].take() is none)
  }

  heap.entries.truncate(kept)
}

// Takes each summary that the roots reach out of `unreached`, which starts with them all.
fn Marker.mark(
  edit self,
  edit unreached: [SummaryId?],
  roots: [ValueId],
  pool: Pool,
  search: ProofOnly<Search>,
) {
  proved require search.roots == roots and identical(search.pool, pool) and search.allows(unreached)
  proved require every site: Site { is_marked(unreached, site) != search.may_remove(site) }

  claim search.allows(unreached)
  claim every site: Site {
    if search.may_remove(site) { is_marked(unreached, site) == search.reaches(site) }
  }

  @collections += 1
  @followed_in.grow_to(pool.values.count(), 0)
  @pending.extend(roots)
  proof roots_are_reached(search)
  while @pending.pop() is some(id) {
    invariant @collections >= 0 and every collection in @followed_in { collection <= @collections }
    invariant search.allows(unreached) and search.has_only_found_reached(unreached, @pending)
    invariant search.has_missed_nothing(unreached, @pending, @followed_in, @collections)
    invariant every value: ValueId {
      if @followed_in.get(Int(value)) == @collections { search.is_followed(value, unreached) }
    }

    if replace(edit @followed_in[Int(id)], @collections) == @collections { continue }

    // A collection may go over thousands of large sets, so it can't afford to copy their sites.
    followed: ProofOnly<(List<Int>, Int)> = proof_only((@followed_in, @collections))
    pool.values.get(id).sites.each_slice(sites => {
      mark_each(sites, edit unreached, edit @pending, pool, search, followed)
    })
  }

  proof closed_marks_have_all(search, unreached)
}

// Marks these sites, and adds the slots of those that are new to `pending`.
inline fn mark_each(
  sites: [Site],
  edit unreached: [SummaryId?],
  edit pending: List<ValueId>,
  pool: Pool,
  search: ProofOnly<Search>,
  followed: ProofOnly<(List<Int>, Int)>,
) {
  proved require identical(search.pool, pool) and every site in sites { search.reaches(site) }
  proved require search.allows(unreached) and search.has_only_found_reached(unreached, pending)
  proved require search.has_missed_nothing(unreached, pending, followed.0, followed.1)

  claim search.allows(unreached) and search.has_only_found_reached(unreached, pending)
  claim search.has_missed_nothing(unreached, pending, followed.0, followed.1)
  claim every site: Site {
    if is_marked(old unreached, site) or sites.has(site) { is_marked(unreached, site) }
  }

  for done, site in sites {
    invariant search.allows(unreached) and search.has_only_found_reached(unreached, pending)
    invariant search.has_missed_nothing(unreached, pending, followed.0, followed.1)
    invariant every other: Site {
      if is_marked(old unreached, other) or sites[..done].has(other) { is_marked(unreached, other) }
    }

    if unreached[Int(site)].take() is some(summary) {
      proof slots_are_reached(search, site, summary)
      spec before = pending
      for pushed, slot in pool.summary(summary).slots {
        invariant pending == before + pool.summary(summary).slots[..pushed].map(each => each.value)

        pending.push(slot.value)
      }
    }
  }
}
