// What holds while the collector marks, and why it ends with just the summaries that are reached.
part of heap

// Whether the site has a summary that the search may remove.
spec fn Search.may_remove(self, site: Site) -> Bool { site >= @first_site and @heap.has(site) }

spec fn is_marked(unreached: [SummaryId?], site: Site) -> Bool {
  unreached.get(Int(site)) is not some(some(_))
}

// Whether each summary in the table is the heap's own for that site.
spec fn Search.allows(self, unreached: [SummaryId?]) -> Bool {
  every i, summary in unreached {
    summary is none or (i < 1 << 32 and @may_remove(Site(i)) and @heap.find(Site(i)) == summary)
  }
}

spec fn Search.reaches_all_of(self, value: ValueId) -> Bool {
  every site: Site {
    if @pool.values.has(value, :object(site)) { @reaches(site) }
  }
}

spec fn Search.is_followed(self, value: ValueId, unreached: [SummaryId?]) -> Bool {
  every site: Site {
    if @pool.values.has(value, :object(site)) { is_marked(unreached, site) }
  }
}

spec fn Search.has_only_found_reached(self, unreached: [SummaryId?], pending: [ValueId]) -> Bool {
  every value in pending { @reaches_all_of(value) } and every site: Site {
    if @may_remove(site) and is_marked(unreached, site) { @reaches(site) }
  }
}

// Whether each root, and each slot of a marked summary, has been followed or is waiting to be.
spec fn Search.has_missed_nothing(
  self,
  unreached: [SummaryId?],
  pending: [ValueId],
  followed_in: [Int],
  collection: Int,
) -> Bool {
  every root in @roots {
    pending.has(root) or followed_in.get(Int(root)) == collection
  }
    and every site: Site, key: u32 {
      if site >= @first_site and is_marked(unreached, site) and @heap.find(site) is some(summary) {
        value = @pool.value_at(summary, key)
        value == null_id or pending.has(value) or followed_in.get(Int(value)) == collection
      }
    }
}

proof fn roots_are_reached(search: Search) {
  claim every root in search.roots { search.reaches_all_of(root) }
}

pub proof fn next_is_reached(search: Search, from: Site, key: u32, site: Site) {
  require search.reaches(from), search.leads(from, key, site)
  claim search.reaches(site)

  prove every steps: Steps {
    if search.reaches_in(steps.count, from) { search.reaches(site) }
  } by {
    spec more = Steps { count: max(steps.count, 0) + 1 }
    prove search.reaches_in(more.count, site)
  }
}

proof fn slots_are_reached(search: Search, from: Site, summary: SummaryId) {
  require search.reaches(from), search.may_remove(from), search.heap.find(from) == summary
  claim if search.pool.count(summary) is not none {
    every slot in search.pool.summary(summary).slots { search.reaches_all_of(slot.value) }
  }

  if search.pool.count(summary) is none { return }
  prove every slot in search.pool.summary(summary).slots, site: Site {
    if search.pool.values.has(slot.value, :object(site)) { search.reaches(site) }
  } by {
    next_is_reached(search, from, slot.key, site)
  }
}

// Whether the roots' sites are marked, and so is all that a marked summary leads to.
spec fn Search.is_closed(self, unreached: [SummaryId?]) -> Bool {
  every root in @roots { @is_followed(root, unreached) }
    and every from: Site, key: u32, site: Site {
      if is_marked(unreached, from) and @leads(from, key, site) { is_marked(unreached, site) }
    }
}

proof fn closed_marks_have_all(search: Search, unreached: [SummaryId?]) {
  require search.is_closed(unreached)
  claim every site: Site {
    if search.reaches(site) { is_marked(unreached, site) }
  }

  prove every steps: Steps, site: Site {
    if search.reaches_in(steps.count, site) { is_marked(unreached, site) }
  } by {
    closed_marks_have_all_within(search, unreached, steps.count)
  }
}

proof fn closed_marks_have_all_within(search: Search, unreached: [SummaryId?], steps: Int) {
  require search.is_closed(unreached)
  claim every site: Site {
    if search.reaches_in(steps, site) { is_marked(unreached, site) }
  }

  decreases steps

  if steps > 0 { closed_marks_have_all_within(search, unreached, steps - 1) }
}
