// Sets of sites. Code runs from top to bottom, so a set mostly grows at its end, and the states on
// the way keep every version of it. So those share all but their last few sites.
part of value

const head_step = 64

// The head has the largest multiple of `head_step` sites that it can, so equal sets are equal.
pub type Sites { head: Frozen<List<Site>>? = none, tail: List<Site> = [] }
  claim is_in_order(@items()) and @tail.size < head_step
  claim if @head is some(head) { head.value.size > 0 and head.value.size % head_step == 0 }

pub spec fn Sites.items(self) -> [Site] { @head_sites() + @tail }

spec fn is_in_order(sites: [Site]) -> Bool {
  every j in 0..sites.size {
    every i in 0..j { sites[i] < sites[j] }
  }
}

fn Sites.head_sites(self) -> [Site] {
  if @head is some(head) { head.value } else { [] }
}

// The set of these sites, which shares this one's head if it can.
fn Sites.replaced_by(self, take sites: List<Site>) -> Sites {
  proved require is_in_order(sites)
  claim result.items() == old sites

  cut = sites.size - sites.size % head_step
  if cut == 0 { return Sites { tail: sites } }

  head = if @head_sites() == sites[..cut] { @head } else { Frozen.of(copy sites[..cut]) }
  Sites { head, tail: copy sites[cut..] }
}

pub fn Sites.count(self) -> Size { @head_sites().size + @tail.size }

pub fn Sites.is_empty(self) -> Bool { @count() == 0 }

pub fn Sites.list(self) -> List<Site> {
  claim result == @items()

  @head_sites() + @tail
}

// Visits all the sites in place, a slice at a time, where `list` would copy them.
pub inline fn Sites.each_slice(self, visit: fn([Site])) {
  visit(@head_sites())
  visit(@tail)
}

pub fn Sites.has(self, site: Site) -> Bool {
  claim result == @items().has(site)

  part = if @tail.first() is some(first) and first <= site { @tail[..] } else { @head_sites() }
  part.get(part.partition_point(each => each < site)) == site
}

fn Sites.overlaps(self, other: Sites) -> Bool {
  @head_sites().any(site => other.has(site)) or @tail.any(site => other.has(site))
}

fn Sites.filter(self, keeps: fn(Site) -> Bool) -> Sites {
  if @head is none {
    prove @items() == @tail
    return Sites { tail: @tail.filter(keeps) }
  }

  @replaced_by(@list().filter(keeps))
}

fn Sites.without(self, other: Sites) -> Sites {
  claim every site: Site { result.has(site) == (@has(site) and not other.has(site)) }

  if other.is_empty() { return self }

  (ours, theirs) = (@list(), other.list())
  var kept = List<Site>(), at = 0
  for done, site in ours {
    invariant is_in_order(kept) and every other_site: Site {
      kept.has(other_site) == (ours[..done].has(other_site) and not theirs.has(other_site))
    }

    while at < theirs.size and theirs[at] < site {
      invariant at <= theirs.size and every passed in theirs[..at] { passed < site }

      at += 1
    }

    if theirs.get(at) != site { kept.push(site) }
  }

  @replaced_by(kept)
}

fn Sites.union(self, other: Sites) -> Sites {
  claim every site: Site { result.has(site) == (@has(site) or other.has(site)) }

  larger = if @count() >= other.count() { self } else { other }
  larger.replaced_by(union(@list(), other.list()))
}

// Merges two sorted lists.
fn union(a: [Site], b: [Site]) -> List<Site> {
  proved require is_in_order(a) and is_in_order(b)
  claim is_in_order(result)
  claim every site: Site { result.has(site) == (a.has(site) or b.has(site)) }

  var sites = List<Site>(), i = 0, j = 0
  sites.reserve(max(a.size, b.size))
  while i < a.size and j < b.size {
    least = min(a[i], b[j])
    sites.push(least)
    i += Int(a[i] == least)
    j += Int(b[j] == least)
  }

  sites.extend(a[i..])
  sites.extend(b[j..])
  sites
}
