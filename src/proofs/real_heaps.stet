// Proves that the operations on an approximate heap never lose track of a real one.
//
// The claims in heap.stet restate the analysis's rules. These say why the rules are safe. Each
// function takes any real heap that the summaries describe, does one operation to both, and claims
// that the summaries still describe it. Nothing calls them.
import ../heap { AbstractHeap, Collector, Search, Steps, next_is_reached }
import ../summary { Pool, Slot, Summary }
import ../value { Concrete, Site, Value }
import ../value_pool { ValueId }

// One of the objects that were made at a site.
pub data Object { site: Site, serial: Int }

pub type Real = null | integer(Int) | object(Object)

pub spec fn Real.blurred(self) -> Concrete {
  match self {
    :null => :null
    :integer(integer) => :integer(integer)
    :object(object) => :object(object.site)
  }
}

pub spec data RealHeap { objects: SpecMap<Object, SpecMap<u32, Real>> }

pub spec fn RealHeap.field(self, object: Object, key: u32) -> Real {
  fields = @objects.get(object) else return :null
  fields.get(key) else :null
}

pub spec fn RealHeap.exists(self, held: Real) -> Bool {
  held is not :object(object) or @objects.has(object)
}

// Each object's site has a summary with all of its values, and a site that has two objects is
// counted as many.
pub spec fn describes(heap: AbstractHeap, pool: Pool, real: RealHeap) -> Bool {
  every object: Object, key: u32 {
    if real.objects.has(object) {
      heap.holds(object.site, key, real.field(object, key).blurred(), pool)
    }
  }
    and every a: Object, b: Object {
      if real.objects.has(a) and real.objects.has(b) and a != b and a.site == b.site {
        heap.count(a.site, pool) == :many
      }
    }
}

pub spec fn RealHeap.with_object(self, object: Object, fields: SpecMap<u32, Real>) -> RealHeap {
  RealHeap { objects: @objects.with_entry(object, fields) }
}

pub spec fn RealHeap.with_field(self, object: Object, key: u32, value: Real) -> RealHeap {
  fields = @objects.get(object) else return self
  @with_object(object, fields.with_entry(key, value))
}

// Whether a run whose variables hold these values can get to the object, through so many fields.
pub spec fn RealHeap.reaches_in(self, steps: Int, object: Object, variables: [Real]) -> Bool {
  decreases steps

  if steps <= 0 { return variables.has(:object(object)) }
  any from: Object, key: u32 {
    @reaches_in(steps - 1, from, variables) and @field(from, key) == :object(object)
  }
}

// Whether this has the objects of `whole` that the variables can get to, and no others.
pub spec fn RealHeap.is_live_part_of(self, whole: RealHeap, variables: [Real]) -> Bool {
  every object: Object {
    is_live = any steps: Steps { whole.reaches_in(steps.count, object, variables) }
    identical(@objects.get(object), if is_live { whole.objects.get(object) } else { none })
  }
}

pub proof fn an_empty_heap_is_described(pool: Pool) {
  claim describes(AbstractHeap.new(), pool, RealHeap { objects: SpecMap() })
}

// A stored state stays right while other paths add to the pool.
pub proof fn a_larger_pool_changes_nothing(
  heap: AbstractHeap,
  pool: Pool,
  later: Pool,
  real: RealHeap,
) {
  require describes(heap, pool, real), later.extends(pool)
  claim describes(heap, later, real)
}

pub fn allocate(
  edit heap: AbstractHeap,
  edit pool: Pool,
  object: Object,
  slots: List<Slot>,
  real: ProofOnly<RealHeap>,
  fields: ProofOnly<SpecMap<u32, Real>>,
) {
  proved require describes(heap, pool, real)
  proved require every key: u32 {
    pool.values.has(summary.value_at(slots, key), (fields.get(key) else Real.null).blurred())
  }

  claim describes(heap, pool, real.with_object(object, fields))

  heap.allocate(object.site, slots, edit pool)
}

pub fn load(
  heap: AbstractHeap,
  edit pool: Pool,
  sites: [Site],
  key: u32,
  real: ProofOnly<RealHeap>,
  object: Object,
) -> ValueId {
  proved require describes(heap, pool, real) and real.objects.has(object) and sites.has(object.site)
  claim pool.values.has(result, real.field(object, key).blurred()) and describes(heap, pool, real)

  heap.load(sites, key, edit pool)
}

// So a write never replaces a value that another real object still holds.
pub fn store(
  edit heap: AbstractHeap,
  edit pool: Pool,
  sites: [Site],
  key: u32,
  value: ValueId,
  real: ProofOnly<RealHeap>,
  object: Object,
  written: Real,
) {
  proved require describes(heap, pool, real) and real.objects.has(object) and sites.has(object.site)
  proved require pool.values.has(value, written.blurred())
  claim describes(heap, pool, real.with_field(object, key, written))

  heap.store(sites, key, value, edit pool)
}

// So what's learned of one object's fields never takes away a value that another real object holds.
pub fn narrow(
  edit heap: AbstractHeap,
  edit pool: Pool,
  slots: [Slot],
  real: ProofOnly<RealHeap>,
  object: Object,
) {
  proved require describes(heap, pool, real) and real.objects.has(object)
  proved require every key: u32 { pool.allows(slots, key, real.field(object, key).blurred()) }
  claim describes(heap, pool, real)

  heap.narrow(object.site, slots, edit pool)
}

// So a sentinel never hides that two real values differ, and never takes either out of its set.
pub fn compare_different(
  heap: AbstractHeap,
  pool: Pool,
  left: Value,
  right: Value,
  real: ProofOnly<RealHeap>,
  a: Real,
  b: Real,
) -> (Value, Value) {
  proved require describes(heap, pool, real) and real.exists(a) and real.exists(b)
  proved require left.has(a.blurred()) and right.has(b.blurred()) and a != b
  claim result.0.has(:integer(0)) and result.1.has(a.blurred())

  sentinels = heap.sentinels(left, right, pool)
  (value.compare(left, right, sentinels), left.fitting(:unequal, right, sentinels))
}

// The real run may have taken either path.
pub fn join(
  edit heap: AbstractHeap,
  edit pool: Pool,
  other: AbstractHeap,
  real: ProofOnly<RealHeap>,
) {
  proved require describes(heap, pool, real) or describes(other, pool, real)
  claim describes(heap, pool, real)

  _ = heap.join(other, edit pool)
}

// Collection forgets only objects that the run can never see again.
pub fn collect(
  edit heap: AbstractHeap,
  pool: Pool,
  edit collector: Collector,
  roots: [ValueId],
  real: ProofOnly<RealHeap>,
  variables: [Real],
  live: ProofOnly<RealHeap>,
) {
  proved require describes(heap, pool, real) and live.is_live_part_of(real, variables)
  proved require every value in variables {
    any root in roots { pool.values.has(root, value.blurred()) }
  }

  claim describes(heap, pool, live)

  spec search = Search { heap, roots, first_site: 0, pool }
  prove every object: Object, steps: Steps {
    if real.reaches_in(steps.count, object, variables) { search.reaches(object.site) }
  } by {
    live_objects_are_reached(search, real, variables, steps.count)
  }

  collector.collect(edit heap, roots, 0, pool)
}

proof fn live_objects_are_reached(search: Search, real: RealHeap, variables: [Real], steps: Int) {
  require describes(search.heap, search.pool, real), search.first_site == 0
  require every value in variables {
    any root in search.roots { search.pool.values.has(root, value.blurred()) }
  }

  claim every object: Object {
    if real.reaches_in(steps, object, variables) { search.reaches(object.site) }
  }

  decreases steps

  if steps > 0 {
    live_objects_are_reached(search, real, variables, steps - 1)
    prove every from: Object, key: u32, object: Object {
      if real.reaches_in(steps - 1, from, variables) and real.field(from, key) == :object(object) {
        search.reaches(object.site)
      }
    } by {
      next_is_reached(search, from.site, key, object.site)
    }
  }
}
