import ./value { Concrete, Value }

const item: u32 = 0
const next: u32 = 1

// A heap and its pool, with methods that take plain values.
type Bench { heap: AbstractHeap = AbstractHeap.new(), pool: Pool = Pool.new() }

fn Bench.make(edit self, site: Site, key: u32, held: Concrete) {
  value = @pool.add_value(Value.of(held))
  @heap.allocate(site, [Slot { key, value }], edit @pool)
}

fn Bench.write(edit self, sites: [Site], integer: Int) {
  value = @pool.add_value(Value.of(:integer(integer)))
  @heap.store(sites, item, value, edit @pool)
}

fn Bench.read(edit self, sites: [Site], key: u32 = item) -> Text {
  loaded = @heap.load(sites, key, edit @pool)
  @pool.values.get(loaded).text(site => Int(site))
}

test "a write to a summary of one object replaces the old value" {
  var bench = Bench {}
  bench.make(1, item, :integer(1))
  bench.write([1], 2)
  expect bench.read([1]) == "\{2}"
  expect bench.read([1], next) == "\{null}"
}

test "a write to a summary of several objects keeps the old values" {
  var bench = Bench {}
  bench.make(1, item, :integer(1))
  bench.make(1, next, :integer(5))
  bench.write([1], 2)
  expect bench.read([1]) == "\{null, 1, 2}"
  expect bench.read([1], next) == "\{null, 5}"
}

test "a write that may go to either of two objects keeps the old values of both" {
  var bench = Bench {}
  bench.make(2, item, :integer(2))
  bench.make(1, item, :integer(1))
  bench.write([1, 2], 3)
  expect bench.read([1]) == "\{1, 3}" and bench.read([2]) == "\{2, 3}"
  expect bench.read([1, 2]) == "\{1, 2, 3}"
}

test "narrowing takes values out of a summary of one object, and leaves one of several" {
  var bench = Bench {}
  for site in [Site(1), 2, 3, 3] { bench.make(site, item, :integer(1)) }
  bench.write([1, 2, 3], 2)
  kept = [Slot { key: item, value: bench.pool.add_value(Value.of(:integer(2))) }]
  for site in [Site(1), 3] { bench.heap.narrow(site, kept, edit bench.pool) }
  expect bench.read([1]) == "\{2}" and bench.read([2]) == "\{1, 2}"
  expect bench.read([3]) == "\{1, 2}"
}

test "merged paths keep the values of both, and one object on each is still one" {
  var bench = Bench {}
  bench.make(2, item, :integer(1))
  bench.make(3, item, :integer(3))
  other = replace(edit bench.heap, AbstractHeap.new())
  bench.make(1, item, :integer(4))
  bench.make(2, item, :integer(2))

  expect bench.heap.join(other, edit bench.pool)
  expect not bench.heap.join(other, edit bench.pool)
  expect bench.read([2]) == "\{1, 2}" and bench.read([1, 3]) == "\{3, 4}"
  bench.write([2], 9)
  expect bench.read([2]) == "\{9}"
}

test "collection keeps a chain from a root, and removes a cycle that only points into it" {
  var bench = Bench {}
  bench.make(2, item, :integer(7))
  bench.make(4, next, :object(2))
  bench.make(1, next, :object(3))
  bench.make(3, next, :object(1))
  bench.make(3, item, :object(4))
  root = bench.pool.add_value(Value.of(:object(4)))
  var collector = Collector.new()
  collector.collect(edit bench.heap, [root], 0, bench.pool)

  expect bench.heap.entries.map(entry => Int(entry.site)) == [2, 4]
  bench.make(3, item, :integer(1))
  bench.write([3], 2)
  expect bench.read([3]) == "\{2}" and bench.read([3], next) == "\{null}"
}
