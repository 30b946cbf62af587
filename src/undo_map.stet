// A map whose latest changes can be undone.

pub type UndoMap<K: Key + Plain, V: Plain> {
  entries: Map<K, V> = Map(),
  replaced: List<(K, V?)> = [],  // For each change, in order.
}

pub fn UndoMap.new<K: Key + Plain, V: Plain>() -> UndoMap<K, V> { UndoMap {} }

pub fn UndoMap.get(self, key: K) -> V? { @entries.get(key) }

pub fn UndoMap.put(edit self, key: K, value: V) { @replaced.push((key, @entries.put(key, value))) }

pub fn UndoMap.mark(self) -> Size { @replaced.size }

pub fn UndoMap.rewind(edit self, mark: Size) {
  for (key, was) in reverse @replaced[mark..] {
    if was is some(value) { @entries[key] = value } else { @entries.swap_remove(key) }
  }

  @replaced.truncate(mark)
}

test "rewinding gives back the entries at the mark" (
  before: List<(Bool, u8)>,
  after: List<(u8, u8)>,
) {
  var map = UndoMap<u8, u8>.new()
  for (key, value) in before { map.put(u8(Int(key)), value) }
  (mark, expected) = (map.mark(), copy map.entries)
  for (key, value) in after { map.put(key % 4, value) }
  map.rewind(mark)
  expect map.entries == expected
}
