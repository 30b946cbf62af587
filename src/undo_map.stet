// A map whose latest changes can be undone.

pub type UndoMap<K: Key + Plain, V: Plain> {
  entries: Map<K, V> = Map(),
  replaced: List<(K, V?)> = [],  // For each change, in order.
}

pub fn UndoMap.new<K: Key + Plain, V: Plain>() -> UndoMap<K, V> { UndoMap {} }

pub fn UndoMap.get(self, key: K) -> V? { @entries.get(key) }

pub fn UndoMap.put(edit self, key: K, value: V) { @replaced.push((key, @entries.put(key, value))) }

pub fn UndoMap.count(self) -> Size { @entries.size }

pub fn UndoMap.remove_all(edit self) -> List<(K, V)> {
  removed = replace(edit @entries, Map()).into_list()
  for (key, value) in removed { @replaced.push((key, value)) }
  removed
}

pub fn UndoMap.mark(self) -> Size { @replaced.size }

pub fn UndoMap.rewind(edit self, mark: Size) {
  for (key, was) in reverse @replaced[mark..] {
    if was is some(value) { @entries[key] = value } else { @entries.swap_remove(key) }
  }

  @replaced.truncate(mark)
}

test "rewinding gives back the entries at the mark" (
  before: List<(Bool, u8)>,
  after: List<(u8, u8)>,
) {
  var map = UndoMap<u8, u8>.new()
  for (key, value) in before { map.put(u8(Int(key)), value) }
  (mark, expected) = (map.mark(), copy map.entries)
  for (key, value) in after {
    if key % 5 == 4 { _ = map.remove_all() } else { map.put(key % 5, value) }
  }

  map.rewind(mark)
  expect map.entries == expected
}
