// A map whose latest changes can be undone.
import ./checkpoints { Checkpoint, Checkpoints }

pub type UndoMap<K: Key + Plain, V: Plain> {
  entries: Map<K, V> = Map(),
  replaced: List<(K, V?)> = [],  // For each change, in order.
  checkpoints: Checkpoints = Checkpoints.new(),
}

pub fn UndoMap.new<K: Key + Plain, V: Plain>() -> UndoMap<K, V> { UndoMap {} }

pub fn UndoMap.get(self, key: K) -> V? { @entries.get(key) }

pub fn UndoMap.put(edit self, key: K, value: V) { @replaced.push((key, @entries.put(key, value))) }

pub fn UndoMap.count(self) -> Size { @entries.size }

pub fn UndoMap.remove_all(edit self) -> List<(K, V)> {
  removed = replace(edit @entries, Map()).into_list()
  for (key, value) in removed { @replaced.push((key, value)) }
  removed
}

// Most tables have nothing to undo at most checkpoints, and this then costs no call.
pub inline fn UndoMap.checkpoint(edit self, action: Checkpoint) {
  kept = @checkpoints.apply(action, @replaced.size)
  if kept < @replaced.size { @undo(kept) }
}

fn UndoMap.undo(edit self, kept: Size) {
  for (key, was) in reverse @replaced[kept..] {
    if was is some(value) { @entries[key] = value } else { @entries.swap_remove(key) }
  }

  @replaced.truncate(kept)
}

test "a checkpoint gives back the entries that it saved" (
  before: List<(Bool, u8)>,
  after: List<(u8, u8)>,
) {
  var map = UndoMap<u8, u8>.new()
  for (key, value) in before { map.put(u8(Int(key)), value) }
  map.checkpoint(:save)
  expected = copy map.entries
  for (key, value) in after {
    if key % 5 == 4 { _ = map.remove_all() } else { map.put(key % 5, value) }
  }

  map.checkpoint(:restore)
  expect map.entries == expected
}
