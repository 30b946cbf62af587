// Lists of items that wait on keys. The latest additions can be undone.
import ./checkpoints { Checkpoint, Checkpoints }

pub type Watchers<K: Key + Plain, T: Key + Plain> {
  by_key: Map<K, List<T>> = Map(),
  added: Set<(K, T)> = Set(),  // In order.
  checkpoints: Checkpoints = Checkpoints.new(),
}

pub fn Watchers.new<K: Key + Plain, T: Key + Plain>() -> Watchers<K, T> { Watchers {} }

// An item that's already waiting on the key isn't added again.
pub fn Watchers.add(edit self, key: K, item: T) {
  if @added.put((key, item)) { @by_key.get_or_insert(key, []).push(item) }
}

pub fn Watchers.copy_to(self, key: K, edit out: List<T>) {
  if @by_key.get(key) is some(items) { out.extend(items) }
}

pub fn Watchers.checkpoint(edit self, action: Checkpoint) {
  kept = @checkpoints.apply(action, @added.size)
  while @added.size > kept {
    (key, item) = copy @added.key_at(@added.size - 1)
    @added.swap_remove((key, item))
    edit items = @by_key[key]
    _ = items.pop()
    if items.is_empty() { @by_key.swap_remove(key) }
  }
}
