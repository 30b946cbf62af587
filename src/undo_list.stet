// A list whose latest changes can be undone.
import ./checkpoints { Checkpoint, Checkpoints }

pub type UndoList<T> {
  pub readonly items: List<T> = [],
  pushes: Checkpoints = Checkpoints.new(),
  replaced: List<(Size, T)> = [],  // For each `put`, in order.
  puts: Checkpoints = Checkpoints.new(),
}

pub fn UndoList.new<T>() -> UndoList<T> { UndoList {} }

pub fn UndoList.push(edit self, take item: T) { @items.push(item) }

pub fn UndoList.put(edit self, at: Size, take item: T) {
  @replaced.push((at, replace(edit @items[at], item)))
}

pub fn UndoList.checkpoint(edit self, action: Checkpoint) {
  kept = @puts.apply(action, @replaced.size)
  while @replaced.size > kept and take @replaced.pop() is some((at, was)) { @items[at] = was }
  @items.truncate(@pushes.apply(action, @items.size))
}
