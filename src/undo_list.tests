type Step = push(u8) | put(u8) | save | restore | clear

test "each checkpoint gives back the items that it saved" (steps: List<Step>) {
  var list = UndoList<u8>.new(), expected = List<u8>(), saved = List<List<u8>>()
  for step in steps {
    match step {
      :push(item) => {
        list.push(item)
        expected.push(item)
      }
      :put(item) => if not expected.is_empty() {
        at = Int(item) % expected.size
        list.put(at, item)
        expected[at] = item
      }
      :save => {
        list.checkpoint(:save)
        saved.push(expected)
      }
      :restore => if saved.pop() is some(items) {
        list.checkpoint(:restore)
        expected = items
      }
      :clear => {
        list.checkpoint(:clear)
        (expected, saved) = ([], [])
      }
    }

    expect list.items == expected
  }
}
