// agreement.tests also checks random walks.

// `a` and `b` go round a ring three cells apart, so the cells that they gain are never the same.
test "a state that was explored in parts is explored whole before the end" {
  ring: List<Text> = ["last = new", "a = new next:last"] + List.filled(4, "a = new next:a")
  start: List<Text> = ["store next last a", "b = load next a", "b = load next b", "b = load next b"]
  walk: List<Text> = ["label top", "c = equal a b", "branch same c", "a = load next a"]
  rest: List<Text> = ["b = load next b", "jump top", "label same", "print b", "return null"]
  expect findings(ring + start + walk + rest)
    == ["\{object@1, object@2, object@3, object@4, object@5, object@6}"]
}
