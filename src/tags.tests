// What a loaded value teaches about its object.
import ./analysis { both_sides, findings }

// Leaves `e` as either of two objects, which are made on lines 1 and 4.
const either_object: List<Text> = [
  "e = new tag:1",
  "go = input",
  "branch got go",
  "e = new tag:2",
  "label got",
]

test "a tag tells which object it came from, by what the field held when it was loaded" {
  expect findings(
    either_object + [
      "t = load tag e",
      "store tag e 1",
      "c = equal t 1",
      "branch first c",
      "print e",
      "return null",
      "label first",
      "print e",
      "return null",
    ]
  ) == ["\{object@4}", "\{object@1}"]
}

// Leaves `t` as the tag of `e`, which is from line 1, 4, 7 and so on, with these tags in turn.
fn tagged(tags: [Text]) -> List<Text> {
  var lines = List<Text>()
  for tag in tags {
    lines.extend(["e = new tag:{tag}", "go = input", "branch got go"])
  }

  lines + ["label got", "t = load tag e"]
}

test "each side of a tag test has just the objects that could take it, however many kinds there are" {
  (count, limit) = (each(2, 8, 9, 40), each(0, 1, 2, 9, 41))
  (op, is_tag_first) = (each("equal", "less"), each(true, false))
  var sides = [List<Text>(), List<Text>()]
  for tag in 1..=count {
    (left, right) = if is_tag_first { (tag, limit) } else { (limit, tag) }
    holds = if op == "equal" { left == right } else { left < right }
    sides[Int(holds)].push("object@{3 * tag - 2}")
  }

  comparison: Text = if is_tag_first { "c = {op} t {limit}" } else { "c = {op} {limit} t" }
  expect findings(tagged(List.filled_by(count, i => "{i + 1}")) + [comparison] + both_sides("e"))
    == sides.map(side => if side.is_empty() { "unreachable" } else { "\{{side.join(", ")}}" })
}

test "an operand that's narrowed to one integer later rules out a tag then" {
  (before, after): (List<Text>, List<Text>) = each((["k = input"], []), ([], ["k = input"]))
  (comparison, pinned) = each(("equal t k", 9), ("equal k t", 9), ("less t k", 9), ("less k t", 1))
  result = Int(comparison.starts_with("less"))
  tags = List.filled_by(9, i => "{i + 1}")
  tests: List<Text> = ["c = {comparison}", "c = equal c {result}", "assert c"]
  pin: List<Text> = ["c = equal k {pinned}", "assert c", "x = load tag e", "print x", "return null"]
  expect findings(before + tagged(tags) + after + tests + pin)[0]
    == "\{{tags.filter(tag => tag != "{pinned}").join(", ")}}"
}

test "an object whose tag may be any integer goes only when the tests leave none" {
  (tests, expected): (List<Text>, Text) = each(
    (["less 5 t", "less t 3"], "unreachable"),
    (["less 0 t", "less t 3", "differs 1"], "\{any integer but 0}"),
    (["less 0 t", "less t 3", "differs 1", "differs 2"], "unreachable"),
    (["differs 1", "differs -1", "less -2 t", "less t 2"], "\{any integer}"),
    (["differs 1", "differs -1", "less -2 t", "less t 2", "differs 0"], "unreachable"),
    (["less {Int.max_value() - 1} t"], "\{any integer but 0}"),
    (["less {Int.max_value() - 1} t", "differs {Int.max_value()}"], "unreachable"),
    (["less t {Int.min_value() + 1}", "differs {Int.min_value()}"], "unreachable"),
  )
  var lines: List<Text> = ["n = input", "e = new tag:n", "t = load tag e"]
  for comparison in tests {
    if comparison.strip_prefix("differs ") is some(integer) {
      lines.extend(["c = equal t {integer}", "c = equal c 0", "assert c"])
    } else {
      lines.extend(["c = {comparison}", "assert c"])
    }
  }

  expect findings(lines + ["print t", "return null"])[0] == expected
}

test "a merge or a call forgets which tags were ruled out" {
  between: List<Text> = each(["go = input", "branch on go", "label on"], ["call f"])
  tags = List.filled_by(8, i => "{i + 3}") + ["n"]
  start: List<Text> = ["n = set 1", "go = input", "branch two go", "n = set 2", "label two"]
  first: List<Text> = ["c = less t 3", "assert c", "c = less 1 t", "assert c"]
  second: List<Text> = ["t = load tag e", "print t", "return null", "function f", "return null"]
  expect findings(start + tagged(tags) + first + second)[0] == "\{2}"
  expect findings(start + tagged(tags) + first + between + second)[0] == "\{1, 2}"
}

test "what's learned passes through variables that are no longer live" {
  expect findings(
    either_object + [
      "kept = set e",
      "e = load tag e",
      "e = less e 2",
      "e = equal e 0",
      "assert e",
      "print kept",
      "return null",
    ]
  )[0] == "\{object@4}"
}
