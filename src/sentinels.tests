// Which objects are sentinels, and what comparing with one teaches.
import ./analysis { Collection, both_sides, findings }

// Leaves both `p` and `q` as either the sentinel `end`, from line 1, or a cell from line 2.
const end_or_cell: List<Text> = [
  "end = new",
  "cell = new",
  "p = set end",
  "q = set end",
  "go = input",
  "branch first go",
  "p = set cell",
  "label first",
  "go = input",
  "branch second go",
  "q = set cell",
  "label second",
]

test "a value that differs from a sentinel loses it, in either order" {
  operands = each("p end", "end p")
  expect findings(end_or_cell + ["c = equal {operands}"] + both_sides("p"), each(Collection.all))
    == ["\{object@2}", "\{object@1}"]
}

test "an operand that may be either of two sentinels rules out neither" {
  expect findings(end_or_cell + ["c = equal p q"] + both_sides("p"))
    == ["\{object@1, object@2}", "\{object@1, object@2}"]
}

test "an operand that's narrowed to a sentinel later rules it out then" {
  operands = each("p q", "q p")
  expect findings(
    end_or_cell
      + ["c = equal {operands}", "c = equal c 0", "assert c", "c = equal q end"]
      + both_sides("p")
  )[..2] == ["\{object@1}", "\{object@2}"]
}

test "a sentinel equals itself, however it got to the test" {
  route: List<Text> =
    each(["p = set end"], ["box = new item:end", "p = load item box"], ["p = call same end"])
  after: List<Text> = ["c = equal p end", "print c", "return null", "function same x", "return x"]
  before: List<Text> = ["end = new"]
  expect findings(before + route + after, depth: each(0, 1)) == ["\{1}"]
}

test "an object that shares its summary with others is no sentinel" {
  lines: List<Text> = ["end = call make", "p = call make", "c = equal p end"]
  expect findings(lines + both_sides("p") + ["function make", "made = new", "return made"])
    == ["\{object@11}", "\{object@11}"]
}

test "collection lets a line make a sentinel afresh" {
  lines: List<Text> = ["label top", "end = new", "c = equal end end", "print c", "jump top"]
  expect findings(lines) == ["\{1}"]
  expect findings(lines, :off) == ["\{0, 1}"]
}

test "a sentinel still guards, and so does a repeat, if its line makes another before the branch" {
  between = each("d = set c", "d = equal p end")
  expect findings([
    "end = call make 1 2",
    "p = set end",
    "go = input",
    "branch got go",
    "p = set 5",
    "label got",
    "call make p end",
    "return null",
    "function make p end",
    "c = equal p end",
    "made = new",
    between,
    "branch same d",
    "print p",
    "return made",
    "label same",
    "return end",
  ]) == ["\{1, 5}"]
}

// At the last call's branch, `a` and `b` have been collected, and their line has just one object.
test "two objects from one line may differ, even if it has only one by the branch" {
  expect findings([
    "a = call make 1 2",
    "b = call make 1 2",
    "x = call make a b",
    "print x",
    "return null",
    "function make a b",
    "c = equal a b",
    "made = new",
    "branch same c",
    "return made",
    "label same",
    "return null",
  ]) == ["\{null, object@8}"]
}
