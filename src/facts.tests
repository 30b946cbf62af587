// What a path remembers of copies, and for how long.
import ./analysis { findings }

test "a copy is narrowed with its original, in both directions" {
  (tested, shown) = each(("a", "b"), ("b", "a"))
  expect findings([
    "a = input",
    "b = set a",
    "branch other {tested}",
    "print {shown}",
    "return null",
    "label other",
    "print {shown}",
    "return null",
  ]) == ["\{0}", "\{any integer but 0}"]
}

test "a variable that has been given another value isn't narrowed, but its earlier copies are" {
  expect findings([
    "a = input",
    "b = set a",
    "c = set b",
    "b = input",
    "x = div 1 a",
    "print b",
    "print c",
    "return null",
  ]) == ["\{any integer}", "\{any integer but 0}", "5: zero_divisor"]
}

test "a merge or a call forgets copies, and only the narrowed sets go on" {
  between: List<Text> = each(["go = input", "branch on go", "label on"], ["call f"])
  before: List<Text> = ["a = input", "b = set a", "c = input", "d = set c", "assert c"]
  after: List<Text> = ["assert a", "print b", "print d", "return null", "function f", "return null"]
  expect findings(before + between + after)[..2] == ["\{any integer}", "\{any integer but 0}"]
}
