// What a loaded value teaches about its field, and when a load is a repeat.
import ./analysis { findings }

// Tests the item of `a`, and shows the item of `b` after a merge.
fn item_after_test(opening: List<Text>, between: List<Text> = []) -> Text {
  tested: List<Text> = ["assert t", "go = input", "branch on go", "label on"]
  shown: List<Text> = ["x = load item b", "print x", "return null"]
  findings(opening + ["t = load item a"] + between + tested + shown)[0]
}

const one_box: List<Text> = ["n = input", "a = new item:n", "b = set a"]

test "a tested field is narrowed if it's in just one object" {
  expect item_after_test(one_box) == "\{any integer but 0}"
  expect item_after_test(one_box, ["store other a 1", "c = new item:0"]) == "\{any integer but 0}"
}

test "a tested field isn't narrowed once a field of that name is written, in any object" {
  expect item_after_test(one_box, ["store item b 0"]) == "\{0}"
  expect item_after_test(one_box, ["c = new", "store item c 1"]) == "\{any integer}"
}

test "a tested field isn't narrowed if its summary stands for many objects" {
  expect item_after_test(["label top", "n = input", "b = set a", "a = new item:n", "branch top n"])
    == "\{any integer}"
}

test "a field is narrowed once its object is known, even if that's after the test" {
  opening = one_box + ["go = input", "branch got go", "a = new item:n", "label got"]
  expect item_after_test(opening) == "\{any integer}"
  expect item_after_test(opening, ["assert t", "c = equal a b", "assert c"])
    == "\{any integer but 0}"
}

test "a load from a field that has no values left ends the path" {
  expect findings([
    "n = input",
    "a = new item:n",
    "holder = new box:a",
    "b = load box holder",
    "t = load item a",
    "u = load item b",
    "assert t",
    "branch done u",
    "print u",
    "x = load item a",
    "print x",
    "label done",
    "return null",
  ])[..2] == ["\{0}", "unreachable"]
}

test "a load is a repeat until a field of that name is written" {
  (between, expected) =
    each(("store other e 1", "\{any integer but 0}"), ("store item other 1", "\{any integer}"))
  expect findings([
    "label top",
    "n = input",
    "e = new item:n next:e",
    "branch top n",
    "other = new",
    "t = load item e",
    "assert t",
    between,
    "u = load item e",
    "print u",
    "return null",
  ])[0] == expected
}
