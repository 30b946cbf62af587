// What comparisons and their repeats teach.
import ./analysis { findings }

test "a comparison is applied again when an operand is narrowed later" {
  expect findings([
    "a = input",
    "b = input",
    "c = equal a b",
    "assert c",
    "c = equal a 7",
    "assert c",
    "print b",
    "return null",
  ])[0] == "\{7}"
}

test "narrowing an operand leaves an earlier result, but a path that contradicts it ends" {
  expect findings([
    "n = input",
    "c = equal n 0",
    "assert n",
    "print c",
    "branch never c",
    "return null",
    "label never",
    "print c",
    "return null",
  ])[..2] == ["\{0, 1}", "unreachable"]
}

test "arithmetic passes nothing back, and there are no ranges" {
  expect findings([
    "n = input",
    "m = add n 0",
    "assert m",
    "print n",
    "c = less 5 n",
    "assert c",
    "c = less n 3",
    "assert c",
    "print n",
    "return null",
  ])[..2] == ["\{any integer}", "\{any integer but 0}"]
}

test "integers that are listed later have to fit the comparisons before" {
  (guard, value, expected) = each(
    ("c = less 5 n", 6, "\{6}"),
    ("c = less 5 n", 5, "unreachable"),
    ("c = less n 5", 5, "unreachable"),
    ("c = equal other 0", 5, "unreachable"),
    ("c = equal other 0", 4, "\{4}"),
  )
  expect findings([
    "n = input",
    "other = equal n 5",
    guard,
    "assert c",
    "c = equal n {value}",
    "assert c",
    "print n",
    "return null",
  ])[0] == expected
}

test "a comparison is a repeat only with the same operands, or copies, in the same order" {
  (again, expected) = each(
    ("equal n 5", "\{0}"),
    ("equal m five", "\{0}"),
    ("equal 5 n", "\{0, 1}"),
    ("equal n sum", "\{0, 1}"),
    ("less n 5", "\{0, 1}"),
  )
  expect findings([
    "n = input",
    "m = set n",
    "five = set 5",
    "sum = add 2 3",
    "c = equal n 5",
    "branch done c",
    "d = {again}",
    "print d",
    "label done",
    "return null",
  ]) == [expected]
}

test "a repeat narrows the first result to what it would have given" {
  expect findings([
    "n = input",
    "c = equal n 0",
    "assert n",
    "d = equal n 0",
    "print c",
    "return null",
  ])[0] == "\{0}"
}
