#!/bin/sh
# Tests that learning from long runs of tests and branches takes seconds, and not minutes.
set -eu
. "$(dirname "$0")/helpers.sh"

# Makes $1 class objects, and leaves `o` as an object from any of as many lines, with the fields in
# $2. Then it tests `o` against each class by the records in $3.
class_tests() {
  repeat "$1" 'K# = new'
  echo 'z = input'
  repeat "$1" 'c = equal z #; branch make# c'
  echo 'return 0'
  repeat "$1" "label make#; o = new $2; jump go"
  echo 'label go'
  repeat "$1" "$3; branch is# c"
  echo 'return 0'
  repeat "$1" 'label is#; return o'
}

class_tests 2000 'cls:K#' 'k = load cls o; c = equal k K#' |
  expect_quick 15 'a chain of class tests' 'o {object@12001}'

# Loading a field again should cost little more than the first load, whatever the field holds, and
# whatever has happened to the objects in between.
while read -r fields tests; do
  class_tests 1500 "$(echo "$fields" | tr , ' ')" "$tests" |
    expect_quick 15 "repeats of $tests" 'o {object@9001}'
done <<'END'
cls:K#         k = load cls o; c = equal K# k
cls:K#         p = set o; k = load cls p; k = load cls o; c = equal k K#
cls:K#,size:#  s = load size o; k = load cls o; c = equal k K#
cls:K#         k = load cls o; store seen K# 1; c = equal k K#
cls:K#         k = load cls o; store cls K# 1; c = equal k K#
cls:K#         k = load cls o; x = new cls:k; c = equal k K#
tag:#          t = load tag o; c = equal t #
tag:#          t = load tag o; c = less t #; branch low# c; c = equal t #; jump on#; label low#; return 0; label on#
END

# Each step also narrows the field of another object that `o` may be, so no two repeats read alike.
{
  echo 'n = input'
  repeat 1500 'K# = new item:n'
  repeat 1500 'c = equal n #; branch make# c'
  echo 'return 0'
  repeat 1500 'label make#; o = set K#; jump go'
  echo 'label go; t = load item o'
  repeat 1500 'x = load item K#; branch on# x; return 0; label on#; t = load item o; c = equal t #; branch is# c'
  echo 'return 0'
  repeat 1500 'label is#; return t'
} | expect_quick 15 'repeats of a field that keeps being narrowed' 't {1500}'

# Starts with the records in $2, and runs those in $3 for each index up to $1. They jump to ok# to go
# on. Each step then leaves if n equals $4. There's no merge, and no branch narrows an earlier x.
unrolled_loop() {
  echo "n = input; $2"
  repeat "$1" "$3; return null; label ok#; c = equal n $4; branch done# c"
  echo 'return null'
  repeat "$1" 'label done#; return n'
}

unrolled_loop 25000 '' 'x = input; c = less x n; branch ok# c' '#' |
  expect_quick 15 'an unrolled loop' 'n {25000}'

# A branch that narrows no earlier value should cost little, however many were compared with its
# operand. This tries each way of comparing, on values that come from the records in $3.
expect_quick_comparisons() {
  while read -r prefix tests; do
    unrolled_loop 12000 "$2" "$3; $tests" "$prefix#" |
      expect_quick 15 "$1, with $tests" "n {${prefix}12000}"
  done <<'END'
10   c = less x n; branch ok# c
10   c = less n x; c = equal c 0; branch ok# c
10   c = less x n; branch below# c; return null; label below#; branch ok# x
-10  c = less n x; branch ok# c
-10  c = less x n; c = equal c 0; branch ok# c
10   c = equal x n; c = equal c 0; branch ok# c
END
}

expect_quick_comparisons 'inputs' '' 'x = input'
expect_quick_comparisons 'nonzero inputs' '' 'x = input; branch set# x; return null; label set#'
expect_quick_comparisons 'inputs above a limit' 'low = input' \
  'x = input; c = less low x; branch above# c; return null; label above#'
expect_quick_comparisons 'listed integers' \
  'two = set 1; g = input; branch got g; two = set 2; label got' 'x = add two #'

next='x = load item o; o = load next o; branch cell# o; return null; label cell#'
expect_quick_comparisons 'nonzero items' \
  'label more; x = input; branch keep x; return 0; label keep; o = new item:x next:o
   g = input; branch more g' "$next"

# The list's cells have the tag -1, or one of eight that are written as in $1.
tagged_list() {
  echo 'label more; o = new item:-1 next:o'
  repeat 8 "g = input; branch skip# g; o = new item:$1 next:o; label skip#"
  echo 'g = input; branch more g'
}

expect_quick_comparisons 'nine tags' "$(tagged_list '#')" "$next"

# Here n goes through the gaps between the tags.
unrolled_loop 12000 "$(tagged_list '#00000')" "$next; c = equal x n; c = equal c 0; branch ok# c" '#' |
  expect_quick 15 'tags that are far apart' 'n {12000}'
