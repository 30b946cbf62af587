#!/bin/sh
# Tests that chains of class tests, and other repeats of a load, take seconds and not minutes.
set -eu
. "$(dirname "$0")/helpers.sh"

# Makes $1 class objects, and leaves `o` as an object from any of as many lines, with the fields in
# $2. Then it tests `o` against each class by the records in $3.
class_tests() {
  repeat "$1" 'K# = new'
  echo 'z = input'
  repeat "$1" 'c = equal z #; branch make# c'
  echo 'return 0'
  repeat "$1" "label make#; o = new $2; jump go"
  echo 'label go'
  repeat "$1" "$3; branch is# c"
  echo 'return 0'
  repeat "$1" 'label is#; return o'
}

class_tests 2000 'cls:K#' 'k = load cls o; c = equal k K#' |
  expect_quick 15 'a chain of class tests' 'o {object@12001}'

# Loading a field again should cost little more than the first load, whatever the field holds, and
# whatever has happened to the objects in between.
while read -r fields tests; do
  class_tests 1500 "$(echo "$fields" | tr , ' ')" "$tests" |
    expect_quick 15 "repeats of $tests" 'o {object@9001}'
done <<'END'
cls:K#         k = load cls o; c = equal K# k
cls:K#         p = set o; k = load cls p; k = load cls o; c = equal k K#
cls:K#,size:#  s = load size o; k = load cls o; c = equal k K#
cls:K#         k = load cls o; store seen K# 1; c = equal k K#
cls:K#         k = load cls o; store cls K# 1; c = equal k K#
cls:K#         k = load cls o; x = new cls:k; c = equal k K#
tag:#          t = load tag o; c = equal t #
tag:#          t = load tag o; c = less t #; branch low# c; c = equal t #; jump on#; label low#; return 0; label on#
END

# Each step also narrows the field of another object that `o` may be, so no two repeats read alike.
{
  echo 'n = input'
  repeat 1500 'K# = new item:n'
  repeat 1500 'c = equal n #; branch make# c'
  echo 'return 0'
  repeat 1500 'label make#; o = set K#; jump go'
  echo 'label go; t = load item o'
  repeat 1500 'x = load item K#; branch on# x; return 0; label on#; t = load item o; c = equal t #; branch is# c'
  echo 'return 0'
  repeat 1500 'label is#; return t'
} | expect_quick 15 'repeats of a field that keeps being narrowed' 't {1500}'
