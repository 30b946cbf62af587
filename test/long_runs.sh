#!/bin/sh
# Tests that learning from long runs of tests and branches takes seconds, and not minutes.
set -eu
. "$(dirname "$0")/helpers.sh"

# Starts with the records in $2, and runs those in $3 and a branch on c for each index up to $1.
# Each branch has an exit of its own, so nothing merges. The counts below give about 100,000
# records before the exits.
guards() {
  echo "$2"
  repeat "$1" "$3; branch l# c"
  echo 'return null'
  repeat "$1" 'label l#; return t'
}

list='label more; n = input; o = new item:n next:o; branch more n; key = input'

# Each case has to fit all the tests before it.
guards 11111 "$list" 't = load item o; c = less t -#; branch below# c; jump case#
  label below#; return null; label case#; c = equal t #' |
  expect_quick 10 'a switch with a bound before each case' 't {11111}'
guards 33333 "$list" 't = load item o; c = equal t #' |
  expect_quick 10 'a switch on one field' 't {33333}'

# Walks down a list that starts as in $1 and ends in $2. It's safe only because each step is tested.
expect_guarded_walk() {
  guards 33333 "$1" "o = load next o; c = equal o $2" | to_json > "walk_to_$2"
  expect_exit 0 timeout 10 "$PROGRAM" "walk_to_$2"
  expect_exit 1 timeout 10 "$PROGRAM" --no-learning "walk_to_$2"
}

ended="end = new; o = set end; $list"
expect_guarded_walk "$list" null
expect_guarded_walk "$ended" end

# A search, in which one key is compared with thousands of values and is narrowed at each exit.
guards 20000 "$list" 'o = load next o; t = load item o; t = less t 5; c = equal t key' |
  to_json > search
expect_exit 1 timeout 10 "$PROGRAM" search

# A search for a key that may be the sentinel. Each match shows that the key is a cell, which says
# nothing of the earlier values.
guards 11111 "$ended; key = load next o" 'o = load next o; c = equal o key; d = equal c 0
  branch miss# d; t = load next key; assert t; return key; label miss#' | to_json > sentinel_search
expect_exit 1 timeout 10 "$PROGRAM" sentinel_search
expect_text out 'key {object@5}'

# Starts with the records in $2, and runs those in $3 for each index up to $1. They jump to ok# to go
# on. Each step then leaves if n equals $4. There's no merge, and no branch narrows an earlier x.
unrolled_loop() {
  echo "n = input; $2"
  repeat "$1" "$3; return null; label ok#; c = equal n $4; branch done# c"
  echo 'return null'
  repeat "$1" 'label done#; return n'
}

unrolled_loop 25000 '' 'x = input; c = less x n; branch ok# c' '#' |
  expect_quick 15 'an unrolled loop' 'n {25000}'

# A branch that narrows no earlier value should cost little, however many were compared with its
# operand. This tries each way of comparing, on values that come from the records in $3.
expect_quick_comparisons() {
  while read -r prefix tests; do
    unrolled_loop 12000 "$2" "$3; $tests" "$prefix#" |
      expect_quick 15 "$1, with $tests" "n {${prefix}12000}"
  done <<'END'
10   c = less x n; branch ok# c
10   c = less n x; c = equal c 0; branch ok# c
10   c = less x n; branch below# c; return null; label below#; branch ok# x
-10  c = less n x; branch ok# c
-10  c = less x n; c = equal c 0; branch ok# c
10   c = equal x n; c = equal c 0; branch ok# c
END
}

expect_quick_comparisons 'inputs' '' 'x = input'
expect_quick_comparisons 'nonzero inputs' '' 'x = input; branch set# x; return null; label set#'
expect_quick_comparisons 'inputs above a limit' 'low = input' \
  'x = input; c = less low x; branch above# c; return null; label above#'
expect_quick_comparisons 'listed integers' \
  'two = set 1; g = input; branch got g; two = set 2; label got' 'x = add two #'

next='x = load item o; o = load next o; branch cell# o; return null; label cell#'
expect_quick_comparisons 'nonzero items' \
  'label more; x = input; branch keep x; return 0; label keep; o = new item:x next:o
   g = input; branch more g' "$next"

# The list's cells have the tag -1, or one of eight that are written as in $1.
tagged_list() {
  echo 'label more; o = new item:-1 next:o'
  repeat 8 "g = input; branch skip# g; o = new item:$1 next:o; label skip#"
  echo 'g = input; branch more g'
}

expect_quick_comparisons 'nine tags' "$(tagged_list '#')" "$next"

# Here n goes through the gaps between the tags.
unrolled_loop 12000 "$(tagged_list '#00000')" "$next; c = equal x n; c = equal c 0; branch ok# c" '#' |
  expect_quick 15 'tags that are far apart' 'n {12000}'
