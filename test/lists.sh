#!/bin/sh
# Tests the time that long lists take, when each cell is made on its own line.
set -eu
. "$(dirname "$0")/helpers.sh"

# Makes a list of $1 entries by the records in $2, and looks up each key by the function in $3.
lookups() {
  repeat "$1" "$2"
  repeat "$1" 'x = call find h #'
  echo "return x; function find h k; $3"
}

entry='h = new key:# next:h'
search='label top; branch on h; return null; label on; a = load key h; c = equal a k; branch found c'
lookups 1000 "$entry" "$search; h = load next h; jump top; label found; return h" |
  expect_quick 50 'lookups' 'x {object@1000}'

# A walk should be as cheap however it's written.
expect_quick_walk() {
  lookups "$2" "$entry" "$3" | expect_quick 35 "$1" 'return x'
}

expect_quick_walk 'a recursion' 820 \
  "$search; h = load next h; h = call find h k; return h; label found; return h"
expect_quick_walk 'a walk that carries the last cell along' 850 \
  "$search; last = set h; h = load next h; jump top; label found; return last"
expect_quick_walk 'a walk whose paths merge on the way round' 600 \
  "$search; print a; label found; h = load next h; jump top"
