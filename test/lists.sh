#!/bin/sh
# Tests the time that long lists take, when each cell is made on its own line.
set -eu
. "$(dirname "$0")/shorthand.sh"

# Makes a list of $1 entries by the records in $2, and looks up each key by the function in $3.
lookups() {
  repeat "$1" "$2"
  repeat "$1" 'x = call find h #'
  echo "return x; function find h k; $3"
}

entry='h = new key:# next:h'
search='label top; branch on h; return null; label on; a = load key h; c = equal a k; branch found c'
lookups 1000 "$entry" "$search; h = load next h; jump top; label found; return h" |
  expect_quick 50 'lookups' 'x {object@1000}'
