#!/bin/sh
# Tests that to_json gives the built program the records that the other scripts mean.
set -eu
. "$(dirname "$0")/helpers.sh"

to_json > program <<'END'
a = input; b = set -7; b = add b 1; b = sub b 2; b = mul b 3; b = div b 4; c = less a b
c = equal c null; o = new; o = new item:b next:o; store item o 5; x = load item o; assert x
branch on c; jump on; label on; print x; x = call first x null; return x
function first p q; return p
END
expect_exit 0 "$PROGRAM" program
for instruction in 'a = input' 'b = -7' 'b = b + 1' 'b = b - 2' 'b = b * 3' 'b = b / 4' \
  'c = a < b' 'c = c == null' 'o = new()' 'o = new(item: b, next: o)' 'o.item = 5' 'x = o.item' \
  'assert x' 'if c jump to 17' '15  jump to 17' 'print x' 'x = first(x, null)' 'return x' \
  'function first(p, q)'; do
  expect_text out "$instruction"
done

for mistake in 'x = mod 7 2' 'x = add 1' 'x = add 1 2 3' 'x = load item o 5'; do
  echo "$mistake" | expect_exit 1 to_json
done
