#!/bin/sh
# Tests large programs that make many calls, with a depth and without one.
set -eu
. "$(dirname "$0")/helpers.sh"

# 30,000 calls of one factory, in 90,000 records. Each object dies before the next is made.
{
  repeat 30000 'b = call box #; n = load item b; n = div 1 n'
  echo 'return null; function box item; made = new; store item made item; return made'
} | to_json > factory
expect_exit 0 "$PROGRAM" factory
expect_text out 'b {object@90003} -> n {30000}'
expect_text out 'False warnings that collection eliminated: 29999'
expect_text out 'Stored states: 60001 '
expect_exit 0 timeout 30 "$PROGRAM" --call-depth 0 factory
expect_text out 'b {object@90003} -> n {any integer but 0}'
expect_text out 'Stored states: 30002 '

# Each of 40 functions calls the next twice, so there are a trillion chains of calls.
{
  repeat 40 'call f#; call f#; return null; function f#'
  echo 'return null'
} | to_json > chains
expect_exit 3 "$PROGRAM" chains
expect_text out 'state limit of 100000'
expect_text out 'nothing is known to be safe. Try a larger --max-states or a smaller --call-depth.'
expect_exit 0 "$PROGRAM" --call-depth 1 chains
expect_text out 'Stored states: 239 (239 without collection)'

# Each of 100 functions calls five of the next ten, and holds an object of its own while it does.
{
  echo 'call f1 null; return null'
  for caller in $(seq 100); do
    echo "function f$caller a; b = new next:a"
    for call in $(seq 5); do
      callee=$((caller + 1 + (caller * 7 + call * 3) % 10))
      if [ "$callee" -le 100 ]; then echo "call f$callee b"; fi
    done
    echo 'return b'
  done
} | to_json > layers
expect_exit 0 timeout 30 "$PROGRAM" --call-depth 1 layers
expect_text out 'no run of this program can go wrong'

# Objects from 4,000 lines are passed to one function, which returns each to all of its callers.
{
  repeat 4000 'b = new; call same b'
  echo 'return null; function same item; return item'
} | to_json > callers
expect_exit 0 timeout 30 "$PROGRAM" --call-depth 0 callers
expect_text out 'Stored states: 4002 '
