#!/bin/sh
# Tests the output and exit codes of the built program, $PROGRAM.
set -eu
. "$(dirname "$0")/helpers.sh"

echo '{"op":"return","value":7}' > in
expect_exit 0 "$PROGRAM" in
expect_text out 'return 7'

expect_exit 2 "$PROGRAM" missing
expect_text err 'no such file or folder'

expect_exit 0 "$PROGRAM" --help
expect_text out usage

if [ -w /dev/full ]; then
  expect_exit 4 sh -c '"$PROGRAM" in > /dev/full'
  expect_text err 'the output is incomplete'
fi
