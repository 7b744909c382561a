#!/bin/sh
# Tests the output and exit codes of the built program.
set -eu
. "$(dirname "$0")/helpers.sh"
examples=$(dirname "$0")/../examples

expect_exit 0 "$PROGRAM" "$examples/interlocked.plan"
expect_text out 'Result: PASS'

expect_exit 1 "$PROGRAM" "$examples/columns.plan"
expect_text out 'Cartons: 30 in 3 layers'
expect_text out 'Result: FAIL (separate towers)'

expect_exit 1 "$PROGRAM" "$examples/faulty.plan"
diff "$(dirname "$0")/faulty.out" out

expect_exit 2 "$PROGRAM" missing
expect_text err 'no such file or folder'

expect_exit 0 "$PROGRAM" --help
expect_text out usage

if [ -w /dev/full ]; then
  expect_exit 3 sh -c '"$PROGRAM" "$1" > /dev/full' sh "$examples/interlocked.plan"
  expect_text err 'the report is incomplete'
fi
