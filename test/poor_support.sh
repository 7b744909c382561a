#!/bin/sh
# Runs the built program on the tallest stack that's allowed, with every carton but the bottom one
# under its own size's minimum support.
set -eu
. "$(dirname "$0")/helpers.sh"

expect_exit 1 "$PROGRAM" <<PLAN
pallet 5 x 5
minimum support 50%
minimum support 90% for C
carton C 4 x 4

layer A
  +--+.
  |oo|.
  |oo|.
  +--+.
  .....

stack
  repeat 500000: A, A turned 180
PLAN

grep -qx 'Support: 999999 cartons with too little' out
[ "$(grep -c '9 of 16 squares (56%), needs 15$' out)" = 999999 ]
grep -qx 'Result: FAIL (poor support)' out
