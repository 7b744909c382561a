#!/bin/sh
# Runs the built program on many drawings on a 1 mm grid, each stacked in four ways. The memory that
# such plans take is tested at a smaller scale, in src/memory.tests.
set -eu
. "$(dirname "$0")/helpers.sh"

# The arguments are the number of drawings, and the side of the hole in the middle of each carton.
plan() {
  picture=$(draw_cartons 4 1 300 400 "$2" "$2"; draw_cartons 3 2 400 300 "$2" "$2")
  printf 'pallet 1200 x 1000\nminimum support 75%%\ncarton C 400 x 300\n'
  for name in $(seq "$1"); do printf 'layer %s\n%s\n\n' "$name" "$picture"; done
  echo stack
  for name in $(seq "$1"); do
    echo "$name, $name turned 180, $name mirrored left-right, $name mirrored front-back"
  done
}

# The packhouse's plan. A half turn covers every one of its holes.
plan 12 30 | expect_exit 1 "$PROGRAM"
grep -qx 'Cartons: 480 in 48 layers' out
grep -qx '  layer 2 blocks 9000 squares open below it' out
grep -qx 'Result: FAIL (no open air channel)' out

# As many such drawings as the limit on squares allows, with the largest holes that fit.
plan 41 298 | expect_exit 0 "$PROGRAM"
grep -qx 'Cartons: 1640 in 164 layers' out
grep -qx 'Result: PASS' out
