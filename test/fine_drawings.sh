#!/bin/sh
# Runs the built program on many drawings on a 1 mm grid, each stacked in four ways. The memory that
# such plans take is tested at a smaller scale, in src/memory.tests.
set -eu

# The arguments are the number of drawings, and the side of the hole in the middle of each carton.
plan() {
  awk -v drawings="$1" -v hole="$2" '
    function times(text, n,   out) { while (n-- > 0) out = out text; return out }
    function cartons(count, width, depth,   end, solid, beside, holed, above) {
      end = times("+" times("-", width - 2) "+", count) "\n"
      solid = times("|" times(" ", width - 2) "|", count) "\n"
      beside = times(" ", (width - 2 - hole) / 2)
      holed = times("|" beside times("o", hole) beside "|", count) "\n"
      above = times(solid, (depth - 2 - hole) / 2)
      return end above times(holed, hole) above end
    }
    BEGIN {
      print "pallet 1200 x 1000\nminimum support 75%\ncarton C 400 x 300"
      picture = cartons(4, 300, 400) times(cartons(3, 400, 300), 2)
      for (n = 1; n <= drawings; n++) print "layer " n "\n" picture
      print "stack"
      for (n = 1; n <= drawings; n++) {
        print n ", " n " turned 180, " n " mirrored left-right, " n " mirrored front-back"
      }
    }'
}

# The packhouse's plan. A half turn covers every one of its holes.
code=0
plan 12 30 | "$PROGRAM" > out || code=$?
[ "$code" = 1 ]
grep -qx 'Cartons: 480 in 48 layers' out
grep -qx '  layer 2 blocks 9000 squares open below it' out
grep -qx 'Result: FAIL (no open air channel)' out

# As many such drawings as the limit on squares allows, with the largest holes that fit.
plan 41 298 | "$PROGRAM" > out
grep -qx 'Cartons: 1640 in 164 layers' out
grep -qx 'Result: PASS' out
