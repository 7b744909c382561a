#!/bin/sh
# Runs the built program on plans far larger than a packhouse's: a 1 mm grid, and very tall stacks.
set -eu

# Prints a plan in which cartons fill all but the last row and column, so a half turn shifts them.
# The arguments are the cartons across and down, their width and depth, and the pairs of layers.
plan() {
  awk -v across="$1" -v down="$2" -v width="$3" -v depth="$4" -v pairs="$5" '
    function times(text, n,   out) { while (n-- > 0) out = out text; return out }
    BEGIN {
      print "pallet", across * width + 1, "x", down * depth + 1
      print "minimum support 50%\ncarton C", width, "x", depth, "\nlayer A"
      end = times("+" times("-", width - 2) "+", across) ".\n"
      middle = times("|" times("o", width - 2) "|", across) ".\n"
      print times(end times(middle, depth - 2) end, down) times(".", across * width + 1)
      print "\nstack\nrepeat " pairs ": A, A turned 180"
    }'
}

# The most layers that are allowed on a 1 mm grid.
plan 3 4 400 250 83 | "$PROGRAM" > out
grep -qx 'Cartons: 1992 in 166 layers' out
grep -qx 'Air channels: 14 open from bottom to top' out  # one for each carton, and two bare corners
grep -qx 'Result: PASS' out

plan 3 2 4 5 50000 | "$PROGRAM" --detail > out
grep -qx 'Cartons: 600000 in 100000 layers' out
[ "$(grep -c 'rests on' out)" = 600000 ]
grep -qx 'Result: PASS' out

# The tallest stack that's allowed, and a mistyped repeat of a layer with several cartons.
plan 1 1 4 4 500000 | "$PROGRAM" > out
grep -qx 'Cartons: 1000000 in 1000000 layers' out

# The finest grid and the tallest stack again, with every carton short of air.
short_of_air() {
  code=0
  { echo 'minimum air 100%'; plan "$@"; } | "$PROGRAM" > out || code=$?
  [ "$code" = 1 ]
  grep -qx 'Result: FAIL (too little air)' out
}

short_of_air 3 4 400 250 83
grep -qx 'Carton air: 1992 cartons with too little' out
[ "$(grep -c 'needs 100000$' out)" = 24 ]

short_of_air 1 1 4 4 500000
grep -qx 'Carton air: 1000000 cartons with too little' out
grep -q ' 999998, 1000000: 1 of 16 squares (6%), needs 16$' out

code=0
plan 3 2 4 5 40000000 | "$PROGRAM" > out 2> err || code=$?
[ "$code" = 2 ]
[ ! -s out ]
grep -q 'line 18: the stack has more than 1000000 cartons' err
