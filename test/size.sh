#!/bin/sh
# Runs the built program on plans far larger than a packhouse's: a 1 mm grid, and very tall stacks.
set -eu
. "$(dirname "$0")/helpers.sh"

# Prints a plan in which cartons fill all but the last row and column, so a half turn shifts them.
# The arguments are the cartons across and down, their width and depth, and the pairs of layers.
plan() {
  across=$1 down=$2 width=$3 depth=$4 pairs=$5
  pallet_width=$((across * width + 1))
  echo "pallet $pallet_width x $((down * depth + 1))"
  printf 'minimum support 50%%\ncarton C %s x %s\nlayer A\n' "$width" "$depth"
  draw_cartons "$across" "$down" "$width" "$depth" $((width - 2)) $((depth - 2)) | sed 's/$/./'
  printf "%${pallet_width}s\n" '' | tr ' ' .
  printf '\nstack\nrepeat %s: A, A turned 180\n' "$pairs"
}

# The most layers that are allowed on a 1 mm grid.
plan 3 4 400 250 83 | expect_exit 0 "$PROGRAM"
grep -qx 'Cartons: 1992 in 166 layers' out
grep -qx 'Air channels: 14 open from bottom to top' out  # one for each carton, and two bare corners
grep -qx 'Result: PASS' out

plan 3 2 4 5 50000 | expect_exit 0 "$PROGRAM" --detail
grep -qx 'Cartons: 600000 in 100000 layers' out
[ "$(grep -c 'rests on' out)" = 600000 ]
grep -qx 'Result: PASS' out

# The tallest stack that's allowed, and a mistyped repeat of a layer with several cartons.
plan 1 1 4 4 500000 | expect_exit 0 "$PROGRAM"
grep -qx 'Cartons: 1000000 in 1000000 layers' out

# The finest grid and the tallest stack again, with every carton short of air.
short_of_air() {
  { echo 'minimum air 100%'; plan "$@"; } | expect_exit 1 "$PROGRAM"
  grep -qx 'Result: FAIL (too little air)' out
}

short_of_air 3 4 400 250 83
grep -qx 'Carton air: 1992 cartons with too little' out
[ "$(grep -c 'needs 100000$' out)" = 24 ]

short_of_air 1 1 4 4 500000
grep -qx 'Carton air: 1000000 cartons with too little' out
grep -q ' 999998, 1000000: 1 of 16 squares (6%), needs 16$' out

plan 3 2 4 5 40000000 | expect_exit 2 "$PROGRAM"
[ ! -s out ]
grep -q 'line 18: the stack has more than 1000000 cartons' err
