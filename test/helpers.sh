# The scripts beside this file source it. Each runs in an empty folder, with the built program's
# path in $PROGRAM.

# Runs a command, saves what it prints in the files out and err, and checks its exit code.
expect_exit() {
  expected_code=$1
  shift
  code=0
  "$@" > out 2> err || code=$?
  if [ "$code" != "$expected_code" ]; then
    echo "$*: expected exit code $expected_code, but got $code: $(cat err)"
    exit 1
  fi
}

expect_text() {
  grep -qF -- "$2" "$1" || { echo "expected '$2' in $1, but got: $(cat "$1")"; exit 1; }
}

# Draws a block of cartons, each with a hole in its middle. The arguments are the cartons across and
# down, their width and depth, and the hole's width and depth.
draw_cartons() {
  awk -v across="$1" -v down="$2" -v width="$3" -v depth="$4" -v hole_width="$5" -v hole_depth="$6" '
    function times(text, n,   out) { while (n-- > 0) out = out text; return out }
    BEGIN {
      end = times("+" times("-", width - 2) "+", across) "\n"
      solid = times("|" times(" ", width - 2) "|", across) "\n"
      beside = times(" ", (width - 2 - hole_width) / 2)
      holed = times("|" beside times("o", hole_width) beside "|", across) "\n"
      above = times(solid, (depth - 2 - hole_depth) / 2)
      printf "%s", times(end above times(holed, hole_depth) above end, down)
    }'
}
