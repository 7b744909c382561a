// Plans with a declaration or a drawing in the wrong place.
import server/scenarios
import ./helpers { declarations, expect_refusal, layer_called }

const ends_at_blank_line = "a drawing ends at a blank line, so put one before this line"
const comes_before_stack = "declarations and drawings come before `stack`"

test "a declaration straight under a drawing is named, and isn't called missing" with scenarios {
  (minimum, misplaced, line) = each(
    ("", "minimum support 75%", 15),
    ("minimum support 90% for half\n", "carton half 3 x 2", 16),
  )
  expect_refusal(
    "pallet 12 x 10\n{minimum}carton A15C 4 x 3\n\n{layer_called("A")}{misplaced}\n\n"
      + "stack\n  A, A turned 180\n",
    "line {line}: {ends_at_blank_line}",
  )
}

test "a declaration after the stacking list is named, and isn't called missing" with scenarios {
  expect_refusal(
    "pallet 12 x 10\ncarton A15C 4 x 3\n\n{layer_called("A")}\n"
      + "stack\n  A, A turned 180\n\nminimum support 75%\n",
    "line 19: {comes_before_stack}",
  )
}

test "a drawing after the stacking list is named, and isn't called missing" with scenarios {
  expect_refusal(
    "{declarations}{layer_called("A")}\nstack\n  A, B turned 180\n\n{layer_called("B")}",
    "line 20: {comes_before_stack}",
  )
}
