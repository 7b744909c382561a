// Plans with a mistake in a drawing.
import server/scenarios
import ./helpers { columns, expect_refusal }

test "an outline of no declared size is refused at its line and column" with scenarios {
  expect_refusal(
    columns.replace("4 x 3", "4 x 4"),
    "line 7, column 3: this outline is 3 x 4, which isn't a declared size",
  )
}
