// Plans with a mistake in a drawing.
import server/scenarios
import ./helpers { columns, expect_refusal, two_trays }

test "an outline of no declared size is refused at its line and column" with scenarios {
  expect_refusal(
    columns.replace("4 x 3", "4 x 4"),
    "line 7, column 3: this outline is 3 x 4, which isn't a declared size",
  )
}

test "an outline of no declared size is refused, though the one before it is right" with scenarios {
  expect_refusal(
    two_trays("A, A turned 180", last_rows: "  .+-+.\n  .+o+."),
    "line 8, column 4: this outline is 3 x 2, which isn't a declared size",
  )
}

test "a row that's indented further than the others is refused" with scenarios {
  expect_refusal(
    two_trays("A, A turned 180", last_rows: "   +--+.\n  +oo+."),
    "line 8: this row isn't indented just like the drawing's first row. "
      + "Draw '.' where there's no carton",
  )
}
