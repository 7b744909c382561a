import ../plans
import ./helpers { refusal }

test "a mistake in a drawing is placed by its line and column in the file" {
  expect refusal("++..\n\n", "# a comment\n  ++.x\n\n")
    == "line 8, column 6: a drawing can only have the marks + - | o . and spaces"
  expect refusal("4 x 2\nminimum", "4 x 3\nminimum")
    .starts_with("line 5: this drawing is 2 deep, but the pallet is 3 deep")
  expect refusal("++", "..") == "line 5: this layer has no cartons"
  expect refusal("stack", "layer unused\n+-+.\n+-+.\n\nstack")
    == "line 10, column 1: this outline is 3 x 2, which isn't a declared size"
}

test "no row of a drawing is ignored" {
  expect refusal("++..\n\n", "++..\n  ..++\n\n")
    .starts_with("line 5: this drawing is 3 deep, but the pallet is 2 deep")
  expect refusal("\n\n", "\n\n  ..++\n\n").starts_with("line 9: expected pallet, minimum, carton")
}

test "a carton that's drawn over the pallet's edge isn't moved back onto it" {
  overhanging = """
    pallet 3 x 4
    minimum support 75%
    carton small 2 x 2
    layer A
      ++.
      ++.
        ++.
        ++.

    stack
      A
    """
  expect plans.parse(overhanging) fails PlanError { line: some(7), .. }
}

test "a drawing is read exactly when its rows line up, whatever their indent" {
  indents = ["", " ", "  ", "    ", "\t", "\t\t", " \t", "\t "]
  (top, middle, bottom) = (indents[each(0..8)], indents[each(0..8)], indents[each(0..8)])
  text = "pallet 3 x 3\nminimum support 75%\ncarton c 3 x 3\nlayer A\n"
    + "{top}+-+\n{middle}|o|\n{bottom}+-+\n\nstack\nA"
  if middle != top {
    expect plans.parse(text) fails PlanError { line: some(6), .. }
  } else if bottom != top {
    expect plans.parse(text) fails PlanError { line: some(7), .. }
  } else {
    expect drawing.draw(plans.parse(text).stack[0].layer) == ["+-+", "|o|", "+-+"]
  }
}
