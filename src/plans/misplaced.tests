import ./helpers { plan, refusal, refusal_of }

const comes_before_stack = "declarations and drawings come before `stack`"

const two_drawings: List<Text> = [
  "pallet 4 x 2",
  "minimum support 75% for small",
  "carton small 2 x 2",
  "layer A",
  "  ++..",
  "  ++..",
  "",
  "layer B",
  "  ..++",
  "  ..++",
  "stack",
  "  repeat 2: A",
  "  B",
  "",
]

test "the first misplaced line is named, wherever it is and whatever else the plan lacks" {
  // Turning lines into comments leaves something missing, undeclared, not drawn or too shallow.
  (from, to) = each((0, 0), (0, 1), (1, 2), (2, 3), (0, 3), (5, 6), (7, 10), (11, 13), (10, 14))
  var lines = copy two_drawings
  for left_out in from..to { lines[left_out] = "#" }

  at = each(4, 5, 6, 8, 9, 10, 11, 12, 13, 14)
  is_in_list = at > 10
  heading = if is_in_list { 10 } else if at > 7 { 7 } else { 3 }
  if lines[heading] == "#" { return }

  misplaced = each("pallet 4 x 2", "  minimum air 5%", "\tcarton\tsmall 2 x 2", "layer B", "layer")
  lines.insert(at, misplaced)
  lines.push(each("", "minimum support 1%"))
  reason = if is_in_list { comes_before_stack } else { "a drawing ends at a blank line" }
  expect refusal_of(lines.join("\n")).starts_with("line {at + 1}: {reason}")
}

test "a line of the list can start with a keyword exactly when a layer of that name is drawn" {
  keywords = ["pallet", "minimum", "carton", "layer"]
  (drawn, listed) = (keywords[each(0..4)], keywords[each(0..4)])
  text = plan.replace("layer A", "layer {drawn}").replace("  A", listed + each("", " turned 180"))
  expected = if listed == drawn { "accepted" } else { "line 10: {comes_before_stack}" }
  expect refusal_of(text) == expected
}

test "only a whole first word makes a line misplaced" {
  name = each("layers", "Carton", "pallet-2")
  expect refusal("  A", name) == "line 10: no layer called {name} is drawn"
  expect refusal("  A", "A, carton") == "line 10: no layer called carton is drawn"
}

test "a repeat that's begun with `layer` is a misplaced line" {
  expect refusal("  A", "layer 2: A") == "line 10: {comes_before_stack}"
}
