import ./plans/helpers { plan, refusal }

test "a plan gives its pallet, its minimum, its sizes and its stack" {
  parsed = parse(plan + "\n\nA")
  expect parsed.pallet == Pallet { width: 4, depth: 2 }
  expect parsed.minimum_support == Minimums { for_all: 75 }
  expect parsed.sizes.map(size => size.name) == ["small", "long"]
  expect parsed.stack.map(stacked => (stacked.label, stacked.layer.cartons.size))
    == [("A", 1), ("A", 1)]
}

test "the list starts at the first line that's just `stack`" {
  expect refusal("stack", "stack A").starts_with("line 9: expected pallet, minimum, carton")
  expect refusal("  A", "A\nstack\nA") == "line 11: no layer called stack is drawn"
}

test "a missing or unknown part is named" {
  expect refusal("support 75%", "air 75%") == "the plan needs a line like `minimum support 75%`"
  expect refusal("pallet 4 x 2", "") == "the plan needs a line like `pallet 12 x 10`"
  expect refusal("minimum support 75%", "") == "the plan needs a line like `minimum support 75%`"
  expect refusal("stack\n  A", "") == "the plan needs a `stack` line and a list"
  expect refusal("stack\n  A", "stack") == "line 9: the stacking list is empty"
  expect refusal("stack\n  A", "stack\nB") == "line 10: no layer called B is drawn"
  expect refusal("carton long", "box long").starts_with("line 4: expected pallet, minimum, carton")
  expect refusal("long", each("a,b", "a:b", "a\u{1b}b"))
    == "line 4: a name can't have a comma, a colon or a control character"
}
