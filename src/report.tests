import ./findings
import ./plans

const declarations = "carton small 2 x 2\ncarton long 3 x 2\n"

// Examines a stack of drawings, which are given from the bottom up.
fn examined(
  drawings: List<List<Text>>,
  air_lines: Str = "",
  support_lines: Str = "minimum support 67%",
) -> Findings {
  var text = "pallet {drawings[0][0].size} x {drawings[0].size}\n{declarations}"
    + "{support_lines}\n{air_lines}\n"
  var list = ""
  for index, rows in drawings {
    text.add("layer L{index + 1}\n{rows.join("\n")}\n\n")
    list.add("L{index + 1}\n")
  }

  findings.examine(plans.parse("{text}stack\n{list}"))
}

test "cartons are counted by size and by layer" {
  found = examined([["++++.", "++++."], [".+-+.", ".+-+."]])
  expect cartons_section(found.plan) == """
    Cartons: 3 in 2 layers
      small  2 x 2  2
      long   3 x 2  1

    """
  expect layers_section(found) == """
    Layers, from the bottom up:
      Layer  Pattern  Cartons  Least support  Bridging
          1  L1             2           100%         0
          2  L2             1           100%         1

    """
  expect support_section(found) == "Support: every carton has at least 67%\n"
  expect result_section(found) == "Result: PASS\n"
}

test "a poorly supported carton is named, and its percentage is rounded down" {
  found = examined([["++++.", "++++."], ["..+-+", "..+-+"], ["++...", "++..."]])
  expect support_section(found) == """
    Support: 2 cartons with less than 67%
      layer 2, long at row 1, column 3: 4 of 6 squares (66%), needs 5
      layer 3, small at row 1, column 1: 0 of 4 squares (0%), needs 3

    """
  expect result_section(found)
    == "Result: FAIL (poor support, separate towers, no open air channel)\n"
}

// One long carton with two thirds of its squares supported.
fn two_thirds_on(support_lines: Str) -> Text {
  support_section(examined([["++.", "++."], ["+-+", "+-+"]], support_lines: support_lines))
}

test "a size's own minimum support replaces the one for all sizes, up or down" {
  enough = "Support: every carton has enough\n"
  expect two_thirds_on("minimum support 100%\nminimum support 66% for long") == enough
  expect two_thirds_on("minimum support 100% for small") == enough
  expect two_thirds_on(
    each(
      "minimum support 67% for long\nminimum support 0%",
      "minimum support 67%\nminimum support 0% for small",
    )
  ) == """
    Support: 1 carton with too little
      layer 2, long at row 1, column 1: 4 of 6 squares (66%), needs 5

    """
}

const no_minimum_for_small: List<Text> = [
  "minimum support 0%",
  "minimum support 50%\nminimum support 0% for small",
  "minimum support 50% for long",
]

// The top carton ties the loose one to the rest, so the stack has no other fault.
test "a carton that hangs in the air fails the stack, even with a minimum of 0% or none" {
  found = examined(
    [["++...", "++..."], ["++++.", "++++."], [".+-+.", ".+-+."]],
    support_lines: no_minimum_for_small[each(0..3)],
  )
  expect support_section(found) == """
    Support: 1 carton with too little
      layer 2, small at row 1, column 3: 0 of 4 squares (0%), needs 1

    """
  expect result_section(found) == "Result: FAIL (poor support)\n"
}

test "with a minimum of 0% or none, one square is enough" {
  drawings: List<List<Text>> = [["++.", "++.", "..."], ["...", ".++", ".++"]]
  expect examined(drawings, support_lines: no_minimum_for_small[each(0..3)]).passes()
}

test "each tower is placed, and fails the stack" {
  found = examined([["++++++", "++++++"], [".++...", ".++..."]])
  expect towers_section(found) == """
    Towers: 2 that nothing ties together
      rows 1-2, columns 1-4: 3 cartons in layers 1-2
      rows 1-2, columns 5-6: 1 carton in layer 1

    """
  expect result_section(found) == "Result: FAIL (separate towers, no open air channel)\n"
}

test "columns on an interlocked base get a note, and still pass" {
  three: List<Text> = ["++++++.", "++++++."]
  found = examined([["+-++-+.", "+-++-+."], three, three])
  expect towers_section(found)
    == "Towers: none\n  note: no carton above layer 2 bridges, so the top isn't tied\n"
  expect result_section(found) == "Result: PASS\n"
}

test "open channels are listed, and so are the layers that block the others" {
  found = examined([["+o+.", "+o+."], ["+o+.", "+-+."]])
  expect air_section(found) == """
    Air channels: 2 open from bottom to top
      row 1, column 2: 1 square through vent holes
      rows 1-2, column 4: 2 squares over bare pallet
      layer 2 blocks 1 square open below it

    """
  expect air_map_section(found).ends_with(":\n  #o#o\n  #x#o\n")
}

test "a stack with no open channel fails" {
  found = examined([["+o+", "+-+"], ["+-+", "+o+"]])
  expect air_section(found).starts_with("Air channels: none open from bottom to top\n")
  expect result_section(found) == "Result: FAIL (no open air channel)\n"
}

test "cartons that no air reaches get a note, and still pass" {
  found = examined([["+o+++.", "+-+++."]])
  expect air_section(found).ends_with(" over bare pallet\n  note: no air reaches 1 carton\n")
  expect result_section(found) == "Result: PASS\n"
}

test "the detail draws a layer, and says what each carton rests on" {
  found = examined([["++++...", "++++..."], [".+o+.++", ".+-+.++"]])
  expect detail_section(found, 0).ends_with("  small at row 1, column 3 rests on the pallet\n")
  expect detail_section(found, 1) == """
    Layer 2, L2:
      .+o+.++
      .+-+.++
      long at row 1, column 2 rests on 6 of 6 squares (100%)
        2 on small at row 1, column 1
        4 on small at row 1, column 3
      small at row 1, column 6 rests on 0 of 4 squares (0%)

    """
}

test "any minimum air shows every carton's air, in place of the note" {
  air_line = each("minimum air 0%", "minimum air 0% for long")
  found = examined([["+o+++", "+o+++"], ["+o+..", "+-+.."]], air_line)
  expect layers_section(found) == """
    Layers, from the bottom up:
      Layer  Pattern  Cartons  Least support  Bridging  Least air
          1  L1             2           100%         0         0%
          2  L2             1           100%         0        16%

    """
  expect not air_section(found).contains("note")
  expect detail_section(found, 0).ends_with(" the pallet\n    air: 0 of 4 squares (0%)\n")
  expect detail_section(found, 1)
    .ends_with("    6 on long at row 1, column 1\n    air: 1 of 6 squares (16%)\n")
}

// One carton with a sixth of its squares in an open channel.
fn sixth_passes(air_lines: Str) -> Bool { examined([["+o+", "+-+"]], air_lines).passes() }

test "a size's own minimum air replaces the one for all sizes, up or down" {
  expect sixth_passes("minimum air 16%") and not sixth_passes("minimum air 17%")
  expect sixth_passes("minimum air 17%\nminimum air 16% for long")
  expect sixth_passes("minimum air 0% for long\nminimum air 100%")
  expect not sixth_passes("minimum air 17% for long\nminimum air 0%")
  expect sixth_passes("minimum air 100% for small")
}

test "cartons share a line if they're alike as stacked, whichever drawing they came from" {
  found = findings.examine(plans.parse("""
    pallet 4 x 2
    minimum support 1%
    minimum air 26%
    carton tray 4 x 2
    layer A
      +oo+
      +o-+

    layer B
      +-o+
      +oo+

    stack
      A, B turned 180, A, B, A, B, B turned 180
    """))
  expect carton_air_section(found).lines().filter(line => not line.starts_with("    ")) == [
    "Carton air: 7 cartons with too little",
    "  tray at row 1, column 1 in layers 1-3, 5, 7: 2 of 8 squares (25%), needs 3",
    "  tray at row 1, column 1 in layers 4, 6: 2 of 8 squares (25%), needs 3",
  ]
  expect result_section(found) == "Result: FAIL (too little air)\n"
}

test "each blocked hole is put down to the lowest layer that blocks it, from the bottom up" {
  found =
    examined([["+o+", "+-+"], ["+o+", "+o+"], ["+-+", "+-+"], ["+-+", "+-+"]], "minimum air 33%")
  expect carton_air_section(found) == """
    Carton air: 4 cartons with too little
      long at row 1, column 1 in layer 1: 0 of 6 squares (0%), needs 2
        too few holes: 1 square
        layer 3 blocks 1 square
      long at row 1, column 1 in layer 2: 0 of 6 squares (0%), needs 2
        layer 1 blocks 1 square
        layer 3 blocks 1 square
      long at row 1, column 1 in layers 3-4: 0 of 6 squares (0%), needs 2
        too few holes: 0 squares

    """
}
