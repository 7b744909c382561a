// Plans that hold each size of carton to its minimum support.
import server/scenarios
import ./helpers { expect_refusal, expect_report }

fn trays_and_a_half(minimums: Str) -> Text {
  """
    pallet 9 x 6
    {minimums}
    carton tray 4 x 3
    carton half 3 x 2

    layer A
      +--+.+--+
      |oo|.|oo|
      +--+.+--+
      +--+.+--+
      |oo|.|oo|
      +--+.+--+

    layer B
      ...+-+...
      ...+-+...
      ..+--+...
      ..|oo|...
      ..+--+...
      .........

    stack
      A, B

    """
}

const well_supported_report = """
  Cartons: 6 in 2 layers
    tray  4 x 3  5
    half  3 x 2  1

  Layers, from the bottom up:
    Layer  Pattern  Cartons  Least support  Bridging
        1  A              4           100%         0
        2  B              2            66%         2

  Support: every carton has enough

  Towers: none

  Air channels: 6 open from bottom to top
    row 2, columns 2-3: 2 squares through vent holes
    row 2, columns 7-8: 2 squares through vent holes
    row 4, column 5: 1 square through vent holes
    row 5, column 2: 1 square through vent holes
    row 5, columns 7-8: 2 squares through vent holes
    row 6, column 5: 1 square over bare pallet
    layer 2 blocks 5 squares open below it
    note: no air reaches 1 carton

  Air from above (o open, x blocked higher up, # blocked by the bottom layer):
    ####x####
    #oo#x#oo#
    ####x####
    ####o####
    #ox#x#oo#
    ####o####

  Result: PASS

  """

test "a tray fails its own minimum support, though it meets the one for all sizes" with scenarios {
  plan = trays_and_a_half("minimum support 60%\nminimum support 90% for tray")
  expected = """
    Cartons: 6 in 2 layers
      tray  4 x 3  5
      half  3 x 2  1

    Layers, from the bottom up:
      Layer  Pattern  Cartons  Least support  Bridging
          1  A              4           100%         0
          2  B              2            66%         2

    Support: 1 carton with too little
      layer 2, tray at row 3, column 3: 9 of 12 squares (75%), needs 11

    Towers: none

    Air channels: 6 open from bottom to top
      row 2, columns 2-3: 2 squares through vent holes
      row 2, columns 7-8: 2 squares through vent holes
      row 4, column 5: 1 square through vent holes
      row 5, column 2: 1 square through vent holes
      row 5, columns 7-8: 2 squares through vent holes
      row 6, column 5: 1 square over bare pallet
      layer 2 blocks 5 squares open below it
      note: no air reaches 1 carton

    Air from above (o open, x blocked higher up, # blocked by the bottom layer):
      ####x####
      #oo#x#oo#
      ####x####
      ####o####
      #ox#x#oo#
      ####o####

    Result: FAIL (poor support)

    """
  expect_report(plan, "", 1, expected)
}

test "a half carton passes on a lower minimum support of its own, or on none" with scenarios {
  minimums =
    each("minimum support 66% for half\nminimum support 75%", "minimum support 75% for tray")
  expect_report(trays_and_a_half(minimums), "", 0, well_supported_report)
}

test "a minimum support of 0% for all sizes keeps its percentage in the heading" with scenarios {
  expected = well_supported_report.replace("has enough", "has at least 0%")
  expect_report(trays_and_a_half("minimum support 0%"), "", 0, expected)
}

test "each carton needs the support for its own size, whatever its minimum air" with scenarios {
  plan =
    trays_and_a_half("minimum support 80%\nminimum support 67% for half\nminimum air 0% for half")
  expected = """
    Cartons: 6 in 2 layers
      tray  4 x 3  5
      half  3 x 2  1

    Layers, from the bottom up:
      Layer  Pattern  Cartons  Least support  Bridging  Least air
          1  A              4           100%         0         8%
          2  B              2            66%         2         0%

    Support: 2 cartons with too little
      layer 2, half at row 1, column 4: 4 of 6 squares (66%), needs 5
      layer 2, tray at row 3, column 3: 9 of 12 squares (75%), needs 10

    Towers: none

    Air channels: 6 open from bottom to top
      row 2, columns 2-3: 2 squares through vent holes
      row 2, columns 7-8: 2 squares through vent holes
      row 4, column 5: 1 square through vent holes
      row 5, column 2: 1 square through vent holes
      row 5, columns 7-8: 2 squares through vent holes
      row 6, column 5: 1 square over bare pallet
      layer 2 blocks 5 squares open below it

    Air from above (o open, x blocked higher up, # blocked by the bottom layer):
      ####x####
      #oo#x#oo#
      ####x####
      ####o####
      #ox#x#oo#
      ####o####

    Carton air: every carton has enough

    Result: FAIL (poor support)

    """
  expect_report(plan, "", 1, expected)
}

test "a mistake in a minimum support exits with 2, and so does having none" with scenarios {
  (minimums, message) = each(
    (
      "minimum support 75%\nminimum support 90% for E15D",
      "line 3: no carton called E15D is declared",
    ),
    (
      "minimum support 90% for tray\nminimum support 75%\nminimum support 90% for tray",
      "line 4: the minimum support for tray is declared twice",
    ),
    ("minimum air 5% for tray", "the plan needs a line like `minimum support 75%`"),
  )
  expect_refusal(trays_and_a_half(minimums), message)
}

test "a carton that hangs in the air fails at 0%, though the layer above ties it in"
    with scenarios {
  plan = """
    pallet 5 x 2
    minimum support 0%
    carton small 2 x 2
    carton half 3 x 2

    layer one
      ++...
      ++...

    layer two
      ++++.
      ++++.

    layer tie
      .+-+.
      .+-+.

    stack
      one, two, tie

    """
  expected = """
    Cartons: 4 in 3 layers
      small  2 x 2  3
      half   3 x 2  1

    Layers, from the bottom up:
      Layer  Pattern  Cartons  Least support  Bridging
          1  one            1           100%         0
          2  two            2             0%         0
          3  tie            1           100%         1

    Support: 1 carton with too little
      layer 2, small at row 1, column 3: 0 of 4 squares (0%), needs 1

    Towers: none

    Air channels: 1 open from bottom to top
      rows 1-2, column 5: 2 squares over bare pallet
      layer 2 blocks 4 squares open below it
      note: no air reaches 4 cartons

    Air from above (o open, x blocked higher up, # blocked by the bottom layer):
      ##xxo
      ##xxo

    Result: FAIL (poor support)

    """
  expect_report(plan, "", 1, expected)
}
