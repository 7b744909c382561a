// Plans that show how much air each carton gets, and whether that's enough.
import server/scenarios
import ./helpers { declarations, expect_refusal, expect_report, layer_called }

fn one_turned_layer(air_line: Str) -> Text {
  declarations.replace("carton", "{air_line}carton")
    + "{layer_called("A")}\nstack\n  repeat 2: A\n  A turned 180, A\n"
}

test "an interlocked stack with open channels fails for the cartons that they miss" with scenarios {
  expected = """
    Cartons: 40 in 4 layers
      A15C  4 x 3  40

    Layers, from the bottom up:
      Layer  Pattern       Cartons  Least support  Bridging  Least air
          1  A                  10           100%         0         0%
          2  A                  10           100%         0         0%
          3  A turned 180       10           100%        10         0%
          4  A                  10           100%        10         0%

    Support: every carton has at least 75%

    Towers: none

    Air channels: 4 open from bottom to top
      row 2, column 2: 1 square through vent holes
      row 2, column 11: 1 square through vent holes
      row 9, column 2: 1 square through vent holes
      row 9, column 11: 1 square through vent holes
      layer 3 blocks 16 squares open below it

    Air from above (o open, x blocked higher up, # blocked by the bottom layer):
      ############
      #o##x##x##o#
      #x##x##x##x#
      ############
      ############
      #xx##xx##xx#
      ############
      ############
      #ox##xx##xo#
      ############

    Carton air: 24 cartons with too little
      A15C at row 1, column 4 in layers 1-2, 4: 0 of 12 squares (0%), needs 1
        layer 3 blocks 2 squares
      A15C at row 1, column 7 in layers 1-2, 4: 0 of 12 squares (0%), needs 1
        layer 3 blocks 2 squares
      A15C at row 5, column 1 in layers 1-2, 4: 0 of 12 squares (0%), needs 1
        layer 3 blocks 2 squares
      A15C at row 5, column 5 in layers 1-2, 4: 0 of 12 squares (0%), needs 1
        layer 3 blocks 2 squares
      A15C at row 5, column 9 in layers 1-2, 4: 0 of 12 squares (0%), needs 1
        layer 3 blocks 2 squares
      A15C at row 8, column 5 in layers 1-2, 4: 0 of 12 squares (0%), needs 1
        layer 3 blocks 2 squares
      A15C at row 1, column 5 in layer 3: 0 of 12 squares (0%), needs 1
        layer 1 blocks 2 squares
      A15C at row 4, column 1 in layer 3: 0 of 12 squares (0%), needs 1
        layer 1 blocks 2 squares
      A15C at row 4, column 5 in layer 3: 0 of 12 squares (0%), needs 1
        layer 1 blocks 2 squares
      A15C at row 4, column 9 in layer 3: 0 of 12 squares (0%), needs 1
        layer 1 blocks 2 squares
      A15C at row 7, column 4 in layer 3: 0 of 12 squares (0%), needs 1
        layer 1 blocks 2 squares
      A15C at row 7, column 7 in layer 3: 0 of 12 squares (0%), needs 1
        layer 1 blocks 2 squares

    Result: FAIL (too little air)

    """
  expect_report(one_turned_layer("minimum air 5%\n"), "", 1, expected)
}

test "with no minimum air, a stack with airless cartons passes with a note" with scenarios {
  expected = """
    Cartons: 40 in 4 layers
      A15C  4 x 3  40

    Layers, from the bottom up:
      Layer  Pattern       Cartons  Least support  Bridging
          1  A                  10           100%         0
          2  A                  10           100%         0
          3  A turned 180       10           100%        10
          4  A                  10           100%        10

    Support: every carton has at least 75%

    Towers: none

    Air channels: 4 open from bottom to top
      row 2, column 2: 1 square through vent holes
      row 2, column 11: 1 square through vent holes
      row 9, column 2: 1 square through vent holes
      row 9, column 11: 1 square through vent holes
      layer 3 blocks 16 squares open below it
      note: no air reaches 24 cartons

    Air from above (o open, x blocked higher up, # blocked by the bottom layer):
      ############
      #o##x##x##o#
      #x##x##x##x#
      ############
      ############
      #xx##xx##xx#
      ############
      ############
      #ox##xx##xo#
      ############

    Result: PASS

    """
  expect_report(one_turned_layer(""), "", 0, expected)
}

test "exactly the minimum air is enough" with scenarios {
  plan = """
    pallet 4 x 4
    minimum support 100%
    minimum air 25%
    carton tray 4 x 2

    layer A
      +oo+
      +oo+
      +oo+
      +oo+

    stack
      A, A turned 90

    """
  expected = """
    Cartons: 4 in 2 layers
      tray  4 x 2  4

    Layers, from the bottom up:
      Layer  Pattern      Cartons  Least support  Bridging  Least air
          1  A                  2           100%         0        25%
          2  A turned 90        2           100%         2        25%

    Support: every carton has at least 100%

    Towers: none

    Air channels: 1 open from bottom to top
      rows 2-3, columns 2-3: 4 squares through vent holes
      layer 2 blocks 4 squares open below it

    Air from above (o open, x blocked higher up, # blocked by the bottom layer):
      #xx#
      #oo#
      #oo#
      #xx#

    Carton air: every carton has enough

    Layer 1, A:
      +oo+
      +oo+
      +oo+
      +oo+
      tray at row 1, column 1 rests on the pallet
        air: 2 of 8 squares (25%)
      tray at row 3, column 1 rests on the pallet
        air: 2 of 8 squares (25%)

    Layer 2, A turned 90:
      ++++
      oooo
      oooo
      ++++
      tray at row 1, column 1 rests on 8 of 8 squares (100%)
        4 on tray at row 1, column 1
        4 on tray at row 3, column 1
        air: 2 of 8 squares (25%)
      tray at row 1, column 3 rests on 8 of 8 squares (100%)
        4 on tray at row 1, column 1
        4 on tray at row 3, column 1
        air: 2 of 8 squares (25%)

    Result: PASS

    """
  expect_report(plan, "--detail", 0, expected)
}

const no_holes = """
  pallet 5 x 4
  minimum support 100%
  minimum air 1%
  carton tray 4 x 2

  layer across
    +--+.
    +--+.
    +--+.
    +--+.

  layer along
    ++++.
    ||||.
    ||||.
    ++++.

  stack
    across, along

  """

test "a bare strip beside cartons gives them no air" with scenarios {
  expected = """
    Cartons: 4 in 2 layers
      tray  4 x 2  4

    Layers, from the bottom up:
      Layer  Pattern  Cartons  Least support  Bridging  Least air
          1  across         2           100%         0         0%
          2  along          2           100%         2         0%

    Support: every carton has at least 100%

    Towers: none

    Air channels: 1 open from bottom to top
      rows 1-4, column 5: 4 squares over bare pallet

    Air from above (o open, x blocked higher up, # blocked by the bottom layer):
      ####o
      ####o
      ####o
      ####o

    Carton air: 4 cartons with too little
      tray at row 1, column 1 in layer 1: 0 of 8 squares (0%), needs 1
        too few holes: 0 squares
      tray at row 3, column 1 in layer 1: 0 of 8 squares (0%), needs 1
        too few holes: 0 squares
      tray at row 1, column 1 in layer 2: 0 of 8 squares (0%), needs 1
        too few holes: 0 squares
      tray at row 1, column 3 in layer 2: 0 of 8 squares (0%), needs 1
        too few holes: 0 squares

    Result: FAIL (too little air)

    """
  expect_report(no_holes, "", 1, expected)
}

test "each size is held to its own minimum air" with scenarios {
  plan = """
    minimum air 0% for filler
    minimum air 34% for half
    pallet 8 x 3
    minimum support 75%
    minimum air 9%
    carton A15C 4 x 3
    carton half 2 x 3
    carton filler 2 x 2

    layer base
      +oo++--+
      ooo||ooo
      +--++--+

    layer tie
      +++--+++
      ooooo|oo
      +++--+++

    layer plain
      +--++--+
      |oo||ooo
      +--++--+

    layer top
      ....++..
      ....++..
      ........

    stack
      base, tie, plain, base, top

    """
  expected = """
    Cartons: 10 in 5 layers
      A15C    4 x 3  7
      half    2 x 3  2
      filler  2 x 2  1

    Layers, from the bottom up:
      Layer  Pattern  Cartons  Least support  Bridging  Least air
          1  base           2           100%         0        16%
          2  tie            3           100%         1         8%
          3  plain          2           100%         2        16%
          4  base           2           100%         0        16%
          5  top            1           100%         0         0%

    Support: every carton has at least 75%

    Towers: none
      note: no carton above layer 3 bridges, so the top isn't tied

    Air channels: 2 open from bottom to top
      row 2, columns 2-3: 2 squares through vent holes
      row 2, columns 7-8: 2 squares through vent holes
      layer 2 blocks 3 squares open below it
      layer 3 blocks 1 square open below it

    Air from above (o open, x blocked higher up, # blocked by the bottom layer):
      #xx#####
      xoo##xoo
      ########

    Carton air: 3 cartons with too little
      half at row 1, column 1 in layer 2: 1 of 6 squares (16%), needs 3
        too few holes: 2 squares
        layer 3 blocks 1 square
      A15C at row 1, column 3 in layer 2: 1 of 12 squares (8%), needs 2
        layer 1 blocks 2 squares
      half at row 1, column 7 in layer 2: 2 of 6 squares (33%), needs 3
        too few holes: 2 squares

    Result: FAIL (too little air)

    """
  expect_report(plan, "", 1, expected)
}

test "too little air comes after the other faults" with scenarios {
  plan = """
    pallet 6 x 2
    minimum support 75%
    carton tray 3 x 2
    carton small 2 x 2
    minimum air 1% for tray

    layer low
      +o++-+
      +-++o+

    layer high
      ++....
      ++....

    layer cap
      ...+-+
      ...+-+

    stack
      low, high, cap

    """
  expected = """
    Cartons: 4 in 3 layers
      tray   3 x 2  3
      small  2 x 2  1

    Layers, from the bottom up:
      Layer  Pattern  Cartons  Least support  Bridging  Least air
          1  low            2           100%         0         0%
          2  high           1           100%         0         0%
          3  cap            1             0%         0         0%

    Support: 1 carton with less than 75%
      layer 3, tray at row 1, column 4: 0 of 6 squares (0%), needs 5

    Towers: 3 that nothing ties together
      rows 1-2, columns 1-3: 2 cartons in layers 1-2
      rows 1-2, columns 4-6: 1 carton in layer 1
      rows 1-2, columns 4-6: 1 carton in layer 3

    Air channels: none open from bottom to top
      layer 2 blocks 1 square open below it
      layer 3 blocks 1 square open below it

    Air from above (o open, x blocked higher up, # blocked by the bottom layer):
      #x####
      ####x#

    Carton air: 3 cartons with too little
      tray at row 1, column 1 in layer 1: 0 of 6 squares (0%), needs 1
        layer 2 blocks 1 square
      tray at row 1, column 4 in layer 1: 0 of 6 squares (0%), needs 1
        layer 3 blocks 1 square
      tray at row 1, column 4 in layer 3: 0 of 6 squares (0%), needs 1
        too few holes: 0 squares

    Result: FAIL (poor support, separate towers, no open air channel, too little air)

    """
  expect_report(plan, "", 1, expected)
}

test "a mistake in a minimum air exits with 2, and gives its line" with scenarios {
  (minimums, message) = each(
    ("air 5% for E15D", "line 3: no carton called E15D is declared"),
    (
      "air 5% for tray\nminimum air 5%\nminimum air 6% for tray",
      "line 5: the minimum air for tray is declared twice",
    ),
  )
  expect_refusal(no_holes.replace("air 1%", minimums), message)
}
