// Plans that try the comments, and the other things that don't change what a plan says.
import server/scenarios { CommandResult, run_command, write_file }
import ./helpers { declarations, expect_refusal, expect_report, layer_called, with_tool }

test "a # in a name is refused, and doesn't drop the rest of the list" with scenarios {
  expect_refusal(
    "{declarations}{layer_called("P#1")}\nstack\n  P#1, P#1, P#1\n",
    "line 5: `#` starts a comment, and a comment needs a space before it",
  )
}

test "comments, free indents and a layer called carton are no mistakes" with scenarios {
  plan = "#pattern P#1\npallet 12 x 10 #100 mm a square\nminimum support 75%\t## as agreed\n"
    + "carton A15C 4 x 3\n\n{layer_called("carton # was P#1")}stack\n      carton\n"
    + "  repeat 1: carton turned 180, carton\n            # the top one\n  carton turned 180\n"
  expected = """
    Cartons: 40 in 4 layers
      A15C  4 x 3  40

    Layers, from the bottom up:
      Layer  Pattern            Cartons  Least support  Bridging
          1  carton                  10           100%         0
          2  carton turned 180       10           100%        10
          3  carton                  10           100%        10
          4  carton turned 180       10           100%        10

    Support: every carton has at least 75%

    Towers: none

    Air channels: 4 open from bottom to top
      row 2, column 2: 1 square through vent holes
      row 2, column 11: 1 square through vent holes
      row 9, column 2: 1 square through vent holes
      row 9, column 11: 1 square through vent holes
      layer 2 blocks 16 squares open below it
      note: no air reaches 24 cartons

    Air from above (o open, x blocked higher up, # blocked by the bottom layer):
      ############
      #o##x##x##o#
      #x##x##x##x#
      ############
      ############
      #xx##xx##xx#
      ############
      ############
      #ox##xx##xo#
      ############

    Result: PASS

    """
  expect_report(plan, "", 0, expected)
}

test "a Windows file is read, and its single layer has no towers" with scenarios {
  plan = """
    pallet 6 x 2
    carton half 3 x 2
    carton spare 2 x 2

    layer A
      +o++-+
      # a comment doesn't end a drawing
      +-++o+

    minimum support 100%
    stack
      A

    """
  expected = """
    Cartons: 2 in 1 layer
      half   3 x 2  2
      spare  2 x 2  0

    Layers, from the bottom up:
      Layer  Pattern  Cartons  Least support  Bridging
          1  A              2           100%         0

    Support: every carton has at least 100%

    Towers: none

    Air channels: 2 open from bottom to top
      row 1, column 2: 1 square through vent holes
      row 2, column 5: 1 square through vent holes

    Air from above (o open, x blocked higher up, # blocked by the bottom layer):
      #o####
      ####o#

    Result: PASS

    """
  with_tool(() => {
    write_file("windows.plan", "\u{feff}" + plan.replace("\n", "\r\n"))
    expect run_command("windows.plan") == CommandResult { exit_code: 0, stdout: expected }
  })
}
