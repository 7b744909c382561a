// Plans that try the stacking list's repeats and moves.
import server/scenarios
import ./helpers { declarations, expect_refusal, expect_report, layer_called, two_trays }

test "a layer that's lined up under a repeat is refused, and isn't stacked once" with scenarios {
  (rest, line) =
    each(("            A turned 180\n", 19), ("  # and then, each time\n\n\tA turned 180\n", 21))
  expect_refusal(
    "{declarations}{layer_called("A")}\nstack\n  repeat 4: A\n{rest}",
    "line {line}: a repeat covers only its own line, so the next line needs just the same indent. "
      + "To repeat several layers, put commas between them",
  )
}

test "mirrors and turns are made in the order written, as the detail draws them" with scenarios {
  plan = """
    pallet 4 x 4
    minimum support 30%
    carton half 3 x 2

    layer A
      +o+.
      +-+.
      ....
      ....

    stack
      A mirrored left-right
      A turned 270 mirrored front-back
      A mirrored front-back turned 270

    """
  expected = """
    Cartons: 3 in 3 layers
      half  3 x 2  3

    Layers, from the bottom up:
      Layer  Pattern                           Cartons  Least support  Bridging
          1  A mirrored left-right                   1           100%         0
          2  A turned 270 mirrored front-back        1            33%         0
          3  A mirrored front-back turned 270        1             0%         0

    Support: 1 carton with less than 30%
      layer 3, half at row 2, column 3: 0 of 6 squares (0%), needs 2

    Towers: 2 that nothing ties together
      rows 1-3, columns 1-4: 2 cartons in layers 1-2
      rows 2-4, columns 3-4: 1 carton in layer 3

    Air channels: 4 open from bottom to top
      row 1, column 3: 1 square through vent holes
      row 2, column 1: 1 square through vent holes
      row 3, column 4: 1 square through vent holes
      row 4, columns 1-2: 2 squares over bare pallet
      layer 2 blocks 3 squares open below it
      layer 3 blocks 3 squares open below it

    Air from above (o open, x blocked higher up, # blocked by the bottom layer):
      x#o#
      o###
      xxxo
      ooxx

    Layer 1, A mirrored left-right:
      .+o+
      .+-+
      ....
      ....
      half at row 1, column 2 rests on the pallet

    Layer 2, A turned 270 mirrored front-back:
      ++..
      o|..
      ++..
      ....
      half at row 1, column 1 rests on 2 of 6 squares (33%)
        2 on half at row 1, column 2

    Layer 3, A mirrored front-back turned 270:
      ....
      ..++
      ..|o
      ..++
      half at row 2, column 3 rests on 0 of 6 squares (0%)

    Result: FAIL (poor support, separate towers)

    """
  expect_report(plan, "-d", 1, expected)
}

test "a quarter turn on an oblong pallet is refused" with scenarios {
  expect_refusal(two_trays("A, A turned 90"), "line 12: a quarter turn needs a square pallet")
}

test "a repeat that takes the stack over a million cartons is refused at its line" with scenarios {
  expect_refusal(
    two_trays("A\n  repeat 250000: A, A turned 180"),
    "line 13: the stack has more than 1000000 cartons, which is too many to check",
  )
}
