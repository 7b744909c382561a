// These tests run the real main on a simulated machine.
import tasks
import server/scenarios { CommandResult, run_command, start_command, write_file }

const columns: [u8] = embed "../examples/columns.plan"
const interlocked: [u8] = embed "../examples/interlocked.plan"

fn with_tool(scene: fn()) {
  scenarios.run(main, autostart: false, () => {
    write_file("columns.plan", columns)
    scene()
  })
}

test "a plan is read from a file or from standard input" with scenarios {
  with_tool(() => {
    from_file = run_command("columns.plan")
    expect from_file.stdout.starts_with("Cartons: 30 in 3 layers\n  A15C  4 x 3  30\n")
    expect run_command("", input: columns.utf8_lossy()) == from_file
  })
}

test "only --detail lists what rests on what" with scenarios {
  with_tool(() => {
    expect not run_command("columns.plan").stdout.contains("rests on")
    expect run_command("--detail columns.plan").stdout.count("rests on") == 30
  })
}

test "the exit code agrees with the report's last line, with or without --detail" with scenarios {
  with_tool(() => {
    options = each("", "--detail")
    sound = run_command(options, input: interlocked.utf8_lossy())
    expect sound.exit_code == 0 and sound.stdout.ends_with("\nResult: PASS\n")
    expect sound.stdout.contains("rests on") == (options == "--detail")

    loose = run_command(options, input: columns.utf8_lossy())
    expect loose.exit_code == 1 and loose.stdout.ends_with("\nResult: FAIL (separate towers)\n")
  })
}

test "an unknown option exits with 2, and prints no report" with scenarios {
  with_tool(() => {
    refused = run_command("--details columns.plan")
    expect refused.exit_code == 2 and refused.stdout == ""
  })
}

test "input that can't be used exits with 2, and prints no report" with scenarios {
  with_tool(() => {
    expect run_command("x")
      == CommandResult { exit_code: 2, stderr: "palletcheck: \"x\": no such file or folder\n" }

    write_file("latin1", [u8(0xeb)])
    expect run_command("latin1")
      == CommandResult { exit_code: 2, stderr: "palletcheck: the plan isn't UTF-8 text\n" }

    expect run_command("", input: columns.utf8_lossy().replace("4 x 3", "4 x 4")) == CommandResult {
      exit_code: 2,
      stderr: "palletcheck: line 7, column 3: this outline is 3 x 4, which isn't a declared size\n",
    }
  })
}

test "a reader that goes away ends the tool with 141" with scenarios {
  with_tool(() => {
    process = start_command("columns.plan")
    process.close_output()
    expect process.wait_for_exit(1m) == 141
  })
}

// Changes one byte of a valid plan, or cuts it off there.
test "a damaged plan is checked or refused, with no panic or hang" (position: u16, new_byte: u8?) {
  minimums = each("", "minimum air 5%\nminimum air 20% for A15C\n", "minimum support 9% for A15C\n")
  var input = concat([minimums, columns])
  index = Int(position) % input.size
  if new_byte is some(byte) { input[index] = byte } else { input.truncate(index) }
  _ = tasks.isolated(limits: tasks.Limits { cpu: :total(1s), memory: 1 << 28 }, () => {
    plan = plans.parse(input.utf8_lossy()) catch _ { return 0 }
    report.write(findings.examine(plan), with_detail: true).size
  })
}

// The rest are the packhouse's own examples, beginning with those of each carton's air.
fn expect_report(plan: Str, options: Str, exit_code: u8, report: Str) {
  with_tool(() => {
    expect run_command(options, input: plan) == CommandResult { exit_code, stdout: report }
  })
}

const one_turned_layer = """
  pallet 12 x 10
  minimum support 75%
  minimum air 5%
  carton A15C 4 x 3

  layer A
    +-++-++-++-+
    |o||o||o||o|
    |o||o||o||o|
    +-++-++-++-+
    +--++--++--+
    |oo||oo||oo|
    +--++--++--+
    +--++--++--+
    |oo||oo||oo|
    +--++--++--+

  stack
    repeat 2: A
    A turned 180, A

  """

const no_holes = """
  pallet 5 x 4
  minimum support 100%
  minimum air 1%
  carton tray 4 x 2

  layer across
    +--+.
    +--+.
    +--+.
    +--+.

  layer along
    ++++.
    ||||.
    ||||.
    ++++.

  stack
    across, along

  """

test "an interlocked stack with open channels fails for the cartons that they miss" with scenarios {
  expected = """
    Cartons: 40 in 4 layers
      A15C  4 x 3  40

    Layers, from the bottom up:
      Layer  Pattern       Cartons  Least support  Bridging  Least air
          1  A                  10           100%         0         0%
          2  A                  10           100%         0         0%
          3  A turned 180       10           100%        10         0%
          4  A                  10           100%        10         0%

    Support: every carton has at least 75%

    Towers: none

    Air channels: 4 open from bottom to top
      row 2, column 2: 1 square through vent holes
      row 2, column 11: 1 square through vent holes
      row 9, column 2: 1 square through vent holes
      row 9, column 11: 1 square through vent holes
      layer 3 blocks 16 squares open below it

    Air from above (o open, x blocked higher up, # blocked by the bottom layer):
      ############
      #o##x##x##o#
      #x##x##x##x#
      ############
      ############
      #xx##xx##xx#
      ############
      ############
      #ox##xx##xo#
      ############

    Carton air: 24 cartons with too little
      A15C at row 1, column 4 in layers 1-2, 4: 0 of 12 squares (0%), needs 1
        layer 3 blocks 2 squares
      A15C at row 1, column 7 in layers 1-2, 4: 0 of 12 squares (0%), needs 1
        layer 3 blocks 2 squares
      A15C at row 5, column 1 in layers 1-2, 4: 0 of 12 squares (0%), needs 1
        layer 3 blocks 2 squares
      A15C at row 5, column 5 in layers 1-2, 4: 0 of 12 squares (0%), needs 1
        layer 3 blocks 2 squares
      A15C at row 5, column 9 in layers 1-2, 4: 0 of 12 squares (0%), needs 1
        layer 3 blocks 2 squares
      A15C at row 8, column 5 in layers 1-2, 4: 0 of 12 squares (0%), needs 1
        layer 3 blocks 2 squares
      A15C at row 1, column 5 in layer 3: 0 of 12 squares (0%), needs 1
        layer 1 blocks 2 squares
      A15C at row 4, column 1 in layer 3: 0 of 12 squares (0%), needs 1
        layer 1 blocks 2 squares
      A15C at row 4, column 5 in layer 3: 0 of 12 squares (0%), needs 1
        layer 1 blocks 2 squares
      A15C at row 4, column 9 in layer 3: 0 of 12 squares (0%), needs 1
        layer 1 blocks 2 squares
      A15C at row 7, column 4 in layer 3: 0 of 12 squares (0%), needs 1
        layer 1 blocks 2 squares
      A15C at row 7, column 7 in layer 3: 0 of 12 squares (0%), needs 1
        layer 1 blocks 2 squares

    Result: FAIL (too little air)

    """
  expect_report(one_turned_layer, "", 1, expected)
}

test "with no minimum air, that stack passes with a note" with scenarios {
  plan = one_turned_layer.replace("minimum air 5%\n", "")
  expected = """
    Cartons: 40 in 4 layers
      A15C  4 x 3  40

    Layers, from the bottom up:
      Layer  Pattern       Cartons  Least support  Bridging
          1  A                  10           100%         0
          2  A                  10           100%         0
          3  A turned 180       10           100%        10
          4  A                  10           100%        10

    Support: every carton has at least 75%

    Towers: none

    Air channels: 4 open from bottom to top
      row 2, column 2: 1 square through vent holes
      row 2, column 11: 1 square through vent holes
      row 9, column 2: 1 square through vent holes
      row 9, column 11: 1 square through vent holes
      layer 3 blocks 16 squares open below it
      note: no air reaches 24 cartons

    Air from above (o open, x blocked higher up, # blocked by the bottom layer):
      ############
      #o##x##x##o#
      #x##x##x##x#
      ############
      ############
      #xx##xx##xx#
      ############
      ############
      #ox##xx##xo#
      ############

    Result: PASS

    """
  expect_report(plan, "", 0, expected)
}

test "exactly the minimum air is enough" with scenarios {
  plan = """
    pallet 4 x 4
    minimum support 100%
    minimum air 25%
    carton tray 4 x 2

    layer A
      +oo+
      +oo+
      +oo+
      +oo+

    stack
      A, A turned 90

    """
  expected = """
    Cartons: 4 in 2 layers
      tray  4 x 2  4

    Layers, from the bottom up:
      Layer  Pattern      Cartons  Least support  Bridging  Least air
          1  A                  2           100%         0        25%
          2  A turned 90        2           100%         2        25%

    Support: every carton has at least 100%

    Towers: none

    Air channels: 1 open from bottom to top
      rows 2-3, columns 2-3: 4 squares through vent holes
      layer 2 blocks 4 squares open below it

    Air from above (o open, x blocked higher up, # blocked by the bottom layer):
      #xx#
      #oo#
      #oo#
      #xx#

    Carton air: every carton has enough

    Layer 1, A:
      +oo+
      +oo+
      +oo+
      +oo+
      tray at row 1, column 1 rests on the pallet
        air: 2 of 8 squares (25%)
      tray at row 3, column 1 rests on the pallet
        air: 2 of 8 squares (25%)

    Layer 2, A turned 90:
      ++++
      oooo
      oooo
      ++++
      tray at row 1, column 1 rests on 8 of 8 squares (100%)
        4 on tray at row 1, column 1
        4 on tray at row 3, column 1
        air: 2 of 8 squares (25%)
      tray at row 1, column 3 rests on 8 of 8 squares (100%)
        4 on tray at row 1, column 1
        4 on tray at row 3, column 1
        air: 2 of 8 squares (25%)

    Result: PASS

    """
  expect_report(plan, "--detail", 0, expected)
}

test "a bare strip beside cartons gives them no air" with scenarios {
  expected = """
    Cartons: 4 in 2 layers
      tray  4 x 2  4

    Layers, from the bottom up:
      Layer  Pattern  Cartons  Least support  Bridging  Least air
          1  across         2           100%         0         0%
          2  along          2           100%         2         0%

    Support: every carton has at least 100%

    Towers: none

    Air channels: 1 open from bottom to top
      rows 1-4, column 5: 4 squares over bare pallet

    Air from above (o open, x blocked higher up, # blocked by the bottom layer):
      ####o
      ####o
      ####o
      ####o

    Carton air: 4 cartons with too little
      tray at row 1, column 1 in layer 1: 0 of 8 squares (0%), needs 1
        too few holes: 0 squares
      tray at row 3, column 1 in layer 1: 0 of 8 squares (0%), needs 1
        too few holes: 0 squares
      tray at row 1, column 1 in layer 2: 0 of 8 squares (0%), needs 1
        too few holes: 0 squares
      tray at row 1, column 3 in layer 2: 0 of 8 squares (0%), needs 1
        too few holes: 0 squares

    Result: FAIL (too little air)

    """
  expect_report(no_holes, "", 1, expected)
}

test "each size is held to its own minimum air" with scenarios {
  plan = """
    minimum air 0% for filler
    minimum air 34% for half
    pallet 8 x 3
    minimum support 75%
    minimum air 9%
    carton A15C 4 x 3
    carton half 2 x 3
    carton filler 2 x 2

    layer base
      +oo++--+
      ooo||ooo
      +--++--+

    layer tie
      +++--+++
      ooooo|oo
      +++--+++

    layer plain
      +--++--+
      |oo||ooo
      +--++--+

    layer top
      ....++..
      ....++..
      ........

    stack
      base, tie, plain, base, top

    """
  expected = """
    Cartons: 10 in 5 layers
      A15C    4 x 3  7
      half    2 x 3  2
      filler  2 x 2  1

    Layers, from the bottom up:
      Layer  Pattern  Cartons  Least support  Bridging  Least air
          1  base           2           100%         0        16%
          2  tie            3           100%         1         8%
          3  plain          2           100%         2        16%
          4  base           2           100%         0        16%
          5  top            1           100%         0         0%

    Support: every carton has at least 75%

    Towers: none
      note: no carton above layer 3 bridges, so the top isn't tied

    Air channels: 2 open from bottom to top
      row 2, columns 2-3: 2 squares through vent holes
      row 2, columns 7-8: 2 squares through vent holes
      layer 2 blocks 3 squares open below it
      layer 3 blocks 1 square open below it

    Air from above (o open, x blocked higher up, # blocked by the bottom layer):
      #xx#####
      xoo##xoo
      ########

    Carton air: 3 cartons with too little
      half at row 1, column 1 in layer 2: 1 of 6 squares (16%), needs 3
        too few holes: 2 squares
        layer 3 blocks 1 square
      A15C at row 1, column 3 in layer 2: 1 of 12 squares (8%), needs 2
        layer 1 blocks 2 squares
      half at row 1, column 7 in layer 2: 2 of 6 squares (33%), needs 3
        too few holes: 2 squares

    Result: FAIL (too little air)

    """
  expect_report(plan, "", 1, expected)
}

test "too little air comes after the other faults" with scenarios {
  plan = """
    pallet 6 x 2
    minimum support 75%
    carton tray 3 x 2
    carton small 2 x 2
    minimum air 1% for tray

    layer low
      +o++-+
      +-++o+

    layer high
      ++....
      ++....

    layer cap
      ...+-+
      ...+-+

    stack
      low, high, cap

    """
  expected = """
    Cartons: 4 in 3 layers
      tray   3 x 2  3
      small  2 x 2  1

    Layers, from the bottom up:
      Layer  Pattern  Cartons  Least support  Bridging  Least air
          1  low            2           100%         0         0%
          2  high           1           100%         0         0%
          3  cap            1             0%         0         0%

    Support: 1 carton with less than 75%
      layer 3, tray at row 1, column 4: 0 of 6 squares (0%), needs 5

    Towers: 3 that nothing ties together
      rows 1-2, columns 1-3: 2 cartons in layers 1-2
      rows 1-2, columns 4-6: 1 carton in layer 1
      rows 1-2, columns 4-6: 1 carton in layer 3

    Air channels: none open from bottom to top
      layer 2 blocks 1 square open below it
      layer 3 blocks 1 square open below it

    Air from above (o open, x blocked higher up, # blocked by the bottom layer):
      #x####
      ####x#

    Carton air: 3 cartons with too little
      tray at row 1, column 1 in layer 1: 0 of 6 squares (0%), needs 1
        layer 2 blocks 1 square
      tray at row 1, column 4 in layer 1: 0 of 6 squares (0%), needs 1
        layer 3 blocks 1 square
      tray at row 1, column 4 in layer 3: 0 of 6 squares (0%), needs 1
        too few holes: 0 squares

    Result: FAIL (poor support, separate towers, no open air channel, too little air)

    """
  expect_report(plan, "", 1, expected)
}

test "a mistake in a minimum air exits with 2, and gives its line" with scenarios {
  with_tool(() => {
    expect run_command("", input: no_holes.replace("air 1%", "air 5% for E15D")) == CommandResult {
      exit_code: 2,
      stderr: "palletcheck: line 3: no carton called E15D is declared\n",
    }

    twice = "air 5% for tray\nminimum air 5%\nminimum air 6% for tray"
    expect run_command("", input: no_holes.replace("air 1%", twice)) == CommandResult {
      exit_code: 2,
      stderr: "palletcheck: line 5: the minimum air for tray is declared twice\n",
    }
  })
}

// These are its examples of each size's minimum support. They differ only in their minimums.
fn trays_and_a_half(minimums: Str) -> Text {
  """
    pallet 9 x 6
    {minimums}
    carton tray 4 x 3
    carton half 3 x 2

    layer A
      +--+.+--+
      |oo|.|oo|
      +--+.+--+
      +--+.+--+
      |oo|.|oo|
      +--+.+--+

    layer B
      ...+-+...
      ...+-+...
      ..+--+...
      ..|oo|...
      ..+--+...
      .........

    stack
      A, B

    """
}

const well_supported_report = """
  Cartons: 6 in 2 layers
    tray  4 x 3  5
    half  3 x 2  1

  Layers, from the bottom up:
    Layer  Pattern  Cartons  Least support  Bridging
        1  A              4           100%         0
        2  B              2            66%         2

  Support: every carton has enough

  Towers: none

  Air channels: 6 open from bottom to top
    row 2, columns 2-3: 2 squares through vent holes
    row 2, columns 7-8: 2 squares through vent holes
    row 4, column 5: 1 square through vent holes
    row 5, column 2: 1 square through vent holes
    row 5, columns 7-8: 2 squares through vent holes
    row 6, column 5: 1 square over bare pallet
    layer 2 blocks 5 squares open below it
    note: no air reaches 1 carton

  Air from above (o open, x blocked higher up, # blocked by the bottom layer):
    ####x####
    #oo#x#oo#
    ####x####
    ####o####
    #ox#x#oo#
    ####o####

  Result: PASS

  """

test "a tray fails its own minimum support, though it meets the one for all sizes" with scenarios {
  plan = trays_and_a_half("minimum support 60%\nminimum support 90% for tray")
  expected = """
    Cartons: 6 in 2 layers
      tray  4 x 3  5
      half  3 x 2  1

    Layers, from the bottom up:
      Layer  Pattern  Cartons  Least support  Bridging
          1  A              4           100%         0
          2  B              2            66%         2

    Support: 1 carton with too little
      layer 2, tray at row 3, column 3: 9 of 12 squares (75%), needs 11

    Towers: none

    Air channels: 6 open from bottom to top
      row 2, columns 2-3: 2 squares through vent holes
      row 2, columns 7-8: 2 squares through vent holes
      row 4, column 5: 1 square through vent holes
      row 5, column 2: 1 square through vent holes
      row 5, columns 7-8: 2 squares through vent holes
      row 6, column 5: 1 square over bare pallet
      layer 2 blocks 5 squares open below it
      note: no air reaches 1 carton

    Air from above (o open, x blocked higher up, # blocked by the bottom layer):
      ####x####
      #oo#x#oo#
      ####x####
      ####o####
      #ox#x#oo#
      ####o####

    Result: FAIL (poor support)

    """
  expect_report(plan, "", 1, expected)
}

test "a half carton passes on a lower minimum support of its own, or on none" with scenarios {
  minimums =
    each("minimum support 66% for half\nminimum support 75%", "minimum support 75% for tray")
  expect_report(trays_and_a_half(minimums), "", 0, well_supported_report)
}

test "a minimum support of 0% for all sizes keeps its percentage in the heading" with scenarios {
  expected = well_supported_report.replace("has enough", "has at least 0%")
  expect_report(trays_and_a_half("minimum support 0%"), "", 0, expected)
}

test "each carton needs the support for its own size, whatever its minimum air" with scenarios {
  plan =
    trays_and_a_half("minimum support 80%\nminimum support 67% for half\nminimum air 0% for half")
  expected = """
    Cartons: 6 in 2 layers
      tray  4 x 3  5
      half  3 x 2  1

    Layers, from the bottom up:
      Layer  Pattern  Cartons  Least support  Bridging  Least air
          1  A              4           100%         0         8%
          2  B              2            66%         2         0%

    Support: 2 cartons with too little
      layer 2, half at row 1, column 4: 4 of 6 squares (66%), needs 5
      layer 2, tray at row 3, column 3: 9 of 12 squares (75%), needs 10

    Towers: none

    Air channels: 6 open from bottom to top
      row 2, columns 2-3: 2 squares through vent holes
      row 2, columns 7-8: 2 squares through vent holes
      row 4, column 5: 1 square through vent holes
      row 5, column 2: 1 square through vent holes
      row 5, columns 7-8: 2 squares through vent holes
      row 6, column 5: 1 square over bare pallet
      layer 2 blocks 5 squares open below it

    Air from above (o open, x blocked higher up, # blocked by the bottom layer):
      ####x####
      #oo#x#oo#
      ####x####
      ####o####
      #ox#x#oo#
      ####o####

    Carton air: every carton has enough

    Result: FAIL (poor support)

    """
  expect_report(plan, "", 1, expected)
}

test "a mistake in a minimum support exits with 2, and so does having none" with scenarios {
  (minimums, message) = each(
    (
      "minimum support 75%\nminimum support 90% for E15D",
      "line 3: no carton called E15D is declared",
    ),
    (
      "minimum support 90% for tray\nminimum support 75%\nminimum support 90% for tray",
      "line 4: the minimum support for tray is declared twice",
    ),
    ("minimum air 5% for tray", "the plan needs a line like `minimum support 75%`"),
  )
  with_tool(() => {
    expect run_command("", input: trays_and_a_half(minimums))
      == CommandResult { exit_code: 2, stderr: "palletcheck: {message}\n" }
  })
}

// These are its plans that were misread, or refused for the wrong reason.
const ten_cartons = """
  +-++-++-++-+
  |o||o||o||o|
  |o||o||o||o|
  +-++-++-++-+
  +--++--++--+
  |oo||oo||oo|
  +--++--++--+
  +--++--++--+
  |oo||oo||oo|
  +--++--++--+
  """

// Takes eleven lines, with no blank one after them.
fn layer_called(name: Str) -> Text { "layer {name}\n  {ten_cartons.replace("\n", "\n  ")}\n" }

const declarations = "pallet 12 x 10\nminimum support 75%\ncarton A15C 4 x 3\n\n"

fn expect_refusal(plan: Str, message: Str) {
  with_tool(() => {
    expect run_command("", input: plan)
      == CommandResult { exit_code: 2, stderr: "palletcheck: {message}\n" }
  })
}

test "a # in a name is refused, and doesn't drop the rest of the list" with scenarios {
  expect_refusal(
    "{declarations}{layer_called("P#1")}\nstack\n  P#1, P#1, P#1\n",
    "line 5: `#` starts a comment, and a comment needs a space before it",
  )
}

test "a layer that's lined up under a repeat is refused, and isn't stacked once" with scenarios {
  (rest, line) =
    each(("            A turned 180\n", 19), ("  # and then, each time\n\n\tA turned 180\n", 21))
  expect_refusal(
    "{declarations}{layer_called("A")}\nstack\n  repeat 4: A\n{rest}",
    "line {line}: a repeat covers only its own line, so the next line needs just the same indent. "
      + "To repeat several layers, put commas between them",
  )
}

const ends_at_blank_line = "a drawing ends at a blank line, so put one before this line"
const comes_before_stack = "declarations and drawings come before `stack`"

test "a declaration straight under a drawing is named, and isn't called missing" with scenarios {
  (minimum, misplaced, line) = each(
    ("", "minimum support 75%", 15),
    ("minimum support 90% for half\n", "carton half 3 x 2", 16),
  )
  expect_refusal(
    "pallet 12 x 10\n{minimum}carton A15C 4 x 3\n\n{layer_called("A")}{misplaced}\n\n"
      + "stack\n  A, A turned 180\n",
    "line {line}: {ends_at_blank_line}",
  )
}

test "so is a declaration after the stacking list" with scenarios {
  expect_refusal(
    "pallet 12 x 10\ncarton A15C 4 x 3\n\n{layer_called("A")}\n"
      + "stack\n  A, A turned 180\n\nminimum support 75%\n",
    "line 19: {comes_before_stack}",
  )
}

test "so is a drawing after the stacking list" with scenarios {
  expect_refusal(
    "{declarations}{layer_called("A")}\nstack\n  A, B turned 180\n\n{layer_called("B")}",
    "line 20: {comes_before_stack}",
  )
}

test "a plan that only comes close to those mistakes gets its report" with scenarios {
  plan = "#pattern P#1\npallet 12 x 10 #100 mm a square\nminimum support 75%\t## as agreed\n"
    + "carton A15C 4 x 3\n\n{layer_called("carton # was P#1")}stack\n      carton\n"
    + "  repeat 1: carton turned 180, carton\n            # the top one\n  carton turned 180\n"
  expected = """
    Cartons: 40 in 4 layers
      A15C  4 x 3  40

    Layers, from the bottom up:
      Layer  Pattern            Cartons  Least support  Bridging
          1  carton                  10           100%         0
          2  carton turned 180       10           100%        10
          3  carton                  10           100%        10
          4  carton turned 180       10           100%        10

    Support: every carton has at least 75%

    Towers: none

    Air channels: 4 open from bottom to top
      row 2, column 2: 1 square through vent holes
      row 2, column 11: 1 square through vent holes
      row 9, column 2: 1 square through vent holes
      row 9, column 11: 1 square through vent holes
      layer 2 blocks 16 squares open below it
      note: no air reaches 24 cartons

    Air from above (o open, x blocked higher up, # blocked by the bottom layer):
      ############
      #o##x##x##o#
      #x##x##x##x#
      ############
      ############
      #xx##xx##xx#
      ############
      ############
      #ox##xx##xo#
      ############

    Result: PASS

    """
  expect_report(plan, "", 0, expected)
}
