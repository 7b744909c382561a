# Pallet Layer Pattern Checker

`palletcheck` checks a citrus packhouse's plan for stacking cartons on a pallet, before anyone stacks it.
You draw each layer from above in a text file, and list the order in which the layers go. The program
counts the cartons, and looks at three things that get fruit to its buyer in good condition:

- **Support.** A carton with too little under it sags or tips, and crushes the fruit.
- **Interlocking.** Cartons that stand in separate towers can sway apart on the road. A carton that lies
  across two others ties them together.
- **Air.** The fruit is cooled by air that rises through the cartons' vent holes. One layer that covers a
  hole closes that channel for the whole stack.

## Checking a plan

This plan is examples/interlocked.plan. It has ten cartons in a layer, with `o` for their vent holes. It
stacks four layers, and gives every second one a half turn.

    # 400 x 300 mm cartons on a 1200 x 1000 mm pallet. One square is 100 mm.
    pallet 12 x 10
    minimum support 75%
    carton A15C 4 x 3

    layer A
      +-++-++-++-+
      |o||o||o||o|
      |o||o||o||o|
      +-++-++-++-+
      +--++--++--+
      |oo||oo||oo|
      +--++--++--+
      +--++--++--+
      |oo||oo||oo|
      +--++--++--+

    stack
      repeat 2: A, A turned 180

Build the program, and run it on the plan:

    stet release -o out/palletcheck
    out/palletcheck examples/interlocked.plan

It prints this report:

    Cartons: 40 in 4 layers
      A15C  4 x 3  40

    Layers, from the bottom up:
      Layer  Pattern       Cartons  Least support  Bridging
          1  A                  10           100%         0
          2  A turned 180       10           100%        10
          3  A                  10           100%        10
          4  A turned 180       10           100%        10

    Support: every carton has at least 75%

    Towers: none

    Air channels: 4 open from bottom to top
      row 2, column 2: 1 square through vent holes
      row 2, column 11: 1 square through vent holes
      row 9, column 2: 1 square through vent holes
      row 9, column 11: 1 square through vent holes
      layer 2 blocks 16 squares open below it
      note: no air reaches 24 cartons

    Air from above (o open, x blocked higher up, # blocked by the bottom layer):
      ############
      #o##x##x##o#
      #x##x##x##x#
      ############
      ############
      #xx##xx##xx#
      ############
      ############
      #ox##xx##xo#
      ############

    Result: PASS

The stack passes, because every carton is fully supported, the turned layers tie it together, and four
channels are open. But the half turn covers most of the holes. The note `no air reaches 24 cartons` means
that 24 of the 40 have no hole that's open from the bottom of the stack to the top. That's only a note,
since this plan asks for no air in each carton. Add the line `minimum air 5%` under `minimum support 75%`,
and it becomes a fault: the report lists those cartons, and ends in `Result: FAIL (too little air)`.

Two more examples show stacks that fail. With no file named, the program reads standard input, and
`--detail` also draws each layer and lists what each carton rests on.

    out/palletcheck examples/columns.plan
    out/palletcheck --detail < examples/faulty.plan

## Writing a plan

A plan declares its pallet, its minimums and its sizes of carton, draws its layers, and ends with the
stacking list. Sizes are width x depth, in grid squares of any scale that you like. Declare as many
cartons and draw as many layers as you need.

**A comment** runs from a line's first `#` to its end. That `#` has to start the line or follow white
space. Straight after any other character, as in `P#1`, it's a mistake. Inside a comment, `#` is free.

**Minimums** for each carton's support and air go anywhere among the declarations:

    minimum support 75%
    minimum support 90% for A15C
    minimum air 5%
    minimum air 10% for A15C

The first of each kind is for all sizes. The second replaces it, up or down, for one declared size. A size
that neither covers has no minimum of that kind. Each is a whole percentage from 0 to 100, and can be given
only once. A plan needs at least one `minimum support` line, in either form. `minimum air` is optional.

**In a drawing, each character is one square.** Each carton has its own outline of `+`, `-` and `|`, drawn
on its outermost squares, so neighbors don't share lines. It has to match a declared size, either way
round. `o` is a vent hole through the carton, anywhere but on a corner, and `.` is a square with no
carton. A drawing covers the whole pallet, and ends at a blank line. Its rows all have the same indent.

**The stacking list** comes last, and goes from the bottom up. Put layers on separate lines, or commas
between them. `repeat N:` stacks the rest of its line N times. After a layer's name, write any of
`turned 90`, `turned 180`, `turned 270` (all clockwise), `mirrored left-right` and `mirrored front-back`
(which swaps the drawing's first and last rows). They're applied in the order written.

A repeat covers only its own line. So the list's next line, whether or not it's a `repeat` too, must have
exactly the same indent, or it's a mistake. Blank lines and lines with only a comment are skipped. Indent
the list's other lines as you like.

**A misplaced line** is one whose first word is `pallet`, `minimum`, `carton` or `layer`, in a drawing or
in the stacking list. It's a mistake at that line, since a drawing ends at a blank line, and declarations
and drawings come before `stack`. The first one is reported ahead of any complaint that something is
missing, undeclared or not drawn, or that a drawing has the wrong depth. A line of the list can still start
with one of those words if a layer of that name is drawn, and `stack` can go straight under a drawing.

## Reading the report

- **Support** is the number of a carton's squares that lie on cartons of the layer just below. Exactly the
  minimum is enough. A carton with nothing under it always has too little, even if its minimum is 0% or it
  has none, and then one square is enough. Lean and balance aren't judged, only support on the layer just
  below. So a stack that leans a little further with each layer can pass, even if it would topple.
- **Bridging** counts the cartons that rest on two or more others. That's what interlocks a stack.
- **Towers** are the groups that a stack falls into, if you follow what rests on what. Touching side by
  side doesn't tie cartons together. Columns on an interlocked base aren't towers. They get a note that
  the top isn't tied, which doesn't fail the stack.
- **An air channel** is a patch of squares that have a hole or no carton in every layer. Air only goes
  straight up, and bare pallet counts as an open channel.
- **A carton's air** is the number of its own hole squares that lie in an open channel, out of all its
  squares. A bare gap beside it gives it nothing. Exactly the minimum is enough.

If any `minimum support` line names a size, even one that isn't stacked, the support heading gives no
percentage, and `needs` goes by each carton's own size:

    Support: 1 carton with too little
      layer 2, tray at row 3, column 3: 9 of 12 squares (75%), needs 11

With no `minimum air` line, the report only notes how many cartons get no air at all. With any, even 0%,
it gives each layer's `Least air`, `--detail` gives each carton's air, and a section lists those with too
little:

    Carton air: 5 cartons with too little
      half at row 1, column 1 in layers 1-3, 5, 7: 1 of 6 squares (16%), needs 3
        too few holes: 2 squares
        layer 4 blocks 1 square

`needs` is the fewest squares that would be enough. `too few holes` means that no restacking can help.
Each blocked hole is put down to the lowest layer that blocks it, below the carton or above.

Rows and columns count from 1 at the top left, after any turn or mirror. A carton is named by its top
left square. `--detail` draws each layer as it's stacked.

## Exit codes and limits

The program exits with 0 if the stack passes, and with 1 if it has a poorly supported carton, separate
towers, no open air channel or a carton with too little air. It exits with 2 if the plan can't be read or
has a mistake, which it places by line (and in a drawing by column), and with 3 if the report can't be
written. A stack of more than a million cartons counts as a mistake, and so does one of more than 200
million squares (the pallet's squares times the layers).

Any other code means that there's no verdict:

- 101 means a bug in the program, or that `--help` couldn't be written.
- 102 means that memory ran out, though the system may kill the program first. That takes huge drawings,
  tens of millions of places where one carton rests on another, or very long names or lists of moves in a
  very tall stack, since the report repeats them for each layer. On a 1200 x 1000 grid, 48 different
  layers of ten cartons take about 0.25 GB, and 164 take about 0.7 GB.
- 141 means that the report's reader went away, as with `| head`.

## What's proved, and what's only tested

Stet's prover checks these rules for every possible plan, in every run that finishes:

- **Comments.** What's cut from a line as its comment always begins with a `#` that starts the line or
  follows white space.
- **Drawings.** An accepted drawing shows exactly the cartons and holes that were read from it, so no mark
  is ignored or made up. Each carton has a declared size. A correct drawing with a carton in it is never
  refused, and gives just the outlines that were drawn.
- **Turns and mirrors.** Each entry in the stacking list gives the drawing that it names, after its moves
  in the order written. Every carton goes just where it should, with its size and its holes. None is lost
  or added, overlaps another or leaves the pallet.
- **Limits.** No stack of more than a million cartons or 200 million squares is accepted.
- **Support.** Above the bottom layer, a carton's support is exactly the number of its squares that the
  layer below covers. It's poor exactly when that's under its size's minimum, with no rounding, or is no
  squares at all. Each such carton is found once, and no other is.
- **Bridging.** A carton rests on just the cartons that it overlaps in the layer below, with the right
  number of squares on each. It bridges exactly when there are two or more.
- **Towers.** Two cartons are in the same tower exactly when a chain of cartons, each resting on or under
  the next, joins them. Separate towers are found exactly when there's more than one, unless the stack has
  just one layer.
- **An untied top** is found exactly when a layer above the bottom one has two or more cartons, and no
  carton there or higher bridges. So one bridging carton on top counts as a tie, whatever stands beside it.
- **Air channels.** A square is in a channel exactly when every layer leaves it clear. Two such squares
  are in the same channel exactly when a path of them joins the two, side to side. Every other square is
  put down to the lowest layer that blocks it.
- **A carton's air** is exactly the number of its own holes that every layer leaves clear. It's too little
  exactly when that's under its size's minimum, with no rounding. Each such carton is found once, and no
  other is. They're grouped exactly when they cover the same squares and have the same holes, and each
  blocked hole is put down to the lowest layer that blocks it.
- **The verdict.** A stack passes exactly when it has an open air channel, and no poorly supported carton,
  separate towers or carton with too little air. So none passes with a carton that hangs in the air, or
  with one that gets no air though its minimum is above 0%.
- **The exit code** is 0 for a stack that passes and 1 for one that fails, once the whole report is
  written. The report ends in `Result: PASS` exactly when the stack passes. A plan that can't be read or is
  refused gives 2, and a report that can't be written gives 3.

The proofs take the claims of Stet's own libraries as given. No rule depends on a check at run time.

These jobs are only tested, so they are known to be right only for the plans that were tried:

- **Reading the plan's text.** The rules above are about the plan as it was read, so a misread plan could
  still get the wrong verdict. Reading covers finding comments and skipping lines that hold nothing else,
  names, numbers, `minimum` lines, where each drawing starts and ends, which words name which move, the
  indent after a repeat, and stacking every entry and repeat in order. It also covers accepting a correct
  plan as a whole, and saying where a mistake is, such as a misplaced line.
- **Printing what was found.** Of the report's text, only `Result: PASS` is proved. Its lists, counts,
  percentages, `needs` figures, notes and drawings aren't, and nor are the faults named after `FAIL`.
- **Reading the options and the file.** `--help` exits with 0 and checks nothing, even if a plan is named.
- **Finishing:** that the program never crashes or hangs, and the time and memory that it takes.

The tests compare whole reports with those of a separate, plain model on thousands of generated plans.
Damaged plans have to be checked or refused with no crash. The built program is also run on the tallest
stacks that are allowed, on a 1 mm grid and on a tiny one, and on many different drawings on a 1 mm grid.
Smaller plans of that kind have to fit in 16 bytes for each square that's stacked.

`stet prove --thorough` checks the proofs, and `stet test --thorough --scripts` runs the tests.
