# Pallet Layer Pattern Checker

`palletcheck` reads drawings of a pallet's layers and a stacking list. It reports carton counts, poorly
supported cartons, towers that nothing ties together, the air channels that run from bottom to top, and
the cartons that get too little of that air.

    stet release -o out/palletcheck                    # builds it
    out/palletcheck examples/interlocked.plan          # passes
    out/palletcheck examples/columns.plan              # fails: ten separate towers
    out/palletcheck --detail < examples/faulty.plan    # also lists what each carton rests on

It exits with 0 if the stack passes, and with 1 if it has a poorly supported carton, separate towers, no
open air channel or a carton with too little air. It exits with 2 if the plan can't be read or has a
mistake, which it places by line (and in a drawing by column), and with 3 if the report can't be written.
A stack of more than a million cartons counts as a mistake, and so does one of more than 200 million
squares (the pallet's squares times the layers).

Any other code means that there's no verdict. 102 is for running out of memory, unless the system kills
the program first. That takes huge drawings, or very long names or lists of moves in a very tall stack,
since the report repeats them for each layer. 141 means that the report's reader went away, as with
`| head`. 101 means a bug in the program, or that `--help` couldn't be written.

## Writing a plan

    # One square is 100 mm here, but any scale will do.
    pallet 12 x 10
    minimum support 75%
    carton A15C 4 x 3

    layer A
      +-++-++-++-+
      |o||o||o||o|
      |o||o||o||o|
      +-++-++-++-+
      +--++--++--+
      |oo||oo||oo|
      +--++--++--+
      +--++--++--+
      |oo||oo||oo|
      +--++--++--+

    stack
      repeat 2: A, A turned 180

Sizes are width x depth, in grid squares. Declare as many cartons and draw as many layers as you need.

**Minimums** for each carton's support and air go anywhere among the declarations:

    minimum support 75%
    minimum support 90% for A15C
    minimum air 5%
    minimum air 10% for A15C

The first of each kind is for all sizes. The second replaces it, up or down, for one declared size. A size
that neither covers has no minimum of that kind. Each is a whole percentage from 0 to 100, and can be given
only once. A plan needs at least one `minimum support` line, in either form. `minimum air` is optional.

**In a drawing, each character is one square.** Each carton has its own outline of `+`, `-` and `|`, drawn
on its outermost squares, so neighbors don't share lines. It has to match a declared size, either way
round. `o` is a vent hole through the carton, anywhere but on a corner, and `.` is a square with no
carton. A drawing covers the whole pallet, and ends at a blank line. Its rows all have the same indent.

**The stacking list** comes last, and goes from the bottom up. Put layers on separate lines, or commas
between them. `repeat N:` stacks the rest of its line N times. After a layer's name, write any of
`turned 90`, `turned 180`, `turned 270` (all clockwise), `mirrored left-right` and `mirrored front-back`
(which swaps the drawing's first and last rows). They're applied in the order written.

## Reading the report

- **Support** is the number of a carton's squares that lie on cartons of the layer just below. Exactly the
  minimum is enough. A carton with nothing under it always has too little, even if its minimum is 0% or it
  has none.
- **Bridging** counts the cartons that rest on two or more others. That's what interlocks a stack.
- **Towers** are the groups that a stack falls into, if you follow what rests on what. Touching side by
  side doesn't tie cartons together.
- **An air channel** is a patch of squares that have a hole or no carton in every layer. Air only goes
  straight up.
- **A carton's air** is the number of its own hole squares that lie in an open channel, out of all its
  squares. A bare gap beside it gives it nothing. Exactly the minimum is enough.

If any `minimum support` line names a size, the support heading gives no percentage, and `needs` goes by
each carton's own size:

    Support: 1 carton with too little
      layer 2, tray at row 3, column 3: 9 of 12 squares (75%), needs 11

With no `minimum air` line, the report only notes how many cartons get no air at all. With any, even 0%,
it gives each layer's `Least air`, `--detail` gives each carton's air, and a section lists those with too
little:

    Carton air: 5 cartons with too little
      half at row 1, column 1 in layers 1-3, 5, 7: 1 of 6 squares (16%), needs 3
        too few holes: 2 squares
        layer 4 blocks 1 square

`needs` is the fewest squares that would be enough. `too few holes` means that no restacking can help.
Each blocked hole is put down to the lowest layer that blocks it, below the carton or above.

Rows and columns count from 1 at the top left, after any turn or mirror. A carton is named by its top
left square. `--detail` draws each layer as it's stacked.

## What's proved, and what isn't

These are proved for every run that finishes. That the program never crashes or hangs is only tested.

| Subject | Proved | Where the proof stops: these are only tested |
|-|-|-|
| Drawings | A drawing that's accepted is an exact picture of the cartons and holes that were read from it, so no mark is ignored or made up. Each carton has the sides of a declared size. A correct drawing with a carton in it is never refused, and gives just the outlines that were drawn. | Splitting the plan into declarations, drawings and comments, and reading its names and numbers. Placing a mistake. |
| Turns and mirrors | A move takes each carton, with its size and its holes, to just where it should go. None is lost or added, overlaps another or leaves the pallet. Each entry in the list gives the drawing that it names, after just its moves, in the order written. Every carton that's stacked has a declared size. | Which words name which move. Splitting the list into entries and counts, and stacking them all in its order. |
| Limits | No stack of more than a million cartons or 200 million squares is accepted. | That every smaller one is, and the time and memory that it takes. |
| Support | A carton's support is exactly the number of its squares that the layer below covers. It's poor exactly when that's under its size's minimum, with no rounding, or is no squares at all. The list that's made for the report has each such carton once, and no other. A carton rests on just the cartons that it overlaps, by the exact number of squares on each, and bridges exactly when there are two or more. | Reading the `minimum support` lines. Printing that list, with its heading, its order and `needs`. The percentages and totals in the report. |
| Towers | None are found exactly when the stack has one layer, or chains of cartons resting on each other join it all. Otherwise each carton is in just one tower, and two share one exactly when such a chain joins them. The top is found to be untied exactly when a layer above the bottom one has two or more cartons, and no carton there or higher bridges. | Printing the note about an untied top. |
| Air | A square is in a channel exactly when every layer leaves it clear, and then in just one. Two share a channel exactly when a path of such squares joins them, side to side. Each other square is put down to the lowest layer that blocks it. | Whether a channel is called "through vent holes". |
| A carton's air | It's exactly the number of the carton's own holes that every layer leaves clear. It's too little exactly when it's under the size's minimum, with no rounding, and `needs` is the fewest squares that aren't. The list that's made for the report has each such carton once, and no other. Two share an entry exactly when they cover the same squares and have the same holes. An entry puts each blocked hole down to just the lowest layer that blocks it. | Reading the `minimum air` lines. Printing that list, with its order, its ranges of layers and `too few holes`. The percentages, `Least air` and the note on cartons with no air. |
| The verdict | A stack passes exactly when it has no poorly supported carton, no separate towers, a square that's clear all the way up, and no carton with too little air. So none passes with a carton that hangs in the air, whatever its minimum, or with one that gets no air though its minimum is above 0%. The exit code is then 0, and otherwise 1, unless the report can't be written, which gives 3. With 0 or 1, the whole report was printed, and it ends in `Result: PASS` exactly with 0. A plan that can't be read or is refused gives 2. | Reading the file and the options, and that a correct plan is accepted as a whole. The rest of the report's text, including its order and its drawings. |

The proofs take the claims of Stet's own libraries as given. No rule depends on a check at run time.

For the rest, whole reports are compared with those of a separate, plain model on thousands of generated
plans, and damaged plans have to be checked or refused with no crash. The built program is run on the
tallest stacks that are allowed, on a 1 mm grid and on a tiny one, with and without a minimum air. On the tiny
one, it's also run with nearly every carton under its size's minimum support.
