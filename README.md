# Pallet Layer Pattern Checker

`palletcheck` reads drawings of a pallet's layers and a stacking list. It reports carton counts, poorly
supported cartons, towers that nothing ties together, and the air channels that run from bottom to top.

    stet release -o out/palletcheck                    # builds it
    out/palletcheck examples/interlocked.plan          # passes
    out/palletcheck examples/columns.plan              # fails: ten separate towers
    out/palletcheck --detail < examples/faulty.plan    # also lists what each carton rests on

It exits with 0 if the stack passes, and with 1 if it has a poorly supported carton, separate towers or
no open air channel. It exits with 2 if the plan can't be read or has a mistake, which it places by line
(and in a drawing by column), and with 3 if the report can't be written. A stack of more than a million
cartons counts as a mistake. Any other code means that there's no verdict: 102 if memory runs out, which
takes huge drawings or `--detail` on very many layers, 141 if the report's reader goes away (as with
`| head`), and 101 for a bug in the program.

## Writing a plan

    # One square is 100 mm here, but any scale will do.
    pallet 12 x 10
    minimum support 75%
    carton A15C 4 x 3

    layer A
      +-++-++-++-+
      |o||o||o||o|
      |o||o||o||o|
      +-++-++-++-+
      +--++--++--+
      |oo||oo||oo|
      +--++--++--+
      +--++--++--+
      |oo||oo||oo|
      +--++--++--+

    stack
      repeat 2: A, A turned 180

Sizes are width x depth, in grid squares. Declare as many cartons and draw as many layers as you need.

**In a drawing, each character is one square.** Each carton has its own outline of `+`, `-` and `|`, drawn
on its outermost squares, so neighbors don't share lines. It has to match a declared size, either way
round. `o` is a vent hole through the carton, anywhere but on a corner, and `.` is a square with no
carton. A drawing covers the whole pallet, and ends at a blank line.

**The stacking list** comes last, and goes from the bottom up. Put layers on separate lines, or commas
between them. `repeat N:` stacks the rest of its line N times. After a layer's name, write any of
`turned 90`, `turned 180`, `turned 270` (all clockwise), `mirrored left-right` and `mirrored front-back`
(which swaps the drawing's first and last rows). They're applied in the order written.

## Reading the report

- **Support** is the number of a carton's squares that lie on cartons of the layer just below. Exactly the
  minimum is enough.
- **Bridging** counts the cartons that rest on two or more others. That's what interlocks a stack.
- **Towers** are the groups that a stack falls into, if you follow what rests on what. Touching side by
  side doesn't tie cartons together.
- **An air channel** is a patch of squares that have a hole or no carton in every layer. Air only goes
  straight up.

Rows and columns count from 1 at the top left, after any turn or mirror. A carton is named by its top
left square. `--detail` draws each layer as it's stacked.

## What's proved, and what isn't

Proved, for every plan that gets a report:
- Every carton that's recovered from a drawing has the sides of a declared size.
- A carton's support is exactly the number of its squares that the layer below covers. It's poor exactly
  when that's under the minimum, with no rounding.
- Every square of a channel is left clear by every layer, and every such square is in a channel.
- A stack never passes with a carton under the minimum, or with no square that's clear all the way up.
- Turning or mirroring a layer keeps its number of cartons, and moving an outline keeps its sides.

Checked at run time, for each carton that's placed: it's on the pallet, and overlaps no other.

Only tested: reading the plan and its marks, where moved cartons and holes end up, which cartons rest on
which, bridging, towers, how open squares are grouped into channels, which layer blocks the others, and
the report's text. Whole reports are compared with those of a separate, plain model on thousands of
generated plans, and the built program is run on a 1 mm grid and on 100,000 layers.
