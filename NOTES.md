# Notes

## Open questions
SPEC.md leaves these open. Each says what the program does today.

- **Are columns that stand on an interlocked base towers?** No: the base joins them. Nothing holds
  their tops, though, so the report has a note, without failing the stack, if any layer above the last
  one with a bridging carton has two or more cartons. So one bridging carton in the top layer removes
  the note, even if it leaves other columns free. The alternative is to note or fail each free column
  over some height, which the packhouse would have to give.
- **How much air is enough?** The packhouse gives no minimum, so a stack fails for air only if no
  channel at all is open. A strip of pallet that no layer covers counts as a channel, even at the edge.
- **Does a vent hole give support?** Yes. A square with a hole is still part of its carton, both for
  the carton that rests and for the one below.
- **Can cartons overhang the pallet?** No: a drawing is exactly the pallet's size. So a layer can take
  a quarter turn only on a square pallet.
- **How large can a stack be?** One of more than 1,000,000 cartons is refused, and so is one whose
  layers come to more than 200,000,000 squares, which is 166 layers of a 1200 x 1000 grid. Such a stack
  can only be a mistyped repeat, and checking it could take hours or use up the machine's memory. The
  alternative is one limit on layers, such as 1,000, which would catch smaller slips too.

## Rules that must always hold
1. Every outline that I draw is counted as one carton of a size that I declared, or my plan is refused.
   No mark is ignored.
2. Turning or mirroring a layer never loses, resizes or overlaps a carton, and its holes move with it.
3. A carton's support is exactly the number of its squares that lie on a carton of the layer below.
4. A carton is called poorly supported exactly when it's under my minimum, with no rounding. One that
   hangs in the air never passes.
5. Cartons are in the same tower exactly when a chain of cartons, each resting on or under the next,
   joins them.
6. An air channel is called open only if every layer leaves it clear, and no open one is missed. None
   is split in two, or merged with another.
7. A stack never passes with a poorly supported carton, separate towers or no open air channel. One
   with none of those faults always passes.

## Other rules
- The pallet fully supports the bottom layer.
- A stack of one layer has no towers. In a taller one, a bottom carton with nothing on it is a tower of
  its own, and fails the stack.
- The minimum is a whole percentage from 1 to 100. Percentages in the report are rounded down.
- A carton is at least 2 x 2 squares. Two sizes can't have the same sides, since a drawing couldn't tell
  them apart.
- Every drawing is checked, even if it isn't stacked, and needs at least one carton.
- A name is one word, with no comma, colon or control character. Capitals matter, and `#` starts a
  comment anywhere.
- Lines end with LF or CR LF. Any other kind of line break inside a line is refused, even in a comment.
- Only the first mistake that's found in a plan is reported.
- Open squares are one channel if they share a side. It's "through vent holes" if any part of it is.
