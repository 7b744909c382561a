# Notes

## Open questions
None.

## Rules that must always hold
1. Every outline that I draw is counted as one carton of a size that I declared, or my plan is refused.
   No mark is ignored.
2. Turning or mirroring a layer never loses, resizes or overlaps a carton, and its holes move with it.
3. A carton's support is exactly the number of its squares that lie on a carton of the layer below.
4. A carton is called poorly supported exactly when it's under its size's minimum, with no rounding, or
   hangs in the air, and then it's listed exactly once. One that hangs in the air never passes, even
   with a minimum of 0% or none.
5. Cartons are in the same tower exactly when a chain of cartons, each resting on or under the next,
   joins them.
6. An air channel is called open only if every layer leaves it clear, and no open one is missed. None
   is split in two, or merged with another.
7. A carton's air is exactly the number of its own hole squares that every layer leaves clear. Each of
   its other hole squares is put down to just one layer: the lowest that blocks it.
8. A carton has too little air exactly when it's under its size's minimum, with no rounding, and then
   it's listed exactly once.
9. A stack never passes with a poorly supported carton, separate towers, no open air channel or a
   carton with too little air. One with none of those faults always passes.
10. Nothing that I write is dropped as a comment unless its `#` starts the line or follows white space.
11. A plan with a misplaced line, as README.md defines it, is never told that something is missing.

## Other rules
- The pallet fully supports the bottom layer.
- A stack of one layer has no towers. In a taller one, a bottom carton with nothing on it is a tower of
  its own, and fails the stack.
- Columns on an interlocked base aren't towers. They get a note, which doesn't fail the stack, if any
  layer above the last one with a bridging carton has two or more cartons. One bridging carton on top
  counts as a tie.
- A square with a vent hole gives and takes support like any other.
- Nothing overhangs the pallet, so a layer can take a quarter turn only on a square one.
- Percentages in the report are rounded down.
- A `minimum` line can come before the size that it names. A second one of the same kind for all sizes,
  or for the same size, is a mistake even if it gives the same percentage.
- A carton whose size has no minimum support needs only one square, as at 0%. With none, it's listed
  with `needs 1`.
- The support heading gives no percentage if any `minimum support` line names a size, even one that
  isn't stacked. Under a plain `minimum support 0%`, cartons that hang in the air are headed
  `with too little`, since `with less than 0%` would be false.
- A strip of pallet that no layer covers is a channel, even at the edge, but gives no carton any air.
- `Least air` covers all of a layer's cartons, even those of a size with no minimum.
- Cartons with too little air share a line exactly when, as stacked, they cover the same squares and
  have the same holes. Lines go by their lowest layer, then row, then column.
- Only a plan with no `minimum air` line gets the note on cartons that no air reaches.
- A carton is at least 2 x 2 squares. Two sizes can't have the same sides, since a drawing couldn't tell
  them apart.
- Every drawing is checked, even if it isn't stacked, and needs at least one carton.
- A name is one word, with no comma, colon, `#` or control character. Capitals matter.
- Any Unicode white space will do before a comment's `#`, such as a no-break space. A zero-width space
  won't.
- Indents are the same only if they have the same characters, so a tab never matches spaces.
- Lines end with LF or CR LF. Any other kind of line break inside a line is refused, even in a comment.
- Only the first mistake that's found in a plan is reported. A misplaced line is found before any other
  mistake in a drawing's rows or in the list, except a bad line break or `#`.
- A line's first word runs to the first space or tab, so `carton,` doesn't make a line misplaced.
- Open squares are one channel if they share a side. It's "through vent holes" if any part of it is.
