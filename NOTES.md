# Notes

## Rules that must always hold
1. Every outline that I draw is counted as one carton of a size that I declared, or my plan is refused.
   No mark is ignored.
2. Turning or mirroring a layer never loses, resizes or overlaps a carton, and its holes move with it.
   Nothing overhangs the pallet, so a layer can take a quarter turn only on a square one.
3. A carton's support is exactly the number of its squares that lie on a carton of the layer below,
   whether or not either has a hole there. The pallet fully supports the bottom layer.
4. A carton is called poorly supported exactly when it's under its size's minimum, with no rounding, or
   hangs in the air, and then it's listed exactly once. So with a minimum of 0% or none, one that hangs
   in the air still never passes, and is listed with `needs 1`.
5. Cartons are in the same tower exactly when a chain of cartons, each resting on or under the next,
   joins them. So a bottom carton with nothing on it is a tower of its own, unless there's just one layer.
6. An air channel is called open only if every layer leaves it clear, and no open one is missed. None
   is split in two, or merged with another.
7. A carton's air is exactly the number of its own hole squares that every layer leaves clear. Each of
   its other hole squares is put down to just one layer: the lowest that blocks it.
8. A carton has too little air exactly when it's under its size's minimum, with no rounding, and then
   it's listed exactly once.
9. A stack never passes with a poorly supported carton, separate towers, no open air channel or a
   carton with too little air. One with none of those faults always passes.
10. Nothing that I write is dropped as a comment unless its `#` starts the line or follows white space.
    Any Unicode white space will do, such as a no-break space, but a zero-width space won't.
11. A plan with a misplaced line, as README.md defines it, is never told that something is missing. That
    line is found before any other mistake in a drawing's rows or in the list, except a bad line break
    or `#`.

## Other rules
In a plan:
- Lines end with LF or CR LF. Any other kind of line break inside a line is refused, even in a comment.
- A name is one word, with no comma, colon, `#` or control character. Capitals matter.
- A line's first word runs to the first space or tab, so `carton,` doesn't make a line misplaced.
- Indents are the same only if they have the same characters, so a tab never matches spaces.
- A carton is at least 2 x 2 squares. Two sizes can't have the same sides, since a drawing couldn't tell
  them apart.
- Every drawing is checked, even if it isn't stacked, and needs at least one carton.
- Only the first mistake that's found is reported.

In the report:
- Percentages are rounded down.
- Under a plain `minimum support 0%`, cartons that hang in the air are headed `with too little`, since
  `with less than 0%` would be false.
- A channel is `through vent holes` if any part of it is.
- `Least air` covers all of a layer's cartons, even those of a size with no minimum.
- The lines of cartons with too little air go by their lowest layer, then row, then column.
