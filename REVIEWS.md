# Reviews

## 2027-01-07, after "Set the minimum support for each size"

**No bug found.**

### What was tried
- 20,000 generated plans, against a model written for this review. Every report and exit code matched
  exactly. The plans had minimums of both kinds by size, every move, shuffled declarations, comments,
  CR LF, and names such as `for`, `stack` and `repeat`. A damaged copy of each was checked or refused,
  with no crash.
- Odd percentages and `for` clauses, broken stacking lists, huge numbers, other encodings, a plan given
  twice, a list cut short at each byte, and a report piped back in.
- A link, a folder, odd options, and input or output that's closed or full.
- The limits: a million cartons in one layer or in a million, 200 million squares, 10,000 sizes and
  50,000 drawings. The slowest took 24 s (166 layers on a 1 mm grid, with `--detail`).

### For the owner to decide
Each of these does what NOTES.md or README.md says, but could hurt a user. The worst is first.

1. **A `#` in a layer's name drops the rest of its line in the list, with no warning.** In
   examples/interlocked.plan, call the layer `P#1` and stack `P#1, P#1, P#1`. That's read as one layer
   called `P`, and gives `Cartons: 10 in 1 layer` and `Result: PASS`. Called `A`, the same three layers
   fail as ten separate towers. Only NOTES.md says that `#` starts a comment even inside a word. Should
   that be refused?
2. **Tall untied columns can pass without even a note.** With that example's layer `A`, stack
   `A, A turned 180` and then `repeat 8: A`. It passes, with a note that the top isn't tied. Add a top
   layer with a single carton lying across two columns, and the note goes, though nothing ties the other
   eight columns. Should one bridging carton be enough to silence it?
3. **A size that's left without a minimum support passes on one square.** If the only line is
   `minimum support 90% for tray`, a 3 x 3 `half` resting on 1 of its 9 squares gives
   `Support: every carton has enough` and `Result: PASS`. The ticket asks for this, but a forgotten line
   looks just the same, and only `Least support` (11%) shows it. Should the report name such sizes?
4. **A stack of sealed cartons passes if there's a bare strip beside it.** Eight layers of one 4 x 3
   carton with no holes, on a 5 x 3 pallet, pass with `note: no air reaches 8 cartons`. It takes a
   `minimum air` line to fail them. Should bare pallet alone count as an open channel?
5. **Many drawings on a 1 mm grid take gigabytes.** Twelve 1200 x 1000 drawings, each stacked four ways
   (48 layers, a 14 MB plan), took 4.9 GB. That's well inside both limits. Three drawings in ten layers
   took 0.75 GB. README.md warns only of "huge drawings". Is so fine a grid needed?

The open question in NOTES.md still needs an answer too. As it says, a carton with nothing under it fails
with `needs 1`, even under `minimum support 0%`.
