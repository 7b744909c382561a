# Reviews

The owner has decided all eight cases below. Cases 1, 5, 7 and 8 are mended. The others, and the question
about a carton with nothing under it, stay as they are. README.md and NOTES.md have today's rules.

## 2027-01-07, after "Set the minimum support for each size"

**No bug found.**

### What was tried
- 20,000 generated plans, against a model written for this review. Every report and exit code matched
  exactly. The plans had minimums of both kinds by size, every move, shuffled declarations, comments,
  CR LF, and names such as `for`, `stack` and `repeat`. A damaged copy of each was checked or refused,
  with no crash.
- Odd percentages and `for` clauses, broken stacking lists, huge numbers, other encodings, a plan given
  twice, a list cut short at each byte, and a report piped back in.
- A link, a folder, odd options, and input or output that's closed or full.
- The limits: a million cartons in one layer or in a million, 200 million squares, 10,000 sizes and
  50,000 drawings. The slowest took 24 s (166 layers on a 1 mm grid, with `--detail`).

### For the owner to decide
Each of these does what NOTES.md or README.md says, but could hurt a user. The worst is first.

1. **A `#` in a layer's name drops the rest of its line in the list, with no warning.** In
   examples/interlocked.plan, call the layer `P#1` and stack `P#1, P#1, P#1`. That's read as one layer
   called `P`, and gives `Cartons: 10 in 1 layer` and `Result: PASS`. Called `A`, the same three layers
   fail as ten separate towers. Only NOTES.md says that `#` starts a comment even inside a word. Should
   that be refused?
2. **Tall untied columns can pass without even a note.** With that example's layer `A`, stack
   `A, A turned 180` and then `repeat 8: A`. It passes, with a note that the top isn't tied. Add a top
   layer with a single carton lying across two columns, and the note goes, though nothing ties the other
   eight columns. Should one bridging carton be enough to silence it?
3. **A size that's left without a minimum support passes on one square.** If the only line is
   `minimum support 90% for tray`, a 3 x 3 `half` resting on 1 of its 9 squares gives
   `Support: every carton has enough` and `Result: PASS`. The ticket asks for this, but a forgotten line
   looks just the same, and only `Least support` (11%) shows it. Should the report name such sizes?
4. **A stack of sealed cartons passes if there's a bare strip beside it.** Eight layers of one 4 x 3
   carton with no holes, on a 5 x 3 pallet, pass with `note: no air reaches 8 cartons`. It takes a
   `minimum air` line to fail them. Should bare pallet alone count as an open channel?
5. **Many drawings on a 1 mm grid take gigabytes.** Twelve 1200 x 1000 drawings, each stacked four ways
   (48 layers, a 14 MB plan), took 4.9 GB. That's well inside both limits. Three drawings in ten layers
   took 0.75 GB. README.md warns only of "huge drawings". Is so fine a grid needed?

The open question in NOTES.md still needs an answer too. As it says, a carton with nothing under it fails
with `needs 1`, even under `minimum support 0%`.

## 2027-01-07, second review of the same code

**No bug found.** This one looked where the review above didn't.

### What was tried
- The tickets' promise that old plans get the same report: 5,000 generated plans against the build from
  before support by size, and 5,000 against the one from before `minimum air`. Nothing differed but the
  note on air that its ticket asked for.
- On the first 5,000, giving each size the general minimum changed only the support heading, and stacking
  the drawings from `--detail` gave the same findings. A stray mark was placed at its line and column.
- Pipes that stall for two minutes, a named pipe, a terminal, signals while reading, working and writing,
  and a limit on the report's file size. No run that was cut off exited with 0 or 1.
- Awkward shapes: a channel that snakes across a 1 mm grid, 600,000 separate channels, crossed slats, a
  row of 100,000 cartons, and 100,000 layers listed on one line. None took over 3 s.
- Names with accents, wide or invisible characters, and lines in the wrong place.
- Two gaps that README.md names, neither likely to hurt. `-h` beside a failing plan exits with 0, and a
  300-letter name in a million layers still gets its report.

### For the owner to decide
These also keep to README.md and NOTES.md. The worst is first, and the five above are still open.

6. **A stack that leans until it would fall can pass, with no note on it.** On a 12 x 3 pallet with
   `minimum support 75%`, stack eight layers of one 4 x 3 carton, each one column to the right of the
   last. The middle of the upper seven is then two columns beyond the bottom carton's edge. Each has 75%
   on the layer just below, so it gives `Towers: none` and `Result: PASS`. (Its air channel is the bare
   last column, as in case 4.) Should a lean that adds up be reported?
7. **A layer that's lined up under a `repeat` is stacked only once.** With the layer of
   examples/interlocked.plan, this passes as `50 in 5 layers`, with four layers in columns:

       repeat 4: A
                 A turned 180

   Someone who meant `repeat 4: A, A turned 180` has had a different stack checked, and only the counts
   and the table of layers show it. Should a line that's indented further than the `repeat` be refused?
8. **A declaration straight under a drawing can be reported as missing.** In examples/interlocked.plan,
   move `minimum support 75%` to just under the drawing's last row. It's refused with
   ``the plan needs a line like `minimum support 75%` `` and no line number, though those very words are
   in the file. The same happens if it's after the stacking list. A `carton half 3 x 2` under the drawing
   gives `no carton called half is declared`, at a correct `minimum support 90% for half`. Refusing is
   right, but neither message points to the missing blank line. Should they?
