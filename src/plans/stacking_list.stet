// Reads the stacking list: its repeats, and the name and the moves of each layer.
import ../grid { Pallet }
import ../layers { Layer, StackedLayer }
import ../moves { Move, Patterns }
import ./limits { LimitedStack, is_within_limits }
import ./lines { Line }

fn parse_move(line: Line, written: Str, pallet: Pallet) -> Move {
  claim if succeeds { result.words == written and result.fits(pallet) }

  move = Move.all.first_where(each_move => each_move.words == written) else {
    known = Move.all.map(each_move => each_move.words).join(", ")
    fail line.error("`{written}` isn't one of: {known}")
  }

  if not move.fits(pallet) { fail line.error("a quarter turn needs a square pallet") }
  move
}

// The layer is one of those that were drawn, after any number of moves.
spec fn comes_from(layer: Layer, drawn: Map<Text, Frozen<Layer>>) -> Bool {
  any _, original in drawn {
    any made: List<Move> { moves.lead_to(made, original, layer) }
  }
}

// The first word names the drawing, and each pair after it is the next move that's made.
spec fn is_listed_as(words: [Str], layer: Layer, drawn: Map<Text, Frozen<Layer>>) -> Bool {
  name = words.first() else return false
  original = drawn.get(name) else return false
  pairs = words[1..].chunks(2).list()
  any made: List<Move> {
    made.size == pairs.size
      and every at, move in made { move.words == pairs[at].join(" ") }
      and moves.lead_to(made, original, layer)
  }
}

// Reads a layer's name and then its moves, which are made in the order that they're written.
fn parse_entry(line: Line, entry: Str, edit patterns: Patterns) -> StackedLayer {
  claim identical(patterns.drawn, old patterns.drawn)
  claim if succeeds {
    is_listed_as(entry.words().list(), result.layer, patterns.drawn)
  }

  words = entry.words().list()
  name = words.first() else fail line.error("expected a layer's name")
  layer = patterns.drawn.get(name) else fail line.error("no layer called {name} is drawn")
  pairs = words[1..].chunks(2).list()
  written = pairs.map(pair => parse_move(line, pair.join(" "), layer.pallet))
  StackedLayer { label: words.join(" "), layer: patterns.make(name, written) }
}

// Splits `repeat 3: A, B` into its count and its layers. A line with no colon isn't a repeat.
fn parse_repeat(line: Line) -> (Int, Str)? {
  (prefix, some(entries)) = line.text.cut(':') else return none
  usage = line.error("expected a count of 1 or more, as in `repeat 3: A, B`")
  ["repeat", digits] = prefix.words().list() else fail usage
  count = digits.to_int() else fail usage
  if count < 1 { fail usage }
  (count, entries)
}

// Otherwise a layer that's lined up under a repeat would seem to be repeated too.
fn check_indent_after(repeat_line: Line, line: Line) {
  if line.indent != repeat_line.indent {
    fail line.error(
      "a repeat covers only its own line, so the next line needs just the same indent. "
        + "To repeat several layers, put commas between them"
    )
  }
}

fn parse_entries(line: Line, entries: Str, edit patterns: Patterns) -> List<StackedLayer> {
  claim identical(patterns.drawn, old patterns.drawn)
  claim if succeeds {
    every stacked in result { comes_from(stacked.layer, patterns.drawn) }
  }

  entries.split(',').list().map(entry => parse_entry(line, entry, edit patterns))
}

pub fn parse(list: [Line], drawn: Map<Text, Frozen<Layer>>, pallet: Pallet) -> List<StackedLayer> {
  claim if succeeds {
    every stacked in result { comes_from(stacked.layer, drawn) }
  }

  claim if succeeds { is_within_limits(result, pallet) }

  var stack = LimitedStack(pallet), patterns = Patterns(drawn)
  var repeat_above: read Line? = none  // only on the next line after it
  for line in list {
    if line.text.is_empty() { continue }
    if repeat_above is some(above) { check_indent_after(above, line) }
    repeat = parse_repeat(line)
    repeat_above = if repeat is none { none } else { line }
    (count, entries) = repeat else (1, line.text[..])
    stack.add(line, parse_entries(line, entries, edit patterns), count)
  }

  stack.layers
}
