// Reads a plan: the declarations and drawings, in any order, and then the stacking list.
import ./drawing
import ./grid { Length, Pallet }
import ./layers { CartonSize, Layer, Side, find_size }
import ./minimums { Minimums, Percent }
import ./moves { Move, Patterns }
import ./plans/lines { Line, PlanError, split_lines }
import ./plans/misplaced

// No real pallet comes near these. They stop a mistyped repeat from using up the machine's memory,
// or from running for hours.
const max_cartons = 1_000_000
const max_squares = 200_000_000  // over all layers, which allows 166 on a 1200 x 1000 grid

// One layer of the stack. Those that repeat share their Layer.
pub data Level { label: Text, layer: Frozen<Layer> }

pub data Plan {
  pallet: Pallet,
  minimum_support: Minimums,
  minimum_air: Minimums,
  sizes: List<CartonSize>,
  stack: List<Level>,  // from the bottom up
}

// Commas and colons belong to the stacking list, and names are printed in the report.
fn parse_name(line: Line, word: Str) -> Text {
  if word.char_list().any(c => c is ',' | ':' or c.is_unsafe_to_print()) {
    fail line.error("a name can't have a comma, a colon or a control character")
  }

  word
}

fn parse_pallet(line: Line) -> Pallet {
  usage = line.error("expected `pallet WIDTH x DEPTH` in grid squares, as in `pallet 12 x 10`")
  [_, width, "x", depth] = line.text.words().list() else fail usage
  Pallet {
    width: Length.of(width.to_int() else fail usage) else fail usage,
    depth: Length.of(depth.to_int() else fail usage) else fail usage,
  }
}

fn parse_percentage(word: Str) -> Int? { (try word.strip_suffix("%")).to_int() }

table MinimumKind | example: Str {
  support         | "75%"
  air             | "5%"
}

// Also returns the name of the size that it's for, or none if it's for all sizes.
fn parse_minimum(line: Line, kind: MinimumKind) -> (Percent, Text?) {
  example = "minimum {kind.name} {kind.example}"
  usage =
    line.error("expected a whole percentage from 0 to 100, as in `{example}` or `{example} for A`")
  (amount, size): (Str, Text?) = match line.text.words().list() {
    [_, _, word] => (word, none)
    [_, _, word, "for", name] => (word, name)
    else => fail usage
  }

  (Percent.of(parse_percentage(amount) else fail usage) else fail usage, size)
}

fn parse_size(line: Line) -> CartonSize {
  usage = line.error("expected `carton NAME WIDTH x DEPTH` in grid squares, as in `carton A 4 x 3`")
  too_small = line.error("each side of a carton needs at least 2 squares, for its corners")
  [_, name, width, "x", depth] = line.text.words().list() else fail usage
  CartonSize {
    name: parse_name(line, name),
    width: Side.of(width.to_int() else fail usage) else fail too_small,
    depth: Side.of(depth.to_int() else fail usage) else fail too_small,
  }
}

data Drawing { heading: Line, rows: List<Line> }

spec fn Drawing.is_lined_up(self) -> Bool {
  every row in @rows { row.indent == @rows[0].indent }
}

fn Drawing.read(self, pallet: Pallet, sizes: [CartonSize]) -> Layer {
  claim if succeeds {
    result.is_made_for(pallet, sizes) and result.cartons.size > 0
  }

  claim if succeeds {
    @is_lined_up() and drawing.is_picture_of(@rows.map(row => row.text), result)
  }

  // A correct drawing with a carton in it is never refused.
  claim every meant: Layer {
    if drawing.is_meant(meant, @rows.map(row => row.text), pallet, sizes)
        and meant.cartons.size > 0
        and @is_lined_up() {
      succeeds
    }
  }

  if @rows.size != pallet.depth {
    fail @heading.error(
      "this drawing is {@rows.size} deep, but the pallet is {pallet.depth} deep. "
        + "A drawing runs to the next blank line"
    )
  }

  if @rows.first_where(row => row.indent != @rows[0].indent) is some(shifted) {
    fail shifted.error(
      "this row isn't indented just like the drawing's first row. Draw '.' where there's no carton"
    )
  }

  layer = drawing.read(@rows.map(row => row.text), pallet, sizes) catch e {
    row = @rows[e.square.y]
    fail PlanError {
      line: row.number,
      column: row.indent.size + e.square.x + 1,
      message: e.message,
    }
  }

  if layer.cartons.is_empty() { fail @heading.error("this layer has no cartons") }
  layer
}

// All that comes before the stacking list.
data Declarations {
  pallet: Pallet? = none,
  minimum_support: Minimums = Minimums {},
  minimum_air: Minimums = Minimums {},
  named_sizes: List<(Text, Line)> = [],  // each size that a `minimum` line names, and that line
  sizes: List<CartonSize> = [],
  drawings: Map<Text, Drawing> = Map(),
}

fn Declarations.add_minimum(edit self, line: Line, kind: MinimumKind) {
  (percent, size) = parse_minimum(line, kind)
  edit minimums = if kind is :support { @minimum_support } else { @minimum_air }
  if size is some(name) {
    if minimums.by_size.has(name) {
      fail line.error("the minimum {kind.name} for {name} is declared twice")
    }

    minimums.by_size[name] = percent
    @named_sizes.push((name, line))
  } else {
    if minimums.for_all is not none { fail line.error("the minimum {kind.name} is declared twice") }
    minimums.for_all = percent
  }
}

fn Declarations.add_size(edit self, line: Line) {
  size = parse_size(line)
  if @sizes.any(other => other.name == size.name) {
    fail line.error("carton {size.name} is declared twice")
  }

  if find_size(@sizes, size.width, size.depth) is some(other) {
    fail line.error("a drawing couldn't tell {size.name} from {other.name}, which is the same size")
  }

  @sizes.push(size)
}

fn Declarations.add_drawing(edit self, heading: Line, rows: [Line]) {
  [_, word] = heading.text.words().list() else fail heading.error("expected `layer NAME`")
  name = parse_name(heading, word)
  if @drawings.has(name) { fail heading.error("layer {name} is drawn twice") }
  misplaced.refuse_in_drawing(rows)
  @drawings[name] = Drawing { heading, rows }
}

// This has to wait for all the declarations, since a size can be declared after its minimum.
fn Declarations.check_named_sizes(self) {
  for (name, line) in @named_sizes {
    if not @sizes.any(size => size.name == name) {
      fail line.error("no carton called {name} is declared")
    }
  }
}

fn Declarations.read_drawings(self, pallet: Pallet) -> Map<Text, Frozen<Layer>> {
  // Each name gets the layer that's drawn under it.
  claim if succeeds {
    every name, layer in result {
      layer.is_made_for(pallet, @sizes)
        and layer.cartons.size > 0
        and @drawings.get(name) is some(picture)
        and drawing.is_picture_of(picture.rows.map(row => row.text), layer)
    }
  }

  var drawn = Map<Text, Frozen<Layer>>()
  for name, picture in @drawings { drawn[name] = Frozen.of(picture.read(pallet, @sizes)) }
  drawn
}

fn parse_declarations(lines: [Line]) -> Declarations {
  var declared = Declarations {}, next = 0
  while next < lines.size {
    line = lines[next]
    next += 1
    if line.text.is_empty() { continue }
    keyword = line.keyword()
      else fail line.error("expected pallet, minimum, carton, layer, or stack alone on its line")
    match keyword {
      :pallet => {
        if declared.pallet is not none { fail line.error("the pallet is declared twice") }
        declared.pallet = parse_pallet(line)
      }
      :minimum => match line.text.words().list() {
        [_, "support", ..] => declared.add_minimum(line, :support)
        [_, "air", ..] => declared.add_minimum(line, :air)
        else => fail line.error(
          "expected a whole percentage of support or air, as in `minimum support 75%` or "
            + "`minimum air 5%`"
        )
      }
      :carton => declared.add_size(line)
      :layer => {
        first_row = next
        while next < lines.size and not lines[next].text.is_empty() { next += 1 }
        declared.add_drawing(line, lines[first_row..next])
      }
    }
  }

  declared
}

fn parse_move(line: Line, written: Str, pallet: Pallet) -> Move {
  claim if succeeds { result.words == written and result.fits(pallet) }

  move = Move.all.first_where(each_move => each_move.words == written) else {
    known = Move.all.map(each_move => each_move.words).join(", ")
    fail line.error("`{written}` isn't one of: {known}")
  }

  if not move.fits(pallet) { fail line.error("a quarter turn needs a square pallet") }
  move
}

// The layer is one of those that were drawn, after any number of moves.
spec fn comes_from(layer: Layer, drawn: Map<Text, Frozen<Layer>>) -> Bool {
  any _, original in drawn {
    any made: List<Move> { moves.lead_to(made, original, layer) }
  }
}

// The first word names the drawing, and each pair after it is the next move that's made.
spec fn is_listed_as(words: [Str], layer: Layer, drawn: Map<Text, Frozen<Layer>>) -> Bool {
  name = words.first() else return false
  original = drawn.get(name) else return false
  pairs = words[1..].chunks(2).list()
  any made: List<Move> {
    made.size == pairs.size
      and every at, move in made { move.words == pairs[at].join(" ") }
      and moves.lead_to(made, original, layer)
  }
}

// Reads a layer's name and then its moves, which are made in the order that they're written.
fn parse_level(line: Line, entry: Str, edit patterns: Patterns) -> Level {
  claim identical(patterns.drawn, old patterns.drawn)
  claim if succeeds { comes_from(result.layer, patterns.drawn) }
  claim if succeeds {
    is_listed_as(entry.words().list(), result.layer, patterns.drawn)
  }

  words = entry.words().list()
  name = words.first() else fail line.error("expected a layer's name")
  layer = patterns.drawn.get(name) else fail line.error("no layer called {name} is drawn")
  pairs = words[1..].chunks(2).list()
  written = pairs.map(pair => parse_move(line, pair.join(" "), layer.pallet))
  Level { label: words.join(" "), layer: patterns.make(name, written) }
}

// Splits `repeat 3: A, B` into its count and its layers. A line with no colon isn't a repeat.
fn parse_repeat(line: Line) -> (Int, Str)? {
  (prefix, some(entries)) = line.text.cut(':') else return none
  usage = line.error("expected a count of 1 or more, as in `repeat 3: A, B`")
  ["repeat", digits] = prefix.words().list() else fail usage
  count = digits.to_int() else fail usage
  if count < 1 { fail usage }
  (count, entries)
}

spec fn cartons_in(stack: [Level]) -> Int { stack.sum(level => level.layer.cartons.size) }

spec fn is_within_limits(stack: [Level], pallet: Pallet) -> Bool {
  cartons_in(stack) <= 1_000_000 and stack.size * pallet.width * pallet.depth <= 200_000_000
}

fn repeated(levels: [Level], count: Int) -> List<Level> {
  require count >= 1
  claim result.size == count * levels.size and cartons_in(result) == count * cartons_in(levels)
  claim every at, level in result { identical(level, levels[at % levels.size]) }

  var stack = List<Level>()
  for done in 0..count {
    invariant stack.size == done * levels.size and cartons_in(stack) == done * cartons_in(levels)

    stack.extend(levels)
  }

  stack
}

fn parse_stack(lines: [Line], drawn: Map<Text, Frozen<Layer>>, pallet: Pallet) -> List<Level> {
  claim if succeeds {
    every level in result { comes_from(level.layer, drawn) }
  }

  claim if succeeds { is_within_limits(result, pallet) }

  var stack = List<Level>(), cartons: i128 = 0, patterns = Patterns(drawn)
  var required_indent: Str? = none  // only just after a repeat
  for line in lines {
    invariant cartons == cartons_in(stack) and is_within_limits(stack, pallet)

    if line.text.is_empty() { continue }
    if required_indent is some(indent) and line.indent != indent {
      fail line.error(
        "a repeat covers only its own line, so the next line needs just the same indent. "
          + "To repeat several layers, put commas between them"
      )
    }

    repeat = parse_repeat(line)
    required_indent = if repeat is none { none } else { line.indent[..] }
    (count, entries) = repeat else (1, line.text[..])
    levels = entries.split(',').list().map(entry => parse_level(line, entry, edit patterns))
    cartons += i128(count) * levels.sum(level => level.layer.cartons.size)
    if cartons > max_cartons {
      fail line.error("the stack has more than {max_cartons} cartons, which is too many to check")
    }

    height = stack.size + count * levels.size
    if height * pallet.width * pallet.depth > max_squares {
      fail line.error(
        "the stack's layers have more than {max_squares} squares, which is too many to check"
      )
    }

    prove every level in levels { comes_from(level.layer, drawn) }
    stack.append(repeated(levels, count))
  }

  stack
}

fn missing(example: Str) -> PlanError {
  PlanError { message: "the plan needs a line like `{example}`" }
}

pub fn parse(text: Str) -> Plan {
  // Every layer that's stacked is on the plan's pallet, with cartons of the plan's sizes.
  claim if succeeds {
    result.stack.size > 0 and every level in result.stack {
      level.layer.is_made_for(result.pallet, result.sizes) and level.layer.cartons.size > 0
    }
  }

  // However a repeat is mistyped, there's a limit to the cartons and the squares to check.
  claim if succeeds { is_within_limits(result.stack, result.pallet) }

  lines = split_lines(text)
  heading = lines.find_where(line => line.text == "stack")
  declared = parse_declarations(lines[..heading else lines.size])
  if heading is some(at) {
    misplaced.refuse_in_list(lines[at + 1..], name => declared.drawings.has(name))
  }

  declared.check_named_sizes()
  pallet = declared.pallet else fail missing("pallet 12 x 10")
  minimum_support = declared.minimum_support
  if minimum_support.is_empty() { fail missing("minimum support 75%") }

  drawn = declared.read_drawings(pallet)
  stack_at = heading else fail PlanError { message: "the plan needs a `stack` line and a list" }
  stack = parse_stack(lines[stack_at + 1..], drawn, pallet)
  if stack.is_empty() { fail lines[stack_at].error("the stacking list is empty") }
  Plan { pallet, minimum_support, minimum_air: declared.minimum_air, sizes: declared.sizes, stack }
}
