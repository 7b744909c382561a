// Reads all that comes before the stacking list: the pallet, the minimums, the sizes of carton, and
// where each drawing starts and ends.
import ../grid { Length, Pallet }
import ../layers { CartonSize, Side, find_size }
import ../minimums { Minimums, Percent }
import ./drawn_layers { Drawing }
import ./lines { Line }
import ./misplaced

// Commas and colons belong to the stacking list, and names are printed in the report.
fn parse_name(line: Line, word: Str) -> Text {
  if word.char_list().any(c => c is ',' | ':' or c.is_unsafe_to_print()) {
    fail line.error("a name can't have a comma, a colon or a control character")
  }

  word
}

fn parse_pallet(line: Line) -> Pallet {
  usage = line.error("expected `pallet WIDTH x DEPTH` in grid squares, as in `pallet 12 x 10`")
  [_, width, "x", depth] = line.text.words().list() else fail usage
  Pallet {
    width: Length.of(width.to_int() else fail usage) else fail usage,
    depth: Length.of(depth.to_int() else fail usage) else fail usage,
  }
}

fn parse_percentage(word: Str) -> Int? { (try word.strip_suffix("%")).to_int() }

table MinimumKind | example: Str {
  support         | "75%"
  air             | "5%"
}

// Also returns the name of the size that it's for, or none if it's for all sizes.
fn parse_minimum(line: Line, kind: MinimumKind) -> (Percent, Text?) {
  example = "minimum {kind.name} {kind.example}"
  usage =
    line.error("expected a whole percentage from 0 to 100, as in `{example}` or `{example} for A`")
  (amount, size): (Str, Text?) = match line.text.words().list() {
    [_, _, word] => (word, none)
    [_, _, word, "for", name] => (word, name)
    else => fail usage
  }

  (Percent.of(parse_percentage(amount) else fail usage) else fail usage, size)
}

fn parse_size(line: Line) -> CartonSize {
  usage = line.error("expected `carton NAME WIDTH x DEPTH` in grid squares, as in `carton A 4 x 3`")
  too_small = line.error("each side of a carton needs at least 2 squares, for its corners")
  [_, name, width, "x", depth] = line.text.words().list() else fail usage
  CartonSize {
    name: parse_name(line, name),
    width: Side.of(width.to_int() else fail usage) else fail too_small,
    depth: Side.of(depth.to_int() else fail usage) else fail too_small,
  }
}

pub data Declarations {
  pallet: Pallet? = none,
  minimum_support: Minimums = Minimums {},
  minimum_air: Minimums = Minimums {},
  named_sizes: List<(Text, Line)> = [],  // each size that a `minimum` line names, and that line
  sizes: List<CartonSize> = [],
  drawings: Map<Text, Drawing> = Map(),
}

fn Declarations.add_minimum(edit self, line: Line, kind: MinimumKind) {
  (percent, size) = parse_minimum(line, kind)
  edit minimums = if kind is :support { @minimum_support } else { @minimum_air }
  if size is some(name) {
    if minimums.by_size.has(name) {
      fail line.error("the minimum {kind.name} for {name} is declared twice")
    }

    minimums.by_size[name] = percent
    @named_sizes.push((name, line))
  } else {
    if minimums.for_all is not none { fail line.error("the minimum {kind.name} is declared twice") }
    minimums.for_all = percent
  }
}

fn Declarations.add_size(edit self, line: Line) {
  size = parse_size(line)
  if @sizes.any(other => other.name == size.name) {
    fail line.error("carton {size.name} is declared twice")
  }

  if find_size(@sizes, size.width, size.depth) is some(other) {
    fail line.error("a drawing couldn't tell {size.name} from {other.name}, which is the same size")
  }

  @sizes.push(size)
}

fn Declarations.add_drawing(edit self, heading: Line, rows: [Line]) {
  [_, word] = heading.text.words().list() else fail heading.error("expected `layer NAME`")
  name = parse_name(heading, word)
  if @drawings.has(name) { fail heading.error("layer {name} is drawn twice") }
  misplaced.refuse_in_drawing(rows)
  @drawings[name] = Drawing { heading, rows }
}

// This has to wait for all the declarations, since a size can be declared after its minimum.
pub fn Declarations.check_named_sizes(self) {
  for (name, line) in @named_sizes {
    if not @sizes.any(size => size.name == name) {
      fail line.error("no carton called {name} is declared")
    }
  }
}

pub fn parse(lines: [Line]) -> Declarations {
  var declared = Declarations {}, next = 0
  while next < lines.size {
    line = lines[next]
    next += 1
    if line.text.is_empty() { continue }
    keyword = line.keyword()
      else fail line.error("expected pallet, minimum, carton, layer, or stack alone on its line")
    match keyword {
      :pallet => {
        if declared.pallet is not none { fail line.error("the pallet is declared twice") }
        declared.pallet = parse_pallet(line)
      }
      :minimum => match line.text.words().list() {
        [_, "support", ..] => declared.add_minimum(line, :support)
        [_, "air", ..] => declared.add_minimum(line, :air)
        else => fail line.error(
          "expected a whole percentage of support or air, as in `minimum support 75%` or "
            + "`minimum air 5%`"
        )
      }
      :carton => declared.add_size(line)
      :layer => {
        first_row = next
        while next < lines.size and not lines[next].text.is_empty() { next += 1 }
        declared.add_drawing(line, lines[first_row..next])
      }
    }
  }

  declared
}
