// Reads a plan: the declarations and drawings, in any order, and then the stacking list.
import ./grid { Pallet }
import ./layers { CartonSize, Layer }
import ./minimums { Minimums }
import ./moves { Move, Patterns }
import ./plans/declarations
import ./plans/drawn_layers
import ./plans/lines { Line, PlanError, split_lines }
import ./plans/misplaced

// No real pallet comes near these. They stop a mistyped repeat from using up the machine's memory,
// or from running for hours.
const max_cartons = 1_000_000
const max_squares = 200_000_000  // over all layers, which allows 166 on a 1200 x 1000 grid

// One layer of the stack. Those that repeat share their Layer.
pub data Level { label: Text, layer: Frozen<Layer> }

pub data Plan {
  pallet: Pallet,
  minimum_support: Minimums,
  minimum_air: Minimums,
  sizes: List<CartonSize>,
  stack: List<Level>,  // from the bottom up
}

fn parse_move(line: Line, written: Str, pallet: Pallet) -> Move {
  claim if succeeds { result.words == written and result.fits(pallet) }

  move = Move.all.first_where(each_move => each_move.words == written) else {
    known = Move.all.map(each_move => each_move.words).join(", ")
    fail line.error("`{written}` isn't one of: {known}")
  }

  if not move.fits(pallet) { fail line.error("a quarter turn needs a square pallet") }
  move
}

// The layer is one of those that were drawn, after any number of moves.
spec fn comes_from(layer: Layer, drawn: Map<Text, Frozen<Layer>>) -> Bool {
  any _, original in drawn {
    any made: List<Move> { moves.lead_to(made, original, layer) }
  }
}

// The first word names the drawing, and each pair after it is the next move that's made.
spec fn is_listed_as(words: [Str], layer: Layer, drawn: Map<Text, Frozen<Layer>>) -> Bool {
  name = words.first() else return false
  original = drawn.get(name) else return false
  pairs = words[1..].chunks(2).list()
  any made: List<Move> {
    made.size == pairs.size
      and every at, move in made { move.words == pairs[at].join(" ") }
      and moves.lead_to(made, original, layer)
  }
}

// Reads a layer's name and then its moves, which are made in the order that they're written.
fn parse_level(line: Line, entry: Str, edit patterns: Patterns) -> Level {
  claim identical(patterns.drawn, old patterns.drawn)
  claim if succeeds { comes_from(result.layer, patterns.drawn) }
  claim if succeeds {
    is_listed_as(entry.words().list(), result.layer, patterns.drawn)
  }

  words = entry.words().list()
  name = words.first() else fail line.error("expected a layer's name")
  layer = patterns.drawn.get(name) else fail line.error("no layer called {name} is drawn")
  pairs = words[1..].chunks(2).list()
  written = pairs.map(pair => parse_move(line, pair.join(" "), layer.pallet))
  Level { label: words.join(" "), layer: patterns.make(name, written) }
}

// Splits `repeat 3: A, B` into its count and its layers. A line with no colon isn't a repeat.
fn parse_repeat(line: Line) -> (Int, Str)? {
  (prefix, some(entries)) = line.text.cut(':') else return none
  usage = line.error("expected a count of 1 or more, as in `repeat 3: A, B`")
  ["repeat", digits] = prefix.words().list() else fail usage
  count = digits.to_int() else fail usage
  if count < 1 { fail usage }
  (count, entries)
}

spec fn cartons_in(stack: [Level]) -> Int { stack.sum(level => level.layer.cartons.size) }

spec fn is_within_limits(stack: [Level], pallet: Pallet) -> Bool {
  cartons_in(stack) <= 1_000_000 and stack.size * pallet.width * pallet.depth <= 200_000_000
}

fn repeated(levels: [Level], count: Int) -> List<Level> {
  require count >= 1
  claim result.size == count * levels.size and cartons_in(result) == count * cartons_in(levels)
  claim every at, level in result { identical(level, levels[at % levels.size]) }

  var stack = List<Level>()
  for done in 0..count {
    invariant stack.size == done * levels.size and cartons_in(stack) == done * cartons_in(levels)

    stack.extend(levels)
  }

  stack
}

fn parse_stack(lines: [Line], drawn: Map<Text, Frozen<Layer>>, pallet: Pallet) -> List<Level> {
  claim if succeeds {
    every level in result { comes_from(level.layer, drawn) }
  }

  claim if succeeds { is_within_limits(result, pallet) }

  var stack = List<Level>(), cartons: i128 = 0, patterns = Patterns(drawn)
  var required_indent: Str? = none  // only just after a repeat
  for line in lines {
    invariant cartons == cartons_in(stack) and is_within_limits(stack, pallet)

    if line.text.is_empty() { continue }
    if required_indent is some(indent) and line.indent != indent {
      fail line.error(
        "a repeat covers only its own line, so the next line needs just the same indent. "
          + "To repeat several layers, put commas between them"
      )
    }

    repeat = parse_repeat(line)
    required_indent = if repeat is none { none } else { line.indent[..] }
    (count, entries) = repeat else (1, line.text[..])
    levels = entries.split(',').list().map(entry => parse_level(line, entry, edit patterns))
    cartons += i128(count) * levels.sum(level => level.layer.cartons.size)
    if cartons > max_cartons {
      fail line.error("the stack has more than {max_cartons} cartons, which is too many to check")
    }

    height = stack.size + count * levels.size
    if height * pallet.width * pallet.depth > max_squares {
      fail line.error(
        "the stack's layers have more than {max_squares} squares, which is too many to check"
      )
    }

    prove every level in levels { comes_from(level.layer, drawn) }
    stack.append(repeated(levels, count))
  }

  stack
}

fn missing(example: Str) -> PlanError {
  PlanError { message: "the plan needs a line like `{example}`" }
}

pub fn parse(text: Str) -> Plan {
  // Every layer that's stacked is on the plan's pallet, with cartons of the plan's sizes.
  claim if succeeds {
    result.stack.size > 0 and every level in result.stack {
      level.layer.is_made_for(result.pallet, result.sizes) and level.layer.cartons.size > 0
    }
  }

  // However a repeat is mistyped, there's a limit to the cartons and the squares to check.
  claim if succeeds { is_within_limits(result.stack, result.pallet) }

  lines = split_lines(text)
  heading = lines.find_where(line => line.text == "stack")
  declared = declarations.parse(lines[..heading else lines.size])
  if heading is some(at) {
    misplaced.refuse_in_list(lines[at + 1..], name => declared.drawings.has(name))
  }

  declared.check_named_sizes()
  pallet = declared.pallet else fail missing("pallet 12 x 10")
  minimum_support = declared.minimum_support
  if minimum_support.is_empty() { fail missing("minimum support 75%") }

  drawn = drawn_layers.read_all(declared.drawings, pallet, declared.sizes)
  stack_at = heading else fail PlanError { message: "the plan needs a `stack` line and a list" }
  stack = parse_stack(lines[stack_at + 1..], drawn, pallet)
  if stack.is_empty() { fail lines[stack_at].error("the stacking list is empty") }
  Plan { pallet, minimum_support, minimum_air: declared.minimum_air, sizes: declared.sizes, stack }
}
