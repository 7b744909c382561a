// Recovers cartons from a drawing of a layer, in which each character is one grid square.
//
//     +--++-+.
//     |o ||o|.
//     +--++-+.
//
// Each carton has an outline of its own, drawn on its outermost squares. If neighbors shared their
// lines, a gap that cartons surround would look just like another carton.
import ./grid { Pallet, Rect, Square }
import ./layers { Carton, CartonSize, Layer, find_size, has_sides }

const bare: u8 = '.'
const corner: u8 = '+'
const across: u8 = '-'
const down: u8 = '|'
const inside: u8 = ' '
const vent: u8 = 'o'

pub data DrawingError { square: Square, message: Text }

// The mark that belongs on a square of an outline, if there's no vent hole there.
fn plain_mark(outline: Rect, square: Square) -> u8 {
  is_on_side = square.x == outline.left or square.x == outline.right - 1
  is_on_end = square.y == outline.top or square.y == outline.bottom - 1
  match (is_on_side, is_on_end) {
    (true, true) => corner
    (true, false) => down
    (false, true) => across
    (false, false) => inside
  }
}

fn check_rows(rows: [Text], pallet: Pallet) {
  for y, row in rows {
    for x, mark in row.bytes {
      if not [bare, corner, across, down, inside, vent].has(mark) {
        message = "a drawing can only have the marks + - | o . and spaces"
        fail DrawingError { square: Square { x, y }, message }
      }
    }

    if row.size != pallet.width {
      message = "this row is {row.size} wide, but the pallet is {pallet.width} wide"
      fail DrawingError { square: Square { x: min(row.size, pallet.width), y }, message }
    }
  }
}

// Follows the top and the left side from a top left corner, to the corners where they end.
fn trace_outline(rows: [Text], start: Square) -> Rect {
  top_row = rows[start.y]
  var x = start.x + 1, y = start.y + 1
  while x < top_row.size and [across, vent].has(top_row[x]) { x += 1 }
  if top_row.get(x) != corner {
    fail DrawingError { square: start, message: "the top side from this corner doesn't end in a +" }
  }

  while y < rows.size and [down, vent].has(rows[y][start.x]) { y += 1 }
  if y == rows.size or rows[y][start.x] != corner {
    fail DrawingError {
      square: start,
      message: "the left side from this corner doesn't end in a +",
    }
  }

  Rect { left: start.x, top: start.y, right: x + 1, bottom: y + 1 }
}

// Checks every mark on and inside the outline. A hole can be anywhere but on a corner.
fn read_vents(rows: [Text], outline: Rect) -> Set<Square> {
  var vents = Set<Square>()
  for square in outline.squares() {
    mark = rows[square.y][square.x]
    expected = plain_mark(outline, square)
    if mark == vent and expected != corner {
      vents.add(square)
    } else if mark != expected {
      message = "expected '{Char(expected)}' in this carton, but found '{Char(mark)}'"
      fail DrawingError { square, message }
    }
  }

  vents
}

fn read_carton(rows: [Text], start: Square, sizes: [CartonSize]) -> Carton {
  mark = rows[start.y][start.x]
  if mark != corner {
    message = "'{Char(mark)}' is outside every carton. Give each carton four sides of its own, "
      + "and draw '.' where there's no carton"
    fail DrawingError { square: start, message }
  }

  outline = trace_outline(rows, start)
  vents = read_vents(rows, outline)
  size = find_size(sizes, outline.width(), outline.depth()) else {
    message = "this outline is {outline.width()} x {outline.depth()}, which isn't a declared size"
    fail DrawingError { square: start, message }
  }

  Carton(size, outline, vents)
}

pub fn read(rows: [Text], pallet: Pallet, sizes: [CartonSize]) -> Layer {
  require rows.size == pallet.depth

  // Every carton has the sides of a declared size.
  claim if succeeds {
    every carton in result.cartons {
      sizes.has(carton.size)
        and has_sides(
          carton.size,
          carton.outline.right - carton.outline.left,
          carton.outline.bottom - carton.outline.top,
        )
    }
  }

  check_rows(rows, pallet)

  // In reading order, the first square of a carton is its top left corner.
  var layer = Layer(pallet)
  for square in pallet.deck().squares() {
    if rows[square.y][square.x] == bare or layer.carton_at(square) is not none { continue }
    carton = read_carton(rows, square, sizes)
    if not layer.has_room(carton.outline) {
      fail DrawingError { square, message: "this outline overlaps another" }
    }

    layer.add(carton)
  }

  layer
}

fn mark_at(layer: Layer, square: Square) -> u8 {
  carton = layer.cartons[layer.carton_at(square) else return bare]
  if carton.vents.has(square) { vent } else { plain_mark(carton.outline, square) }
}

pub fn draw(layer: Layer) -> List<Text> {
  layer.pallet.draw(square => Char(mark_at(layer, square)))
}
