// Recovers cartons from a drawing of a layer, in which each character is one grid square.
//
//     +--++-+.
//     |o ||o|.
//     +--++-+.
//
// Each carton has an outline of its own, drawn on its outermost squares. If neighbors shared their
// lines, a gap that cartons surround would look just like another carton.
import ./grid { Pallet, Rect, Square }
import ./layers { Carton, CartonSize, Layer, find_size }

const bare: u8 = '.'
const corner: u8 = '+'
const across: u8 = '-'
const down: u8 = '|'
const inside: u8 = ' '
const vent: u8 = 'o'

pub data DrawingError { square: Square, message: Text }

// What a carton looks like on one of its squares. The marks are spelled out here, so that a slip
// in the constants above can't change the claims too.
pub spec fn is_mark_of(mark: u8, carton: Carton, square: Square) -> Bool {
  is_on_side = square.x == carton.outline.left or square.x + 1 == carton.outline.right
  is_on_end = square.y == carton.outline.top or square.y + 1 == carton.outline.bottom
  if is_on_side and is_on_end { return mark == '+' and not carton.vents.holes().has(square) }
  if carton.vents.holes().has(square) { return mark == 'o' }
  mark == if is_on_side { '|' } else if is_on_end { '-' } else { ' ' }
}

pub spec fn is_drawn_at(rows: [Text], carton: Carton, square: Square) -> Bool {
  0 <= square.y < rows.size
    and 0 <= square.x < rows[square.y].size
    and is_mark_of(rows[square.y][square.x], carton, square)
}

pub spec fn is_drawn_in(rows: [Text], carton: Carton) -> Bool {
  every square: Square {
    if carton.outline.has(square) { is_drawn_at(rows, carton, square) }
  }
}

// The rows are a picture of just this layer: each carton is drawn, and nothing else is.
pub spec fn is_picture_of(rows: [Text], layer: Layer) -> Bool {
  rows.size == layer.pallet.depth
    and every row in rows { row.size == layer.pallet.width }
    and every carton in layer.cartons { is_drawn_in(rows, carton) }
    and every square: Square {
      if layer.pallet.deck().has(square) and rows[square.y][square.x] != '.' {
        any carton in layer.cartons { carton.outline.has(square) }
      }
    }
}

// What someone meant who drew the rows correctly.
pub spec fn is_meant(layer: Layer, rows: [Text], pallet: Pallet, sizes: [CartonSize]) -> Bool {
  layer.is_made_for(pallet, sizes) and is_picture_of(rows, layer)
}

pub spec fn has_outline(layer: Layer, outline: Rect) -> Bool {
  any carton in layer.cartons { carton.outline == outline }
}

// The mark that belongs on a square of an outline, if there's no vent hole there.
fn plain_mark(outline: Rect, square: Square) -> u8 {
  is_on_side = square.x == outline.left or square.x == outline.right - 1
  is_on_end = square.y == outline.top or square.y == outline.bottom - 1
  match (is_on_side, is_on_end) {
    (true, true) => corner
    (true, false) => down
    (false, true) => across
    (false, false) => inside
  }
}

fn check_rows(rows: [Text], pallet: Pallet) {
  claim if succeeds {
    every row in rows { row.size == pallet.width }
  }

  claim every layer: Layer {
    if layer.pallet == pallet and is_picture_of(rows, layer) { succeeds }
  }

  for y, row in rows {
    for x, mark in row.bytes {
      if not [bare, corner, across, down, inside, vent].has(mark) {
        message = "a drawing can only have the marks + - | o . and spaces"
        fail DrawingError { square: Square { x, y }, message }
      }
    }

    if row.size != pallet.width {
      message = "this row is {row.size} wide, but the pallet is {pallet.width} wide"
      fail DrawingError { square: Square { x: min(row.size, pallet.width), y }, message }
    }
  }
}

// Follows the top and the left side from a top left corner, to the corners where they end.
fn trace_outline(rows: [Text], start: Square) -> Rect {
  claim every carton: Carton {
    if is_drawn_in(rows, carton) and carton.outline.corner() == start {
      succeeds and result == carton.outline
    }
  }

  top_row = rows[start.y]
  var x = start.x + 1, y = start.y + 1
  while x < top_row.size and [across, vent].has(top_row[x]) {
    invariant start.x < x and every passed in start.x + 1..x { top_row[passed] != corner }

    x += 1
  }

  prove every carton: Carton {
    if is_drawn_in(rows, carton) and carton.outline.corner() == start {
      is_drawn_at(rows, carton, Square { x: carton.outline.right - 1, y: start.y })
        and is_drawn_at(rows, carton, Square { x, y: start.y })
        and x == carton.outline.right - 1
    }
  }

  if top_row.get(x) != corner {
    fail DrawingError { square: start, message: "the top side from this corner doesn't end in a +" }
  }

  while y < rows.size and [down, vent].has(rows[y][start.x]) {
    invariant start.y < y and every passed in start.y + 1..y { rows[passed][start.x] != corner }

    y += 1
  }

  prove every carton: Carton {
    if is_drawn_in(rows, carton) and carton.outline.corner() == start {
      is_drawn_at(rows, carton, Square { x: start.x, y: carton.outline.bottom - 1 })
        and is_drawn_at(rows, carton, Square { x: start.x, y })
        and y == carton.outline.bottom - 1
    }
  }

  if y == rows.size or rows[y][start.x] != corner {
    fail DrawingError {
      square: start,
      message: "the left side from this corner doesn't end in a +",
    }
  }

  Rect { left: start.x, top: start.y, right: x + 1, bottom: y + 1 }
}

spec fn is_read(rows: [Text], outline: Rect, holes: [Square], square: Square) -> Bool {
  0 <= square.y < rows.size
    and 0 <= square.x < rows[square.y].size
    and if holes.has(square) {
      rows[square.y][square.x] == vent and plain_mark(outline, square) != corner
    } else {
      rows[square.y][square.x] == plain_mark(outline, square)
    }
}

// Checks every mark on and inside the outline. A hole can be anywhere but on a corner.
fn read_holes(rows: [Text], outline: Rect) -> List<Square> {
  claim if succeeds {
    every square in result { outline.has(square) }
  }

  claim if succeeds {
    every square: Square {
      if outline.has(square) { is_read(rows, outline, result, square) }
    }
  }

  claim every carton: Carton {
    if is_drawn_in(rows, carton) and carton.outline == outline { succeeds }
  }

  var holes = List<Square>()
  squares = outline.squares()
  for at, square in squares {
    invariant every found in holes { outline.has(found) and is_read(rows, outline, holes, found) }
    invariant every done in squares[..at] { is_read(rows, outline, holes, done) }

    mark = rows[square.y][square.x]
    expected = plain_mark(outline, square)
    if mark == vent and expected != corner {
      holes.push(square)
    } else if mark != expected {
      message = "expected '{Char(expected)}' in this carton, but found '{Char(mark)}'"
      fail DrawingError { square, message }
    }
  }

  holes
}

fn read_carton(rows: [Text], start: Square, sizes: [CartonSize]) -> Carton {
  claim if succeeds {
    sizes.has(result.size) and result.outline.has(start) and is_drawn_in(rows, result)
  }

  claim every carton: Carton {
    if is_drawn_in(rows, carton) and carton.outline.corner() == start and sizes.has(carton.size) {
      succeeds and result.outline == carton.outline
    }
  }

  mark = rows[start.y][start.x]
  if mark != corner {
    message = "'{Char(mark)}' is outside every carton. Give each carton four sides of its own, "
      + "and draw '.' where there's no carton"
    fail DrawingError { square: start, message }
  }

  outline = trace_outline(rows, start)
  holes = read_holes(rows, outline)
  size = find_size(sizes, outline.width(), outline.depth()) else {
    message = "this outline is {outline.width()} x {outline.depth()}, which isn't a declared size"
    fail DrawingError { square: start, message }
  }

  Carton(size, outline, holes)
}

pub fn read(rows: [Text], pallet: Pallet, sizes: [CartonSize]) -> Layer {
  require rows.size == pallet.depth

  // Every carton is of a declared size.
  claim if succeeds {
    every carton in result.cartons { sizes.has(carton.size) }
  }

  // No mark is ignored, and no carton or hole is made up.
  claim if succeeds { result.pallet == pallet and is_picture_of(rows, result) }

  // A correct drawing is never refused, and each outline in it is read as just that one carton.
  claim every meant: Layer {
    if is_meant(meant, rows, pallet, sizes) {
      succeeds
        and every carton in result.cartons { has_outline(meant, carton.outline) }
        and every carton in meant.cartons { has_outline(result, carton.outline) }
    }
  }

  check_rows(rows, pallet)

  // In reading order, the first square of a carton is its top left corner.
  var layer = Layer(pallet)
  squares = pallet.deck().squares()
  for at, square in squares {
    invariant layer.pallet == pallet
    invariant every carton in layer.cartons { sizes.has(carton.size) and is_drawn_in(rows, carton) }
    invariant every done in squares[..at] {
      rows[done.y][done.x] == bare or any carton in layer.cartons { carton.outline.has(done) }
    }

    invariant every meant: Layer {
      if is_meant(meant, rows, pallet, sizes) {
        every carton in layer.cartons { has_outline(meant, carton.outline) }
      }
    }

    if rows[square.y][square.x] == bare or layer.carton_at(square) is not none { continue }
    prove every earlier: Square {
      if pallet.deck().has(earlier) and earlier.is_before(square) { squares[..at].has(earlier) }
    }

    prove every meant: Layer {
      if is_meant(meant, rows, pallet, sizes) {
        every next in meant.cartons {
          if next.outline.has(square) {
            layer.is_free(next.outline) and next.outline.corner() == square
          }
        }
      }
    } by {
      prove every next in meant.cartons {
        if next.outline.has(square) {
          layer.is_free(next.outline)
            and is_drawn_at(rows, next, next.outline.corner())
            and not squares[..at].has(next.outline.corner())
        }
      }
    }

    carton = read_carton(rows, square, sizes)
    if not layer.has_room(carton.outline) {
      fail DrawingError { square, message: "this outline overlaps another" }
    }

    layer.add(carton)
  }

  prove every meant: Layer {
    if is_meant(meant, rows, pallet, sizes) {
      every carton in meant.cartons {
        is_drawn_at(rows, carton, carton.outline.corner())
          and squares.has(carton.outline.corner())
          and has_outline(layer, carton.outline)
      }
    }
  }

  layer
}

fn mark_at(layer: Layer, square: Square) -> u8 {
  carton = layer.cartons[layer.carton_at(square) else return bare]
  if carton.vents.has(square) { vent } else { plain_mark(carton.outline, square) }
}

pub fn draw(layer: Layer) -> List<Text> {
  layer.pallet.draw(square => Char(mark_at(layer, square)))
}
