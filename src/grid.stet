// The grid that a pallet is drawn on, as seen from above.

// x runs to the right and y down the drawing, both from 0.
pub data Square { x: Int, y: Int }

// People count rows and columns from 1.
pub fn Square.place(self) -> Text { "row {@y + 1}, column {@x + 1}" }

// A rectangle of squares. `right` and `bottom` are just outside it.
pub data Rect { left: Int, top: Int, right: Int, bottom: Int } where left < right and top < bottom

pub fn Rect.of_square(square: Square) -> Rect {
  Rect { left: square.x, top: square.y, right: square.x + 1, bottom: square.y + 1 }
}

pub fn Rect.width(self) -> Int { @right - @left }
pub fn Rect.depth(self) -> Int { @bottom - @top }
pub fn Rect.area(self) -> Int { @width() * @depth() }
pub fn Rect.corner(self) -> Square { Square { x: @left, y: @top } }

// Claims use this in place of `Rect.area`, so that a slip there can't change them too. Nor can it
// overflow.
pub spec fn area_of(outline: Rect) -> Int {
  (outline.right - outline.left) * (outline.bottom - outline.top)
}

pub fn Rect.has(self, square: Square) -> Bool {
  @left <= square.x < @right and @top <= square.y < @bottom
}

// The smallest rectangle that holds them all.
pub fn Rect.around(rects: [Rect]) -> Rect {
  require not rects.is_empty()

  var span = rects[0]
  for rect in rects {
    span = Rect {
      left: min(span.left, rect.left),
      top: min(span.top, rect.top),
      right: max(span.right, rect.right),
      bottom: max(span.bottom, rect.bottom),
    }
  }

  span
}

pub spec fn Square.is_before(self, other: Square) -> Bool {
  @y < other.y or (@y == other.y and @x < other.x)
}

// Lists the squares in reading order.
pub fn Rect.squares(self) -> List<Square> {
  claim every square: Square { result.has(square) == @has(square) }
  claim result.size == (@right - @left) * (@bottom - @top)
  claim every j in 0..result.size {
    every i in 0..j { result[i].is_before(result[j]) }
  }

  var squares = List<Square>()
  for y in @top..@bottom {
    for x in @left..@right { squares.push(Square { x, y }) }
  }

  squares
}

pub type Length = Int where it >= 1
pub data Pallet { width: Length, depth: Length }

pub fn Pallet.deck(self) -> Rect { Rect { left: 0, top: 0, right: @width, bottom: @depth } }

pub spec fn Pallet.holds(self, rect: Rect) -> Bool {
  0 <= rect.left and rect.right <= @width and 0 <= rect.top and rect.bottom <= @depth
}

pub spec fn Rect.overlaps(self, other: Rect) -> Bool {
  @left < other.right and other.left < @right and @top < other.bottom and other.top < @bottom
}

// Draws the pallet with one character for each square, and returns the rows.
pub fn Pallet.draw(self, mark: fn(Square) -> Char) -> List<Text> {
  List.filled_by(@depth, y => {
    var row = ""
    for x in 0..@width { row.push_char(mark(Square { x, y })) }
    row
  })
}
