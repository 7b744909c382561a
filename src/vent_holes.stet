// The vent holes in one carton.
part proofs/vent_holes

import ./grid { Rect, Square, area_of }

// A mark takes one byte for each square, where a Set would take dozens for each hole.
pub type Vents {
  pub readonly outline: Rect,
  marks: List<Bool>,  // for the outline's squares, in reading order
}
  claim @marks.size == area_of(@outline)

// Claims in other modules go by this, which keeps the arithmetic on positions out of their proofs.
pub spec fn Vents.holes(self) -> [Square] {
  opaque

  claim result.all_distinct(hole => hole) and every hole in result { @outline.has(hole) }

  proof holes_are_marked(self, @marks.size)

  @holes_before(@marks.size)
}

fn position(outline: Rect, square: Square) -> Int {
  (square.y - outline.top) * outline.width() + (square.x - outline.left)
}

fn Vents.square_at(self, at: Int) -> Square {
  proved require 0 <= at < @marks.size
  claim never panics

  Square { x: @outline.left + at % @outline.width(), y: @outline.top + at / @outline.width() }
}

pub fn Vents.new(outline: Rect, holes: [Square]) -> Vents {
  proved require every hole in holes { outline.has(hole) }
  claim result.outline == outline
  claim every square: Square { result.holes().has(square) == holes.has(square) }

  var marks = List.filled(outline.area(), false)
  for at, hole in holes {
    invariant every square: Square {
      if outline.has(square) { marks[position(outline, square)] == holes[..at].has(square) }
    }

    marks[position(outline, hole)] = true
  }

  vents = Vents { outline, marks }
  proof holes_are_marked(vents, vents.marks.size)
  vents
}

pub fn Vents.has(self, square: Square) -> Bool {
  claim result == @holes().has(square)

  proof holes_are_marked(self, @marks.size)
  @outline.has(square) and @marks[position(@outline, square)]
}

// Lists the holes in reading order.
pub fn Vents.list(self) -> List<Square> {
  claim result == @holes()

  var holes = List<Square>()
  for at, is_hole in @marks {
    if is_hole { holes.push(@square_at(at)) }
  }

  holes
}
