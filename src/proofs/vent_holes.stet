part of vent_holes

spec fn Vents.holes_before(self, end: Int) -> [Square] {
  if end <= 0 or end > @marks.size { return [] }
  @holes_before(end - 1) + if @marks[end - 1] { [@square_at(end - 1)] } else { [] }
}

proof fn holes_are_marked(vents: Vents, end: Int) {
  require 0 <= end <= vents.marks.size
  decreases end
  claim vents.holes_before(end).all_distinct(hole => hole)
  claim every square: Square {
    vents.holes_before(end).has(square)
      == (vents.outline.has(square)
        and position(vents.outline, square) < end
        and vents.marks[position(vents.outline, square)])
  }

  if end > 0 { holes_are_marked(vents, end - 1) }
}

proof fn mark_is_hole(vents: Vents, at: Int) {
  require 0 <= at < vents.marks.size
  claim vents.marks[at] == vents.holes().has(vents.square_at(at))

  holes_are_marked(vents, vents.marks.size)
}

pub proof fn same_holes_are_equal(a: Vents, b: Vents) {
  claim (a == b)
    == (a.outline == b.outline
      and every square: Square { a.holes().has(square) == b.holes().has(square) })

  if a.outline == b.outline
      and every square: Square { a.holes().has(square) == b.holes().has(square) } {
    prove every at, mark in a.marks { mark == b.marks[at] } by {
      mark_is_hole(a, at)
      mark_is_hole(b, at)
    }
  }
}
