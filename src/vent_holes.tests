const outline = Rect { left: 2, top: 1, right: 5, bottom: 3 }

test "any holes are kept exactly, in whatever order they're given" {
  holes = outline.squares().filter(_ => each(false, true))
  vents = Vents(outline, holes.reversed())
  expect vents.list() == holes and vents == Vents(outline, holes)
  for square in (Rect { left: 0, top: 0, right: 7, bottom: 4 }).squares() {
    expect vents.has(square) == holes.has(square)
  }
}
