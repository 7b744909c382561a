const small = CartonSize { name: "small", width: 2, depth: 2 }
const long = CartonSize { name: "long", width: 4, depth: 2 }

test "an outline matches a size in either orientation" {
  expect find_size([small, long], 4, 2) == long
  expect find_size([small, long], 2, 4) == long
  expect find_size([small, long], 4, 4) is none
  expect find_size([], 2, 2) is none
}

test "a layer knows which carton covers each square, and where there's room" {
  var layer = Layer(Pallet { width: 4, depth: 3 })
  outline = Rect { left: 0, top: 1, right: 2, bottom: 3 }
  layer.add(Carton(small, outline, []))
  expect layer.carton_at(Square { x: 1, y: 2 }) == 0
  expect layer.carton_at(Square { x: 2, y: 2 }) is none
  expect layer.has_room(Rect { left: 2, top: 0, right: 4, bottom: 2 })
  expect not layer.has_room(Rect { left: 1, top: 0, right: 3, bottom: 2 })
  expect not layer.has_room(Rect { left: 3, top: 0, right: 5, bottom: 2 })
}

test "a carton is found on just its own squares, however it lies across the tiles" {
  var layer = Layer(Pallet { width: 30, depth: 30 })
  (left, top) = (each(2, 7, 8, 9), each(2, 7, 8, 9))
  (width, depth) = (each(2, 8, 9, 19), each(2, 8, 9, 19))
  outlines = [
    Rect { left: left - 2, top: top - 2, right: left, bottom: top },
    Rect { left, top, right: left + width, bottom: top + depth },
    Rect { left: left + width, top, right: left + width + 2, bottom: top + 2 },
  ]

  for outline in outlines {
    size = CartonSize { name: "any", width: outline.width(), depth: outline.depth() }
    layer.add(Carton(size, outline, []))
  }

  for square in layer.pallet.deck().squares() {
    expect layer.carton_at(square) == outlines.find_where(outline => outline.has(square))
  }
}
