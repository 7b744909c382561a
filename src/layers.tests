const small = CartonSize { name: "small", width: 2, depth: 2 }
const long = CartonSize { name: "long", width: 4, depth: 2 }

test "an outline matches a size in either orientation" {
  expect find_size([small, long], 4, 2) == long
  expect find_size([small, long], 2, 4) == long
  expect find_size([small, long], 4, 4) is none
  expect find_size([], 2, 2) is none
}

test "a layer knows which carton covers each square, and where there's room" {
  var layer = Layer(Pallet { width: 4, depth: 3 })
  outline = Rect { left: 0, top: 1, right: 2, bottom: 3 }
  layer.add(Carton { size: small, outline, vents: Set() })
  expect layer.carton_at(Square { x: 1, y: 2 }) == 0
  expect layer.carton_at(Square { x: 2, y: 2 }) is none
  expect layer.has_room(Rect { left: 2, top: 0, right: 4, bottom: 2 })
  expect not layer.has_room(Rect { left: 1, top: 0, right: 3, bottom: 2 })
  expect not layer.has_room(Rect { left: 3, top: 0, right: 5, bottom: 2 })
}
