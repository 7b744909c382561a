// Turns and mirrors layers about the middle of the pallet.
import ./grid { Pallet, Rect, Square }
import ./layers { Carton, Layer }

// Turns are clockwise, as seen from above.
pub table Move      | words: Str            | swaps_sides: Bool {
  turn_90           | "turned 90"           | true
  turn_180          | "turned 180"          | false
  turn_270          | "turned 270"          | true
  mirror_left_right | "mirrored left-right" | false
  mirror_front_back | "mirrored front-back" | false
}

pub fn Move.fits(self, pallet: Pallet) -> Bool { not @swaps_sides or pallet.width == pallet.depth }

fn Move.square(self, square: Square, pallet: Pallet) -> Square {
  from_right = pallet.width - 1 - square.x
  from_bottom = pallet.depth - 1 - square.y
  match self {
    :turn_90 => Square { x: from_bottom, y: square.x }
    :turn_180 => Square { x: from_right, y: from_bottom }
    :turn_270 => Square { x: square.y, y: from_right }
    :mirror_left_right => Square { x: from_right, y: square.y }
    :mirror_front_back => Square { x: square.x, y: from_bottom }
  }
}

// So what was apart before a move is apart after it, and what was on the pallet stays on it.
pub proof fn squares_stay_apart_and_on_the_pallet(
  move: Move,
  a: Square,
  b: Square,
  pallet: Pallet,
) {
  require move.fits(pallet)
  claim (move.square(a, pallet) == move.square(b, pallet)) == (a == b)
  claim pallet.deck().has(move.square(a, pallet)) == pallet.deck().has(a)
}

fn Move.outline(self, outline: Rect, pallet: Pallet) -> Rect {
  // The outline goes just where its squares go, and keeps its sides.
  claim every square: Square {
    if @square(square, pallet) returns moved { result.has(moved) == outline.has(square) }
  }

  claim if @swaps_sides {
    result.width() == outline.depth() and result.depth() == outline.width()
  } else {
    result.width() == outline.width() and result.depth() == outline.depth()
  }

  a = @square(outline.corner(), pallet)
  b = @square(Square { x: outline.right - 1, y: outline.bottom - 1 }, pallet)
  Rect {
    left: min(a.x, b.x),
    top: min(a.y, b.y),
    right: max(a.x, b.x) + 1,
    bottom: max(a.y, b.y) + 1,
  }
}

fn Move.carton(self, carton: Carton, pallet: Pallet) -> Carton {
  vents = Set.of(carton.vents.map(vent => @square(vent, pallet)))
  Carton { size: carton.size, outline: @outline(carton.outline, pallet), vents }
}

// The cartons of the result are in reading order, like those of a drawing.
pub fn Move.layer(self, layer: Layer) -> Layer {
  require @fits(layer.pallet)
  claim result.cartons.size == layer.cartons.size

  var cartons = layer.cartons.map(carton => @carton(carton, layer.pallet))
  cartons.sort_by(carton => (carton.outline.top, carton.outline.left))

  var moved = Layer(layer.pallet)
  for carton in take cartons { moved.add(carton) }
  moved
}
