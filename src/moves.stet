// Turns and mirrors layers about the middle of the pallet.
import ./grid { Pallet, Rect, Square }
import ./layers { Carton, Layer }

// Turns are clockwise, as seen from above.
pub table Move      | words: Str            | swaps_sides: Bool {
  turn_90           | "turned 90"           | true
  turn_180          | "turned 180"          | false
  turn_270          | "turned 270"          | true
  mirror_left_right | "mirrored left-right" | false
  mirror_front_back | "mirrored front-back" | false
}

pub fn Move.fits(self, pallet: Pallet) -> Bool { not @swaps_sides or pallet.width == pallet.depth }

// Where a square's center is from the middle of the pallet, in half squares.
spec fn from_middle(square: Square, pallet: Pallet) -> (Int, Int) {
  (2 * square.x + 1 - pallet.width, 2 * square.y + 1 - pallet.depth)
}

pub spec fn Move.takes(self, from: Square, to: Square, pallet: Pallet) -> Bool {
  (right, down) = from_middle(from, pallet)
  from_middle(to, pallet) == match self {
    :turn_90 => (-down, right)
    :turn_180 => (-right, -down)
    :turn_270 => (down, -right)
    :mirror_left_right => (-right, down)
    :mirror_front_back => (right, -down)
  }
}

spec fn Move.takes_outline(self, from: Rect, to: Rect, pallet: Pallet) -> Bool {
  (left, right) = (pallet.width - from.right, pallet.width - from.left)
  (top, bottom) = (pallet.depth - from.bottom, pallet.depth - from.top)
  (to.left, to.right, to.top, to.bottom) == match self {
    :turn_90 => (top, bottom, from.left, from.right)
    :turn_180 => (left, right, top, bottom)
    :turn_270 => (from.top, from.bottom, left, right)
    :mirror_left_right => (left, right, from.top, from.bottom)
    :mirror_front_back => (from.left, from.right, top, bottom)
  }
}

// The carton keeps its size, and each of its squares and holes goes where the move takes it.
pub spec fn Move.takes_carton(self, from: Carton, to: Carton, pallet: Pallet) -> Bool {
  to.size == from.size and every a: Square {
    every b: Square {
      if @takes(a, b, pallet) {
        to.outline.has(b) == from.outline.has(a) and to.vents.has(b) == from.vents.has(a)
      }
    }
  }
}

// No carton is lost, and none appears.
pub spec fn Move.takes_layer(self, from: Layer, to: Layer) -> Bool {
  to.pallet == from.pallet
    and to.cartons.size == from.cartons.size
    and every before in from.cartons {
      any after in to.cartons { @takes_carton(before, after, from.pallet) }
    }
    and every after in to.cartons {
      any before in from.cartons { @takes_carton(before, after, from.pallet) }
    }
}

// Making the moves in order takes one layer to the other.
pub spec fn lead_to(moves: [Move], from: Layer, to: Layer) -> Bool {
  // However many moves there are, no carton is lost or becomes one of another size.
  claim if result {
    to.pallet == from.pallet and to.cartons.size == from.cartons.size
  }

  claim if result {
    every after in to.cartons {
      any before in from.cartons { after.size == before.size }
    }
  }

  last = moves.last() else return identical(from, to)
  any before: Layer {
    lead_to(moves[..moves.size - 1], from, before) and last.takes_layer(before, to)
  }
}

fn Move.square(self, square: Square, pallet: Pallet) -> Square {
  claim if @fits(pallet) { @takes(square, result, pallet) }

  from_right = pallet.width - 1 - square.x
  from_bottom = pallet.depth - 1 - square.y
  match self {
    :turn_90 => Square { x: from_bottom, y: square.x }
    :turn_180 => Square { x: from_right, y: from_bottom }
    :turn_270 => Square { x: square.y, y: from_right }
    :mirror_left_right => Square { x: from_right, y: square.y }
    :mirror_front_back => Square { x: square.x, y: from_bottom }
  }
}

// So what was apart before a move is apart after it, and what was on the pallet stays on it.
pub proof fn squares_stay_apart_and_on_the_pallet(
  move: Move,
  a: Square,
  b: Square,
  pallet: Pallet,
) {
  require move.fits(pallet)
  claim (move.square(a, pallet) == move.square(b, pallet)) == (a == b)
  claim pallet.deck().has(move.square(a, pallet)) == pallet.deck().has(a)
}

fn Move.outline(self, outline: Rect, pallet: Pallet) -> Rect {
  // The outline goes just where its squares go, and keeps its sides.
  claim every square: Square {
    if @square(square, pallet) returns moved { result.has(moved) == outline.has(square) }
  }

  claim if @fits(pallet) { @takes_outline(outline, result, pallet) }
  claim if @swaps_sides {
    result.width() == outline.depth() and result.depth() == outline.width()
  } else {
    result.width() == outline.width() and result.depth() == outline.depth()
  }

  a = @square(outline.corner(), pallet)
  b = @square(Square { x: outline.right - 1, y: outline.bottom - 1 }, pallet)
  Rect {
    left: min(a.x, b.x),
    top: min(a.y, b.y),
    right: max(a.x, b.x) + 1,
    bottom: max(a.y, b.y) + 1,
  }
}

fn Move.carton(self, carton: Carton, pallet: Pallet) -> Carton {
  claim if @fits(pallet) { @takes_carton(carton, result, pallet) }
  claim if @fits(pallet) { @takes_outline(carton.outline, result.outline, pallet) }

  vents = Set.of(carton.vents.map(vent => @square(vent, pallet)))
  Carton(carton.size, @outline(carton.outline, pallet), vents)
}

// The cartons of the result are in reading order, like those of a drawing.
pub fn Move.layer(self, layer: Layer) -> Layer {
  require @fits(layer.pallet)
  claim result.cartons.size == layer.cartons.size
  claim @takes_layer(layer, result)

  var cartons = layer.cartons.map(carton => @carton(carton, layer.pallet))
  spec unsorted = cartons
  prove every i, a in cartons {
    every j, b in cartons { i == j or not a.outline.overlaps(b.outline) }
  }

  prove every a in cartons { layer.pallet.holds(a.outline) }
  cartons.sort_by(carton => (carton.outline.top, carton.outline.left))
  proof permutation_has_same_items(cartons, unsorted)
  prove every i, a in cartons {
    every j, b in cartons { i == j or not a.outline.overlaps(b.outline) }
  }

  var moved = Layer(layer.pallet)
  spec sorted = cartons
  for at, carton in take cartons {
    invariant moved.pallet == layer.pallet and identical(moved.cartons, sorted[..at])

    moved.add(carton)
  }

  moved
}

pub fn make_all(moves: [Move], layer: Frozen<Layer>) -> Frozen<Layer> {
  require moves.all(move => move.fits(layer.pallet))
  claim lead_to(moves, layer, result)

  var moved = layer
  for move in moves { moved = Frozen.of(move.layer(moved)) }

  moved
}
