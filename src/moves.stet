// Turns and mirrors layers about the middle of the pallet.
import ./grid { Pallet, Rect, Square }
import ./layers { Carton, Layer }

// Turns are clockwise, as seen from above.
pub table Move      | words: Str            | swaps_sides: Bool {
  turn_90           | "turned 90"           | true
  turn_180          | "turned 180"          | false
  turn_270          | "turned 270"          | true
  mirror_left_right | "mirrored left-right" | false
  mirror_front_back | "mirrored front-back" | false
}

pub fn Move.fits(self, pallet: Pallet) -> Bool {
  claim result == (pallet.width == pallet.depth or self is not (:turn_90 | :turn_270))

  not @swaps_sides or pallet.width == pallet.depth
}

// Where a square's center is from the middle of the pallet, in half squares.
spec data Offset { right: Int, down: Int }

spec fn from_middle(square: Square, pallet: Pallet) -> Offset {
  Offset { right: 2 * square.x + 1 - pallet.width, down: 2 * square.y + 1 - pallet.depth }
}

// Where the moves take a square, if they're made in order.
spec fn after_moves(moves: [Move], start: Offset) -> Offset {
  last = moves.last() else return start
  Offset { right, down } = after_moves(moves[..moves.size - 1], start)
  match last {
    :turn_90 => Offset { right: -down, down: right }
    :turn_180 => Offset { right: -right, down: -down }
    :turn_270 => Offset { right: down, down: -right }
    :mirror_left_right => Offset { right: -right, down }
    :mirror_front_back => Offset { right, down: -down }
  }
}

// Any moves leave a layer in one of eight orientations. Its rows are swapped with its columns
// first, and then it's flipped.
data Orientation { swaps_sides: Bool = false, flips_x: Bool = false, flips_y: Bool = false }

spec fn Orientation.place(self, start: Offset) -> Offset {
  (right, down) = if @swaps_sides { (start.down, start.right) } else { (start.right, start.down) }
  Offset { right: if @flips_x { -right } else { right }, down: if @flips_y { -down } else { down } }
}

spec fn Orientation.is_result_of(self, moves: [Move]) -> Bool {
  every start: Offset { @place(start) == after_moves(moves, start) }
}

fn Orientation.fits(self, pallet: Pallet) -> Bool {
  not @swaps_sides or pallet.width == pallet.depth
}

fn Orientation.then(self, move: Move) -> Orientation {
  (flips_x, flips_y) = match move {
    :turn_90 => (not @flips_y, @flips_x)
    :turn_180 => (not @flips_x, not @flips_y)
    :turn_270 => (@flips_y, not @flips_x)
    :mirror_left_right => (not @flips_x, @flips_y)
    :mirror_front_back => (@flips_x, not @flips_y)
  }

  Orientation { swaps_sides: @swaps_sides != move.swaps_sides, flips_x, flips_y }
}

fn Orientation.after(moves: [Move]) -> Orientation {
  claim result.is_result_of(moves)
  claim every pallet: Pallet {
    if moves.all(move => move.fits(pallet)) { result.fits(pallet) }
  }

  var orientation = Orientation {}
  for move in moves { orientation = orientation.then(move) }
  orientation
}

spec fn Orientation.takes(self, from: Square, to: Square, pallet: Pallet) -> Bool {
  from_middle(to, pallet) == @place(from_middle(from, pallet))
}

spec fn Orientation.takes_outline(self, from: Rect, to: Rect, pallet: Pallet) -> Bool {
  (left, right) = if @swaps_sides { (from.top, from.bottom) } else { (from.left, from.right) }
  (top, bottom) = if @swaps_sides { (from.left, from.right) } else { (from.top, from.bottom) }
  (to.left, to.right)
      == if @flips_x { (pallet.width - right, pallet.width - left) } else { (left, right) }
    and (to.top, to.bottom)
      == if @flips_y { (pallet.depth - bottom, pallet.depth - top) } else { (top, bottom) }
}

// The carton keeps its size, and each of its squares and holes goes where the orientation takes it.
spec fn Orientation.takes_carton(self, from: Carton, to: Carton, pallet: Pallet) -> Bool {
  to.size == from.size and every a: Square {
    every b: Square {
      if @takes(a, b, pallet) {
        to.outline.has(b) == from.outline.has(a)
          and to.vents.holes().has(b) == from.vents.holes().has(a)
      }
    }
  }
}

// No carton is lost, and none appears.
spec fn Orientation.takes_layer(self, from: Layer, to: Layer) -> Bool {
  @fits(from.pallet)
    and to.pallet == from.pallet
    and to.cartons.size == from.cartons.size
    and every before in from.cartons {
      any after in to.cartons { @takes_carton(before, after, from.pallet) }
    }
    and every after in to.cartons {
      any before in from.cartons { @takes_carton(before, after, from.pallet) }
    }
}

// Making the moves in order takes one layer to the other.
pub spec fn lead_to(moves: [Move], from: Layer, to: Layer) -> Bool {
  // However many moves there are, no carton is lost or becomes one of another size.
  claim if result {
    to.pallet == from.pallet and to.cartons.size == from.cartons.size
  }

  claim if result {
    every after in to.cartons {
      any before in from.cartons { after.size == before.size }
    }
  }

  any orientation: Orientation {
    orientation.is_result_of(moves) and orientation.takes_layer(from, to)
  }
}

fn Orientation.square(self, square: Square, pallet: Pallet) -> Square {
  claim if @fits(pallet) { @takes(square, result, pallet) }

  (x, y) = if @swaps_sides { (square.y, square.x) } else { (square.x, square.y) }
  Square {
    x: if @flips_x { pallet.width - 1 - x } else { x },
    y: if @flips_y { pallet.depth - 1 - y } else { y },
  }
}

fn Orientation.outline(self, outline: Rect, pallet: Pallet) -> Rect {
  // The outline goes just where its squares go, and keeps its sides.
  claim every square: Square {
    if @square(square, pallet) returns moved { result.has(moved) == outline.has(square) }
  }

  claim if @fits(pallet) { @takes_outline(outline, result, pallet) }
  claim if @swaps_sides {
    result.width() == outline.depth() and result.depth() == outline.width()
  } else {
    result.width() == outline.width() and result.depth() == outline.depth()
  }

  a = @square(outline.corner(), pallet)
  b = @square(Square { x: outline.right - 1, y: outline.bottom - 1 }, pallet)
  Rect {
    left: min(a.x, b.x),
    top: min(a.y, b.y),
    right: max(a.x, b.x) + 1,
    bottom: max(a.y, b.y) + 1,
  }
}

fn Orientation.carton(self, carton: Carton, pallet: Pallet) -> Carton {
  claim if @fits(pallet) { @takes_carton(carton, result, pallet) }
  claim if @fits(pallet) { @takes_outline(carton.outline, result.outline, pallet) }

  holes = carton.vents.list().map(hole => @square(hole, pallet))
  Carton(carton.size, @outline(carton.outline, pallet), holes)
}

// The cartons of the result are in reading order, like those of a drawing.
fn Orientation.layer(self, layer: Layer) -> Layer {
  require @fits(layer.pallet)
  claim result.cartons.size == layer.cartons.size
  claim @takes_layer(layer, result)

  var cartons = layer.cartons.map(carton => @carton(carton, layer.pallet))
  spec unsorted = cartons
  prove every i, a in cartons {
    every j, b in cartons { i == j or not a.outline.overlaps(b.outline) }
  }

  prove every a in cartons { layer.pallet.holds(a.outline) }
  cartons.sort_by(carton => (carton.outline.top, carton.outline.left))
  proof permutation_has_same_items(cartons, unsorted)
  prove every i, a in cartons {
    every j, b in cartons { i == j or not a.outline.overlaps(b.outline) }
  }

  var moved = Layer(layer.pallet)
  spec sorted = cartons
  for at, carton in take cartons {
    invariant moved.pallet == layer.pallet and identical(moved.cartons, sorted[..at])

    moved.add(carton)
  }

  moved
}

// The drawn layers by name, and each orientation of them that has been asked for. However long a
// stacking list is, it then takes at most eight copies of a drawing.
pub type Patterns {
  pub readonly drawn: Map<Text, Frozen<Layer>>,
  moved: Map<(Text, Orientation), Frozen<Layer>> = Map(),
}
  claim every key, layer in @moved {
    @drawn.get(key.0) is some(original) and key.1.takes_layer(original, layer)
  }

pub fn Patterns.new(take drawn: Map<Text, Frozen<Layer>>) -> Patterns { Patterns { drawn } }

// Returns the named layer after the moves.
pub fn Patterns.make(edit self, name: Text, moves: [Move]) -> Frozen<Layer> {
  proved require @drawn.get(name) is some(layer) and moves.all(move => move.fits(layer.pallet))
  claim identical(@drawn, old @drawn) and lead_to(moves, @drawn[name], result)

  original = @drawn[name]
  orientation = Orientation.after(moves)
  if orientation == Orientation {} { return original }
  @moved.get_or_insert_by((name, orientation), () => Frozen.of(orientation.layer(original)))
}
