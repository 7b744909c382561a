// Cartons, and the layers that they're laid out in.
import ./grid { Pallet, Rect, Square }

// An outline needs a square for each of its corners.
pub type Side = Int where it >= 2
pub data CartonSize { name: Text, width: Side, depth: Side }

// Finds the size that has these sides, in either orientation.
pub fn find_size(sizes: [CartonSize], width: Int, depth: Int) -> CartonSize? {
  claim if result is some(size) { sizes.has(size) and has_sides(size, width, depth) }
  claim if result is none {
    every size in sizes { not has_sides(size, width, depth) }
  }

  for size in sizes {
    if (size.width, size.depth) == (width, depth) or (size.depth, size.width) == (width, depth) {
      return size
    }
  }

  none
}

pub spec fn has_sides(size: CartonSize, width: Int, depth: Int) -> Bool {
  min(size.width, size.depth) == min(width, depth)
    and max(size.width, size.depth) == max(width, depth)
}

pub type Carton {
  pub readonly size: CartonSize,
  pub readonly outline: Rect,
  pub readonly vents: Set<Square>,
}
  // Every carton, drawn or moved, has the sides of its size, and its holes are in it.
  claim has_sides(@size, @outline.right - @outline.left, @outline.bottom - @outline.top)
  claim every vent in @vents { @outline.has(vent) }

pub fn Carton.new(take size: CartonSize, outline: Rect, take vents: Set<Square>) -> Carton {
  proved require has_sides(size, outline.right - outline.left, outline.bottom - outline.top)
  proved require every vent in vents { outline.has(vent) }

  Carton { size, outline, vents }
}

pub type Layer {
  pub readonly pallet: Pallet,
  pub readonly cartons: List<Carton> = [],
  owners: Map<Square, Size> = Map(),  // the position in `cartons` of the carton on each square
}
  claim every carton in @cartons { @pallet.holds(carton.outline) }
  claim every i, a in @cartons {
    every j, b in @cartons { i == j or not a.outline.overlaps(b.outline) }
  }

  // `owners` says just what the outlines say, so no two cartons share a square.
  claim every square, index in @owners {
    index < @cartons.size and @cartons[index].outline.has(square)
  }
  claim every index, carton in @cartons {
    every square: Square {
      if carton.outline.has(square) { @owners.get(square) == index }
    }
  }

pub fn Layer.new(pallet: Pallet) -> Layer { Layer { pallet } }

pub spec fn Layer.is_made_for(self, pallet: Pallet, sizes: [CartonSize]) -> Bool {
  @pallet == pallet and every carton in @cartons { sizes.has(carton.size) }
}

// Returns the position in `cartons` of the carton that covers the square.
pub fn Layer.carton_at(self, square: Square) -> Size? {
  claim if result is some(index) { index < @cartons.size }
  claim every index, carton in @cartons { carton.outline.has(square) == (result == index) }

  @owners.get(square)
}

pub spec fn Layer.is_free(self, outline: Rect) -> Bool {
  @pallet.holds(outline) and every carton in @cartons { not carton.outline.overlaps(outline) }
}

pub fn Layer.has_room(self, outline: Rect) -> Bool {
  claim result == @is_free(outline)

  squares = outline.squares()
  spec last = Square { x: outline.right - 1, y: outline.bottom - 1 }
  prove squares.has(outline.corner()) and squares.has(last)
  prove every carton in @cartons {
    if carton.outline.overlaps(outline) {
      shared = Square {
        x: max(carton.outline.left, outline.left),
        y: max(carton.outline.top, outline.top),
      }

      outline.has(shared) and carton.outline.has(shared) and @owners.has(shared)
    }
  }

  squares.all(square => @pallet.deck().has(square) and not @owners.has(square))
}

pub fn Layer.add(edit self, take carton: Carton) {
  require @has_room(carton.outline)
  proved require @is_free(carton.outline)
  claim identical(@cartons, old @cartons + [old carton]) and @pallet == old @pallet

  for square in carton.outline.squares() { @owners[square] = @cartons.size }
  @cartons.push(carton)
}
