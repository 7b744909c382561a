// Cartons, and the layers that they're laid out in.
import ./grid { Pallet, Rect, Square }

// An outline needs a square for each of its corners.
pub type Side = Int where it >= 2
pub data CartonSize { name: Text, width: Side, depth: Side }

// Finds the size that has these sides, in either orientation.
pub fn find_size(sizes: [CartonSize], width: Int, depth: Int) -> CartonSize? {
  claim if result is some(size) { sizes.has(size) and has_sides(size, width, depth) }
  claim if result is none {
    every size in sizes { not has_sides(size, width, depth) }
  }

  for size in sizes {
    if (size.width, size.depth) == (width, depth) or (size.depth, size.width) == (width, depth) {
      return size
    }
  }

  none
}

pub spec fn has_sides(size: CartonSize, width: Int, depth: Int) -> Bool {
  min(size.width, size.depth) == min(width, depth)
    and max(size.width, size.depth) == max(width, depth)
}

pub data Carton { size: CartonSize, outline: Rect, vents: Set<Square> }

pub type Layer {
  pub readonly pallet: Pallet,
  pub readonly cartons: List<Carton> = [],
  owners: Map<Square, Size> = Map(),  // the position in `cartons` of the carton on each square
}
  // `owners` says just what the outlines say, so no two cartons share a square.
  claim every square, index in @owners {
    index < @cartons.size and @cartons[index].outline.has(square)
  }
  claim every index, carton in @cartons {
    every square: Square {
      if carton.outline.has(square) { @owners.get(square) == index }
    }
  }

pub fn Layer.new(pallet: Pallet) -> Layer { Layer { pallet } }

// Returns the position in `cartons` of the carton that covers the square.
pub fn Layer.carton_at(self, square: Square) -> Size? {
  claim if result is some(index) { index < @cartons.size }
  claim every index, carton in @cartons { carton.outline.has(square) == (result == index) }

  @owners.get(square)
}

pub fn Layer.has_room(self, outline: Rect) -> Bool {
  outline.squares().all(square => @pallet.deck().has(square) and not @owners.has(square))
}

pub fn Layer.add(edit self, take carton: Carton) {
  require @has_room(carton.outline)
  claim @cartons == old @cartons + [old carton] and @pallet == old @pallet

  for square in carton.outline.squares() { @owners[square] = @cartons.size }
  @cartons.push(carton)
}
