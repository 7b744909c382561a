// Cartons, and the layers that they're laid out in.
import ./grid { Pallet, Rect, Square }
import ./vent_holes { Vents }

// An outline needs a square for each of its corners.
pub type Side = Int where it >= 2
pub data CartonSize { name: Text, width: Side, depth: Side }

// Finds the size that has these sides, in either orientation.
pub fn find_size(sizes: [CartonSize], width: Int, depth: Int) -> CartonSize? {
  claim if result is some(size) { sizes.has(size) and has_sides(size, width, depth) }
  claim if result is none {
    every size in sizes { not has_sides(size, width, depth) }
  }

  for size in sizes {
    if (size.width, size.depth) == (width, depth) or (size.depth, size.width) == (width, depth) {
      return size
    }
  }

  none
}

pub spec fn has_sides(size: CartonSize, width: Int, depth: Int) -> Bool {
  min(size.width, size.depth) == min(width, depth)
    and max(size.width, size.depth) == max(width, depth)
}

pub type Carton {
  pub readonly size: CartonSize,
  pub readonly outline: Rect,
  pub readonly vents: Vents,
}
  // Every carton, drawn or moved, has the sides of its size, and its holes are in it.
  claim has_sides(@size, @outline.right - @outline.left, @outline.bottom - @outline.top)
  claim @vents.outline == @outline

pub fn Carton.new(take size: CartonSize, outline: Rect, holes: [Square]) -> Carton {
  proved require has_sides(size, outline.right - outline.left, outline.bottom - outline.top)
  proved require every hole in holes { outline.has(hole) }

  Carton { size, outline, vents: Vents(outline, holes) }
}

// A layer files its cartons by tile, since an entry for each square takes gigabytes on a fine grid.
// Larger tiles would take less memory, but have more cartons to search.
const tile_side = 8

fn tile_of(square: Square) -> Square { Square { x: square.x / tile_side, y: square.y / tile_side } }

// The tiles that an outline reaches into.
fn tiles_of(outline: Rect) -> Rect {
  claim every square: Square {
    if outline.has(square) { result.has(tile_of(square)) }
  }

  first = tile_of(outline.corner())
  last = tile_of(Square { x: outline.right - 1, y: outline.bottom - 1 })
  Rect { left: first.x, top: first.y, right: last.x + 1, bottom: last.y + 1 }
}

spec fn is_filed(by_tile: Map<Square, List<Size>>, tile: Square, index: Int) -> Bool {
  by_tile.get(tile) is some(filed) and filed.any(other => other == index)
}

pub type Layer {
  pub readonly pallet: Pallet,
  pub readonly cartons: List<Carton> = [],
  by_tile: Map<Square, List<Size>> = Map(),  // positions in `cartons`
}
  claim every carton in @cartons { @pallet.holds(carton.outline) }
  claim every i, a in @cartons {
    every j, b in @cartons { i == j or not a.outline.overlaps(b.outline) }
  }

  // Each carton is filed under the tile of every square that it covers.
  claim every _, filed in @by_tile {
    every index in filed { index < @cartons.size }
  }
  claim every index, carton in @cartons {
    every square: Square {
      if carton.outline.has(square) { is_filed(@by_tile, tile_of(square), index) }
    }
  }

pub fn Layer.new(pallet: Pallet) -> Layer { Layer { pallet } }

pub spec fn Layer.is_made_for(self, pallet: Pallet, sizes: [CartonSize]) -> Bool {
  @pallet == pallet and every carton in @cartons { sizes.has(carton.size) }
}

// Returns the position in `cartons` of the carton that covers the square.
pub fn Layer.carton_at(self, square: Square) -> Size? {
  claim if result is some(index) { index < @cartons.size }
  claim every index, carton in @cartons { carton.outline.has(square) == (result == index) }

  filed = try @by_tile.get(tile_of(square))
  filed.first_where(index => @cartons[index].outline.has(square))
}

pub spec fn Layer.is_free(self, outline: Rect) -> Bool {
  @pallet.holds(outline) and every carton in @cartons { not carton.outline.overlaps(outline) }
}

pub fn Layer.has_room(self, outline: Rect) -> Bool {
  claim result == @is_free(outline)

  squares = outline.squares()
  spec last = Square { x: outline.right - 1, y: outline.bottom - 1 }
  prove squares.has(outline.corner()) and squares.has(last)
  prove every carton in @cartons {
    if carton.outline.overlaps(outline) {
      shared = Square {
        x: max(carton.outline.left, outline.left),
        y: max(carton.outline.top, outline.top),
      }

      outline.has(shared) and carton.outline.has(shared) and @carton_at(shared) is not none
    }
  }

  squares.all(square => @pallet.deck().has(square) and @carton_at(square) is none)
}

pub fn Layer.add(edit self, take carton: Carton) {
  proved require @is_free(carton.outline)
  claim identical(@cartons, old @cartons + [old carton]) and @pallet == old @pallet

  tiles = tiles_of(carton.outline).squares()
  for at, tile in tiles {
    invariant every _, filed in @by_tile {
      every index in filed { index <= @cartons.size }
    }

    invariant every done in tiles[..at] { is_filed(@by_tile, done, @cartons.size) }
    invariant every other: Square {
      every index: Size {
        if is_filed(old @by_tile, other, index) { is_filed(@by_tile, other, index) }
      }
    }

    @by_tile.get_or_insert(tile, []).push(@cartons.size)
  }

  @cartons.push(carton)
}

// One layer of the stack. Those that repeat share their Layer.
pub data StackedLayer { label: Text, layer: Frozen<Layer> }
