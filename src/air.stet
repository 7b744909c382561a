// Follows air straight up through a stack, by way of vent holes and the gaps between cartons.
import graph { UnionFind }
import ./grid { Pallet, Square }
import ./layers { Layer }

// Open squares that touch along a side, in reading order.
pub data Channel { squares: List<Square> }

pub data Air {
  channels: List<Channel>,
  blockers: Map<Square, Size>,  // for each square that isn't open, the lowest layer that blocks it
}

// Any carton that covers the square has a hole there.
pub spec fn leaves_clear(layer: Layer, square: Square) -> Bool {
  every carton in layer.cartons {
    if carton.outline.has(square) { carton.vents.has(square) }
  }
}

pub spec fn is_open(stack: [Frozen<Layer>], square: Square) -> Bool {
  every layer in stack { leaves_clear(layer, square) }
}

fn blocks(layer: Layer, square: Square) -> Bool {
  claim result == not leaves_clear(layer, square)

  layer.carton_at(square) is some(carton) and not layer.cartons[carton].vents.has(square)
}

fn lowest_blocker(stack: [Frozen<Layer>], square: Square) -> Size? {
  claim (result is none) == is_open(stack, square)
  claim if result is some(level) {
    level < stack.size
      and is_open(stack[..level], square)
      and not leaves_clear(stack[level], square)
  }

  stack.find_where(layer => blocks(layer, square))
}

// Gives each square a label, which is the same for squares that are joined along their sides.
// The squares have to be in reading order.
fn label_neighbors(squares: [Square]) -> Map<Square, Size> {
  var positions = Map<Square, Size>(), joined = UnionFind()
  for position, square in squares {
    positions[square] = position
    for earlier in [Square { ..square, x: square.x - 1 }, Square { ..square, y: square.y - 1 }] {
      if positions.get(earlier) is some(neighbor) { _ = joined.union(position, neighbor) }
    }
  }

  Map.of(squares, square => (square, joined.find(positions[square])))
}

fn into_channels(open: [Square]) -> List<Channel> {
  claim every channel in result { channel.squares.size > 0 }
  claim every channel in result {
    every square in channel.squares { open.has(square) }
  }

  claim every square in open {
    any channel in result { channel.squares.has(square) }
  }

  labels = label_neighbors(open)
  groups = open.group_by(square => labels[square])
  groups.values().map(squares => Channel { squares })
}

pub fn follow(stack: [Frozen<Layer>], pallet: Pallet) -> Air {
  // A channel is open only if every layer leaves it clear.
  claim every channel in result.channels {
    every square in channel.squares { pallet.deck().has(square) and is_open(stack, square) }
  }

  claim every channel in result.channels { channel.squares.size > 0 }

  // No open square is missed.
  claim every square: Square {
    if pallet.deck().has(square) and is_open(stack, square) {
      any channel in result.channels { channel.squares.has(square) }
    }
  }

  var open = List<Square>(), blockers = Map<Square, Size>()
  squares = pallet.deck().squares()
  for at, square in squares {
    invariant every found in open { pallet.deck().has(found) and is_open(stack, found) }
    invariant every done in squares[..at] {
      if is_open(stack, done) { open.has(done) }
    }

    if lowest_blocker(stack, square) is some(level) {
      blockers[square] = level
    } else {
      open.push(square)
    }
  }

  Air { channels: into_channels(open), blockers }
}
