// Follows air straight up through a stack, by way of vent holes and the gaps between cartons.
import ./chains { Link, are_groups_of, is_listed }
import ./grid { Pallet, Square }
import ./layers { Layer }

// Open squares that touch along a side, in reading order.
pub data Channel { squares: List<Square> }

pub data Air {
  channels: List<Channel>,
  blockers: Map<Square, Size>,  // for each square that isn't open, the lowest layer that blocks it
}

// Any carton that covers the square has a hole there.
pub spec fn leaves_clear(layer: Layer, square: Square) -> Bool {
  every carton in layer.cartons {
    if carton.outline.has(square) { carton.vents.holes().has(square) }
  }
}

pub spec fn is_open(stack: [Frozen<Layer>], square: Square) -> Bool {
  every layer in stack { leaves_clear(layer, square) }
}

pub spec fn is_lowest_blocker(stack: [Frozen<Layer>], level: Size, square: Square) -> Bool {
  level < stack.size and is_open(stack[..level], square) and not leaves_clear(stack[level], square)
}

fn blocks(layer: Layer, square: Square) -> Bool {
  claim result == not leaves_clear(layer, square)

  layer.carton_at(square) is some(index) and not layer.cartons[index].vents.has(square)
}

fn lowest_blocker(stack: [Frozen<Layer>], square: Square) -> Size? {
  claim (result is none) == is_open(stack, square)
  claim if result is some(level) { is_lowest_blocker(stack, level, square) }

  stack.find_where(layer => blocks(layer, square))
}

spec fn share_a_side(a: Square, b: Square) -> Bool { (a.x - b.x).abs() + (a.y - b.y).abs() == 1 }

spec fn are_links_of(links: [Link], squares: [Square]) -> Bool {
  every link in links {
    link.from < squares.size
      and link.to < squares.size
      and share_a_side(squares[link.from], squares[link.to])
  }
    and every from, a in squares {
      every to, b in squares {
        if share_a_side(a, b) and b.is_before(a) { links.has(Link { from, to }) }
      }
    }
}

proof fn links_are_neighbors(squares: [Square], links: [Link]) {
  require are_links_of(links, squares)
  claim every a: Square {
    every b: Square {
      (is_listed(a, b, squares, links) or is_listed(b, a, squares, links))
        == (squares.has(a) and squares.has(b) and share_a_side(a, b))
    }
  }
}

// Links each square to those on its left and above it.
fn link_neighbors(squares: [Square]) -> List<Link> {
  proved require squares.all_distinct(square => square)
  claim are_links_of(result, squares)

  var positions = Map<Square, Size>()
  for position, square in squares {
    invariant every key, at in positions { at < position and squares[at] == key }
    invariant every at in 0..position { positions.get(squares[at]) == at }

    positions[square] = position
  }

  var links = List<Link>()
  for from, square in squares {
    invariant every done in 0..from {
      every to, b in squares {
        if share_a_side(squares[done], b) and b.is_before(squares[done]) {
          links.has(Link { from: done, to })
        }
      }
    }

    if positions.get(Square { ..square, x: square.x - 1 }) is some(to) {
      links.push(Link { from, to })
    }

    if positions.get(Square { ..square, y: square.y - 1 }) is some(to) {
      links.push(Link { from, to })
    }
  }

  links
}

spec fn is_open_on(pallet: Pallet, stack: [Frozen<Layer>], square: Square) -> Bool {
  pallet.deck().has(square) and is_open(stack, square)
}

pub spec fn lets_air_through(stack: [Frozen<Layer>], pallet: Pallet) -> Bool {
  any square: Square { is_open_on(pallet, stack, square) }
}

spec fn are_open_neighbors(pallet: Pallet, stack: [Frozen<Layer>], a: Square, b: Square) -> Bool {
  is_open_on(pallet, stack, a) and is_open_on(pallet, stack, b) and share_a_side(a, b)
}

// Each open square is in just one channel, and two of them are in the same one exactly when a
// path of open squares joins them, side to side.
pub spec fn are_channels_of(channels: [Channel], stack: [Frozen<Layer>], pallet: Pallet) -> Bool {
  are_groups_of(
    channels.map(channel => channel.squares),
    square => is_open_on(pallet, stack, square),
    (a, b) => are_open_neighbors(pallet, stack, a, b),
  )
}

// Each square that isn't open has the lowest layer that blocks it.
pub spec fn are_blockers_of(
  blockers: Map<Square, Size>,
  stack: [Frozen<Layer>],
  pallet: Pallet,
) -> Bool {
  every square: Square {
    blockers.has(square) == (pallet.deck().has(square) and not is_open(stack, square))
  } and every square, level in blockers { is_lowest_blocker(stack, level, square) }
}

pub fn follow(stack: [Frozen<Layer>], pallet: Pallet) -> Air {
  // A channel is open only if every layer leaves it clear, and no open square is missed.
  claim are_channels_of(result.channels, stack, pallet)
  claim result.channels.is_empty() == not lets_air_through(stack, pallet)
  claim are_blockers_of(result.blockers, stack, pallet)

  var open = List<Square>(), blockers = Map<Square, Size>()
  squares = pallet.deck().squares()
  for at, square in squares {
    invariant every found in open { pallet.deck().has(found) and is_open(stack, found) }
    invariant open.all_distinct(found => found) and every found in open { squares[..at].has(found) }
    invariant every done in squares[..at] {
      if is_open(stack, done) { open.has(done) } else { blockers.has(done) }
    }

    invariant every blocked, level in blockers {
      pallet.deck().has(blocked) and is_lowest_blocker(stack, level, blocked)
    }

    if lowest_blocker(stack, square) is some(level) {
      blockers[square] = level
    } else {
      open.push(square)
    }
  }

  links = link_neighbors(open)
  proof links_are_neighbors(open, links)
  prove every square: Square { open.has(square) == is_open_on(pallet, stack, square) }
  groups = chains.split(open, links)
  proof chains.groups_follow_rule(
    groups,
    open,
    links,
    square => is_open_on(pallet, stack, square),
    (a, b) => are_open_neighbors(pallet, stack, a, b),
  )
  channels = groups.map(group => Channel { squares: group })
  prove if channels.size > 0 { is_open_on(pallet, stack, channels[0].squares[0]) }
  Air { channels, blockers }
}
