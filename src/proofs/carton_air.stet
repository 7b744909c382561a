part of carton_air

proof fn row_counts_squares(row: [Bool], squares: [Square], y: Int, left: Int, right: Int) {
  require 0 <= left <= right <= row.size, squares.all_distinct(square => square)
  require every x in left..right {
    row[x] == any square in squares { square.x == x and square.y == y }
  }

  decreases right - left
  claim row[left..right].count(mark => mark)
    == squares.count(square => square.y == y and left <= square.x < right)

  if left < right { row_counts_squares(row, squares, y, left, right - 1) }
}

// If the marks in an outline are at just these squares, counting along its rows counts each once.
proof fn rows_count_squares(rows: [List<Bool>], squares: [Square], outline: Rect, bottom: Int) {
  require has_room_for(rows, outline), outline.top <= bottom <= outline.bottom
  require squares.all_distinct(square => square), every square in squares { outline.has(square) }
  require every y in outline.top..outline.bottom {
    every x in outline.left..outline.right {
      rows[y][x] == any square in squares { square.x == x and square.y == y }
    }
  }

  decreases bottom - outline.top
  claim rows[outline.top..bottom].sum(row => row[outline.left..outline.right].count(mark => mark))
    == squares.count(square => square.y < bottom)

  if outline.top < bottom {
    rows_count_squares(rows, squares, outline, bottom - 1)
    row_counts_squares(rows[bottom - 1], squares, bottom - 1, outline.left, outline.right)
  }
}

spec fn marks_open_squares(rows: [List<Bool>], stack: [Frozen<Layer>], pallet: Pallet) -> Bool {
  rows.size == pallet.depth and every y, row in rows {
    row.size == pallet.width and every x, mark in row { mark == is_open(stack, Square { x, y }) }
  }
}

// An open square in a carton's outline can only be one of its holes.
proof fn open_squares_are_air(
  open: [List<Bool>],
  stack: [Frozen<Layer>],
  level: Size,
  index: Size,
) {
  require level < stack.size, index < stack[level].cartons.size
  require marks_open_squares(open, stack, stack[level].pallet)
  claim has_room_for(open, stack[level].cartons[index].outline)
  claim marks_within(stack[level].cartons[index].outline, open)
    == air_of(stack[level].cartons[index], stack)

  carton = stack[level].cartons[index]
  holes = carton.vents.holes().filter(hole => is_open(stack, hole))
  prove every square: Square {
    holes.has(square) == (carton.outline.has(square) and is_open(stack, square))
  }

  rows_count_squares(open, holes, carton.outline, carton.outline.bottom)
}

spec fn are_tallies_of(
  blockages: [Blockage],
  holes: [Square],
  blockers: Map<Square, Size>,
) -> Bool {
  every blockage in blockages {
    blockage.squares > 0
      and blockage.squares == holes.count(hole => blockers.get(hole) == blockage.level)
  }
    and every level: Size {
      if holes.count(hole => blockers.get(hole) == level) > 0 {
        any blockage in blockages { blockage.level == level }
      }
    }
    and every j in 0..blockages.size {
      every i in 0..j { blockages[i].level < blockages[j].level }
    }
    and blockages.sum(blockage => blockage.squares) == holes.count(hole => blockers.has(hole))
}

proof fn tallies_are_blockages(
  blockages: [Blockage],
  carton: Carton,
  blockers: Map<Square, Size>,
  stack: [Frozen<Layer>],
  pallet: Pallet,
) {
  require are_blockers_of(blockers, stack, pallet), pallet.holds(carton.outline)
  require are_tallies_of(blockages, carton.vents.holes(), blockers)
  claim are_blockages_of(blockages, carton, stack)

  prove every level: Size {
    every hole in carton.vents.holes() {
      (blockers.get(hole) == level) == is_lowest_blocker(stack, level, hole)
    }
  }
}
