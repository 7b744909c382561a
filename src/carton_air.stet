// Works out how much air each carton gets through its own holes, and whether that's enough.
part proofs/carton_air

import ./air_channels { Air, are_blockers_of, is_lowest_blocker, is_open }
import ./grid { Pallet, Rect, Square, area_of }
import ./layers { Carton, Layer }
import ./members { Member, carton_of }
import ./minimums { Minimums }
import ./vent_holes { Vents }

// A carton's air is the number of its own holes that every layer leaves clear.
spec fn air_of(carton: Carton, stack: [Frozen<Layer>]) -> Int {
  carton.vents.holes().count(hole => is_open(stack, hole))
}

pub spec fn has_air_of(counts: [List<Int>], stack: [Frozen<Layer>]) -> Bool {
  counts.size == stack.size and every level, layer in stack {
    counts[level].size == layer.cartons.size
      and every index, carton in layer.cartons { counts[level][index] == air_of(carton, stack) }
  }
}

spec fn has_room_for(rows: [List<Bool>], outline: Rect) -> Bool {
  0 <= outline.top
    and outline.bottom <= rows.size
    and 0 <= outline.left
    and every row in rows { outline.right <= row.size }
}

spec fn marks_within(outline: Rect, rows: [List<Bool>]) -> Int {
  if not has_room_for(rows, outline) { return 0 }
  rows[outline.top..outline.bottom].sum(row => row[outline.left..outline.right].count(mark => mark))
}

// An open square in a carton's outline can only be one of its holes. On a fine grid, counting along
// rows is much faster than looking each hole up.
fn open_within(outline: Rect, open: [List<Bool>]) -> Int {
  claim if has_room_for(open, outline) { result == marks_within(outline, open) }

  open[outline.top..outline.bottom].sum(
    row => row[outline.left..outline.right].count(is_open => is_open)
  )
}

// Returns the air of each carton of each layer.
pub fn of_stack(stack: [Frozen<Layer>], pallet: Pallet, air: Air) -> List<List<Int>> {
  proved require every layer in stack { layer.pallet == pallet }
  proved require are_blockers_of(air.blockers, stack, pallet)
  claim has_air_of(result, stack)

  open = List.filled_by(pallet.depth, y => {
    List.filled_by(pallet.width, x => not air.blockers.has(Square { x, y }))
  })

  prove every level, layer in stack {
    every index, carton in layer.cartons {
      has_room_for(open, carton.outline)
        and marks_within(carton.outline, open) == air_of(carton, stack)
    }
  } by {
    open_squares_are_air(open, stack, level, index)
  }

  stack.map(layer => layer.cartons.map(carton => open_within(carton.outline, open)))
}

spec fn has_too_little(carton: Carton, stack: [Frozen<Layer>], minimums: Minimums) -> Bool {
  minimums.is_missed(carton, air_of(carton, stack))
}

spec fn is_short(member: Member, stack: [Frozen<Layer>], minimums: Minimums) -> Bool {
  member.is_in(stack) and has_too_little(carton_of(member, stack), stack, minimums)
}

// Lists the cartons with too little air, from the bottom up.
fn short_members(stack: [Frozen<Layer>], counts: [List<Int>], minimums: Minimums) -> List<Member> {
  proved require has_air_of(counts, stack)
  claim every member: Member { result.has(member) == is_short(member, stack, minimums) }
  claim result.all_distinct(member => member)

  members.select(stack, member => {
    carton = stack[member.level].cartons[member.carton_index]
    counts[member.level][member.carton_index] < minimums.needed(carton)
  })
}

// How many of a carton's holes are put down to one layer.
pub data Blockage { level: Size, squares: Int }

spec fn blocked_by(level: Size, carton: Carton, stack: [Frozen<Layer>]) -> Int {
  carton.vents.holes().count(hole => is_lowest_blocker(stack, level, hole))
}

// Each layer that's the lowest to block any of the holes is listed once, from the bottom up, with
// the number of those holes. With the carton's air, they add up to all of its holes.
spec fn are_blockages_of(blockages: [Blockage], carton: Carton, stack: [Frozen<Layer>]) -> Bool {
  every blockage in blockages {
    blockage.squares > 0 and blockage.squares == blocked_by(blockage.level, carton, stack)
  }
    and every level: Size {
      if blocked_by(level, carton, stack) > 0 {
        any blockage in blockages { blockage.level == level }
      }
    }
    and every j in 0..blockages.size {
      every i in 0..j { blockages[i].level < blockages[j].level }
    }
    and air_of(carton, stack) + blockages.sum(blockage => blockage.squares)
      == carton.vents.holes().size
}

fn blockages(carton: Carton, air: Air) -> List<Blockage> {
  claim are_tallies_of(result, carton.vents.holes(), air.blockers)

  holes = carton.vents.list()
  var counts = Map<Size, Int>()
  for at, hole in holes {
    invariant every level: Size {
      (counts.get(level) else 0) == holes[..at].count(done => air.blockers.get(done) == level)
    }

    invariant every _, count in counts { 0 < count <= at }
    invariant counts.values().sum() == holes[..at].count(done => air.blockers.has(done))

    if air.blockers.get(hole) is some(level) { counts.increment(level) }
  }

  var found = counts.map((level, squares) => Blockage { level, squares })
  spec unsorted = found
  prove every level, _ in counts {
    any blockage in found { blockage.level == level }
  }

  prove found.all_distinct(blockage => blockage.level)
  prove found.sum(blockage => blockage.squares) == counts.values().sum()
  found.sort_by(blockage => blockage.level)
  proof permutation_has_same_items(found, unsorted)
  proof permutation_distinct(found, unsorted, blockage => blockage.level)
  proof permutation_sum(found, unsorted, blockage => blockage.squares)
  found
}

// Cartons with too little air that cover the same squares and have the same holes, so the same
// layers block them. Both lists go from the bottom up.
pub data Shortfall { members: List<Member>, blockages: List<Blockage> }

spec fn are_alike(a: Carton, b: Carton) -> Bool {
  a.outline == b.outline
    and every square: Square { a.vents.holes().has(square) == b.vents.holes().has(square) }
}

fn group_alike(members: [Member], stack: [Frozen<Layer>]) -> List<List<Member>> {
  proved require members.all_distinct(member => member)
    and every member in members { member.is_in(stack) }
  claim every group in result {
    group.size > 0
      and group.all_distinct(member => member)
      and every member in group { members.has(member) }
  }

  claim every member in members {
    any group in result { group.has(member) }
  }

  claim every i, one in result {
    every j, other in result {
      every a in one {
        every b in other {
          (i == j) == are_alike(carton_of(a, stack), carton_of(b, stack))
        }
      }
    }
  }

  var groups = Map<Vents, List<Member>>()
  for at, member in members {
    invariant every key, group in groups {
      group.size > 0 and group.all_distinct(done => done) and every done in group {
        members[..at].has(done) and key == carton_of(done, stack).vents
      }
    }

    invariant every done in members[..at] {
      any _, group in groups { group.has(done) }
    }

    prove not members[..at].has(member)
    groups.get_or_insert(stack[member.level].cartons[member.carton_index].vents, []).push(member)
  }

  prove every first, one in groups {
    every second, other in groups {
      every a in one {
        every b in other {
          (first == second) == are_alike(carton_of(a, stack), carton_of(b, stack))
        }
      }
    }
  } by {
    vent_holes.same_holes_are_equal(first, second)
  }

  groups.values()
}

// Each carton with too little air is listed once, and no other is. Two share a shortfall exactly
// when they're alike.
pub spec fn are_shortfalls_of(
  shortfalls: [Shortfall],
  stack: [Frozen<Layer>],
  minimums: Minimums,
) -> Bool {
  every shortfall in shortfalls {
    shortfall.members.size > 0
      and shortfall.members.all_distinct(member => member)
      and every member in shortfall.members { is_short(member, stack, minimums) }
      and are_blockages_of(shortfall.blockages, carton_of(shortfall.members[0], stack), stack)
  }
    and every member: Member {
      if is_short(member, stack, minimums) {
        any shortfall in shortfalls { shortfall.members.has(member) }
      }
    }
    and every i, one in shortfalls {
      every j, other in shortfalls {
        every a in one.members {
          every b in other.members {
            (i == j) == are_alike(carton_of(a, stack), carton_of(b, stack))
          }
        }
      }
    }
}

// The shortfalls are in the order of their lowest members.
pub fn shortfalls(
  stack: [Frozen<Layer>],
  counts: [List<Int>],
  minimums: Minimums,
  air: Air,
) -> List<Shortfall> {
  proved require has_air_of(counts, stack)
  proved require every layer in stack { are_blockers_of(air.blockers, stack, layer.pallet) }
  claim are_shortfalls_of(result, stack, minimums)

  short = short_members(stack, counts, minimums)
  groups = group_alike(short, stack)
  groups.map(members => {
    layer = stack[members[0].level]
    blocked = blockages(layer.cartons[members[0].carton_index], air)
    proof tallies_are_blockages(
      blocked,
      layer.cartons[members[0].carton_index],
      air.blockers,
      stack,
      layer.pallet,
    )
    Shortfall { members, blockages: blocked }
  })
}

pub spec fn is_well_aired(stack: [Frozen<Layer>], minimums: Minimums) -> Bool {
  every layer in stack {
    every carton in layer.cartons { not has_too_little(carton, stack, minimums) }
  }
}

// Wherever the plan asks for any air at all, the carton has a hole that air goes right through.
pub spec fn nothing_is_sealed_in(stack: [Frozen<Layer>], minimums: Minimums) -> Bool {
  every layer in stack {
    every carton in layer.cartons {
      if (minimums.by_size.get(carton.size.name) else minimums.for_all) is some(percent)
          and percent > 0 {
        any hole in carton.vents.holes() { is_open(stack, hole) }
      }
    }
  }
}

pub proof fn shortfalls_decide_air(
  shortfalls: [Shortfall],
  stack: [Frozen<Layer>],
  minimums: Minimums,
) {
  require are_shortfalls_of(shortfalls, stack, minimums)
  claim (shortfalls.size == 0) == is_well_aired(stack, minimums)
  claim if is_well_aired(stack, minimums) { nothing_is_sealed_in(stack, minimums) }

  prove every level, layer in stack {
    every index, carton in layer.cartons {
      has_too_little(carton, stack, minimums)
        == is_short(Member { level, carton_index: index }, stack, minimums)
    }
  }

  prove every layer in stack {
    every carton in layer.cartons {
      area_of(carton.outline) > 0
        and (air_of(carton, stack) == 0
          or any hole in carton.vents.holes() { is_open(stack, hole) })
    }
  }
}
