// Works out how much air each carton gets through its own holes, and whether that's enough.
import ./air { Air, are_blockers_of, is_lowest_blocker, is_open }
import ./grid { Pallet, Rect, Square }
import ./layers { Carton, Layer }
import ./support { area_of }
import ./towers { Member }

pub type AirPercent = Int where 0 <= it <= 100

// A plan's `minimum air` lines. Those for one size go by its name.
pub data AirMinimums { for_all: AirPercent? = none, by_size: Map<Text, AirPercent> = Map() }

pub fn AirMinimums.is_empty(self) -> Bool { @for_all is none and @by_size.is_empty() }

// The fewest squares of air that are enough.
pub fn AirMinimums.needed(self, carton: Carton) -> Int {
  minimum = (@by_size.get(carton.size.name) else @for_all) else return 0
  (carton.outline.area() * minimum).ceil_div(100)
}

// A carton's air is the number of its own holes that every layer leaves clear.
pub spec fn air_of(carton: Carton, stack: [Frozen<Layer>]) -> Int {
  carton.vents.keys().count(vent => is_open(stack, vent))
}

pub spec fn has_air_of(counts: [List<Int>], stack: [Frozen<Layer>]) -> Bool {
  counts.size == stack.size and every level, layer in stack {
    counts[level].size == layer.cartons.size
      and every index, carton in layer.cartons { counts[level][index] == air_of(carton, stack) }
  }
}

// An open square in a carton's outline can only be one of its holes. On a fine grid, counting along
// rows is much faster than looking each hole up.
fn open_within(outline: Rect, open: [List<Bool>]) -> Int {
  open[outline.top..outline.bottom].sum(
    row => row[outline.left..outline.right].count(is_open => is_open)
  )
}

// Returns the air of each carton of each layer.
pub fn of_stack(stack: [Frozen<Layer>], pallet: Pallet, air: Air) -> List<List<Int>> {
  proved require every layer in stack { layer.pallet == pallet }
  proved require are_blockers_of(air.blockers, stack, pallet)
  claim has_air_of(result, stack)

  open = List.filled_by(pallet.depth, y => {
    List.filled_by(pallet.width, x => not air.blockers.has(Square { x, y }))
  })

  stack.map(layer => layer.cartons.map(carton => open_within(carton.outline, open)))
}

// A size's own minimum replaces the one for all sizes. Exactly the minimum is enough.
pub spec fn has_too_little(carton: Carton, stack: [Frozen<Layer>], minimums: AirMinimums) -> Bool {
  squares = air_of(carton, stack)
  if minimums.by_size.get(carton.size.name) is some(own) {
    squares * 100 < own * area_of(carton.outline)
  } else {
    minimums.for_all is some(general) and squares * 100 < general * area_of(carton.outline)
  }
}

spec fn is_short(member: Member, stack: [Frozen<Layer>], minimums: AirMinimums) -> Bool {
  member.is_in(stack)
    and has_too_little(stack[member.level].cartons[member.carton], stack, minimums)
}

// Lists the cartons with too little air, from the bottom up.
fn short_members(
  stack: [Frozen<Layer>],
  counts: [List<Int>],
  minimums: AirMinimums,
) -> List<Member> {
  proved require has_air_of(counts, stack)
  claim every member: Member { result.has(member) == is_short(member, stack, minimums) }
  claim result.all_distinct(member => member)

  var members = List<Member>()
  for level, layer in stack {
    for index, carton in layer.cartons {
      if counts[level][index] < minimums.needed(carton) {
        members.push(Member { level, carton: index })
      }
    }
  }

  members
}

// How many of a carton's holes are put down to one layer.
pub data Blockage { level: Size, squares: Int }

fn blockages(carton: Carton, air: Air) -> List<Blockage> {
  var counts = Map<Size, Int>()
  for vent in carton.vents {
    if air.blockers.get(vent) is some(level) { counts.increment(level) }
  }

  counts.map((level, squares) => Blockage { level, squares }).sorted_by(blockage => blockage.level)
}

// The holes are in reading order, so that it doesn't matter how a carton was drawn or moved.
data Footprint { outline: Rect, holes: List<Square> }

fn Footprint.of(carton: Carton) -> Footprint {
  holes = carton.outline.squares().filter(square => carton.vents.has(square))
  Footprint { outline: carton.outline, holes }
}

// Cartons with too little air that cover the same squares and have the same holes, so the same
// layers block them. Both lists go from the bottom up.
pub data Shortfall { members: List<Member>, blockages: List<Blockage> }

// The shortfalls are in the order of their lowest members.
pub fn shortfalls(
  stack: [Frozen<Layer>],
  counts: [List<Int>],
  minimums: AirMinimums,
  air: Air,
) -> List<Shortfall> {
  proved require has_air_of(counts, stack)

  short_members(stack, counts, minimums)
    .group_by(member => Footprint.of(stack[member.level].cartons[member.carton]))
    .map((_, members) => {
      lowest = stack[members[0].level].cartons[members[0].carton]
      Shortfall { members, blockages: blockages(lowest, air) }
    })
}
