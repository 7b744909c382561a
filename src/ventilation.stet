// Works out how much air each carton gets through its own holes, and whether that's enough.
import ./air { Air, are_blockers_of, is_open }
import ./grid { Pallet, Square }
import ./layers { Carton, Layer }

pub type AirPercent = Int where 0 <= it <= 100

// A plan's `minimum air` lines. Those for one size go by its name.
pub data AirMinimums { for_all: AirPercent? = none, by_size: Map<Text, AirPercent> = Map() }

pub fn AirMinimums.is_empty(self) -> Bool { @for_all is none and @by_size.is_empty() }

// A carton's air is the number of its own holes that every layer leaves clear.
pub spec fn air_of(carton: Carton, stack: [Frozen<Layer>]) -> Int {
  carton.vents.keys().count(vent => is_open(stack, vent))
}

pub spec fn has_air_of(counts: [List<Int>], stack: [Frozen<Layer>]) -> Bool {
  counts.size == stack.size and every level, layer in stack {
    counts[level].size == layer.cartons.size
      and every index, carton in layer.cartons { counts[level][index] == air_of(carton, stack) }
  }
}

// Returns the air of each carton of each layer.
pub fn of_stack(stack: [Frozen<Layer>], pallet: Pallet, air: Air) -> List<List<Int>> {
  proved require every layer in stack { layer.pallet == pallet }
  proved require are_blockers_of(air.blockers, stack, pallet)
  claim has_air_of(result, stack)

  // On a fine grid, it's much faster to look the holes up in rows than in the map.
  open = List.filled_by(pallet.depth, y => {
    List.filled_by(pallet.width, x => not air.blockers.has(Square { x, y }))
  })

  stack.map(layer => layer.cartons.map(carton => carton.vents.count(vent => open[vent.y][vent.x])))
}
