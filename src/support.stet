// Works out what each carton rests on, and whether that's enough.
import ./grid { Rect, Square }
import ./layers { Layer }

// A minimum of 0 would pass a carton that hangs in the air.
pub type Percent = Int where 1 <= it <= 100

// `carton` is a position in the layer below, and `squares` is how many squares lie on that carton.
pub data Contact { carton: Size, squares: Int }

pub data Support {
  supported: Int,  // squares
  area: Int,
  contacts: List<Contact>,  // empty in the bottom layer
}

pub spec fn is_covered(layer: Layer, x: Int, y: Int) -> Bool {
  any carton in layer.cartons {
    carton.outline.left <= x < carton.outline.right
      and carton.outline.top <= y < carton.outline.bottom
  }
}

pub spec fn covered_in_row(layer: Layer, y: Int, left: Int, right: Int) -> Int {
  range_list(left, right).count(x => is_covered(layer, x, y))
}

pub spec fn covered_under(outline: Rect, layer: Layer) -> Int {
  range_list(outline.top, outline.bottom)
    .sum(y => covered_in_row(layer, y, outline.left, outline.right))
}

pub spec fn area_of(outline: Rect) -> Int {
  (outline.right - outline.left) * (outline.bottom - outline.top)
}

fn on_pallet(outline: Rect) -> Support {
  Support { supported: outline.area(), area: outline.area(), contacts: [] }
}

fn on_layer(outline: Rect, below: Layer) -> Support {
  claim result.area == area_of(outline)
  claim result.supported == covered_under(outline, below)

  var supported = 0, shares = Map<Size, Int>()
  for y in outline.top..outline.bottom {
    invariant supported == range_list(outline.top, y)
      .sum(row => covered_in_row(below, row, outline.left, outline.right))

    spec in_earlier_rows = supported
    for x in outline.left..outline.right {
      invariant supported == in_earlier_rows + covered_in_row(below, y, outline.left, x)

      carton = below.carton_at(Square { x, y }) else continue
      supported += 1
      shares.increment(carton)
    }
  }

  contacts = shares.map((carton, squares) => Contact { carton, squares })
  Support {
    supported,
    area: outline.area(),
    contacts: contacts.sorted_by(contact => contact.carton),
  }
}

pub fn Support.is_poor(self, minimum: Percent) -> Bool {
  // Exactly the minimum is enough, and nothing is rounded.
  claim result == (@supported * 100 < minimum * @area)

  // A carton that hangs in the air never passes, and one that's wholly supported always does.
  claim if @area > 0 and @supported == 0 { result }
  claim if @area > 0 and @supported == @area { not result }

  @supported < @needed(minimum)
}

// The fewest squares that meet the minimum.
pub fn Support.needed(self, minimum: Percent) -> Int { (@area * minimum).ceil_div(100) }

// A carton that rests on several others ties them together.
pub fn Support.is_bridging(self) -> Bool { @contacts.size >= 2 }

// Returns the support of each carton of each layer.
pub fn of_stack(stack: [Frozen<Layer>]) -> List<List<Support>> {
  claim result.size == stack.size
  claim every level, layer in stack { result[level].size == layer.cartons.size }

  // The pallet supports all of the bottom layer. Higher up, only the layer just below counts.
  claim every level, layer in stack {
    every index, carton in layer.cartons {
      result[level][index].area == area_of(carton.outline)
        and result[level][index].supported
          == if level == 0 {
            area_of(carton.outline)
          } else {
            covered_under(carton.outline, stack[level - 1])
          }
    }
  }

  List.filled_by(stack.size, level => {
    stack[level].cartons.map(carton => {
      if level == 0 {
        on_pallet(carton.outline)
      } else {
        on_layer(carton.outline, stack[level - 1])
      }
    })
  })
}
