// Works out what each carton rests on, and whether that's enough.
import ./grid { Rect, Square }
import ./layers { Layer }

// A minimum of 0 would pass a carton that hangs in the air.
pub type Percent = Int where 1 <= it <= 100

// `carton` is a position in the layer below, and `squares` is how many squares lie on that carton.
pub data Contact { carton: Size, squares: Int }

pub data Support {
  supported: Int,  // squares
  area: Int,
  contacts: List<Contact>,  // empty in the bottom layer
}

pub spec fn is_covered(layer: Layer, square: Square) -> Bool {
  any carton in layer.cartons { carton.outline.has(square) }
}

pub fn on_pallet(outline: Rect) -> Support {
  Support { supported: outline.area(), area: outline.area(), contacts: [] }
}

pub fn on_layer(outline: Rect, below: Layer) -> Support {
  claim result.area == outline.squares().size
  claim result.supported == outline.squares().count(square => is_covered(below, square))

  squares = outline.squares()
  var supported = 0, shares = Map<Size, Int>()
  for at, square in squares {
    invariant supported == squares[..at].count(done => is_covered(below, done))

    carton = below.carton_at(square) else continue
    supported += 1
    shares.increment(carton)
  }

  contacts = shares.map((carton, share) => Contact { carton, squares: share })
  Support { supported, area: squares.size, contacts: contacts.sorted_by(contact => contact.carton) }
}

pub fn Support.is_poor(self, minimum: Percent) -> Bool {
  // Exactly the minimum is enough, and nothing is rounded.
  claim result == (@supported * 100 < minimum * @area)

  // A carton that hangs in the air never passes, and one that's wholly supported always does.
  claim if @area > 0 and @supported == 0 { result }
  claim if @area > 0 and @supported == @area { not result }

  @supported < @needed(minimum)
}

// The fewest squares that meet the minimum.
pub fn Support.needed(self, minimum: Percent) -> Int { (@area * minimum).ceil_div(100) }

// A carton that rests on several others ties them together.
pub fn Support.is_bridging(self) -> Bool { @contacts.size >= 2 }

// Returns the support of each carton of each layer.
pub fn of_stack(stack: [Frozen<Layer>]) -> List<List<Support>> {
  claim result.size == stack.size
  claim every level, layer in stack { result[level].size == layer.cartons.size }

  List.filled_by(stack.size, level => {
    stack[level].cartons.map(carton => {
      if level == 0 {
        on_pallet(carton.outline)
      } else {
        on_layer(carton.outline, stack[level - 1])
      }
    })
  })
}
