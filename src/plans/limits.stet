// Builds up a stack, and refuses one that's too large to check.
import ../grid { Pallet }
import ../layers { StackedLayer }
import ./lines { Line }

// No real pallet comes near these. They stop a mistyped repeat from using up the machine's memory,
// or from running for hours.
const max_cartons = 1_000_000
const max_squares = 200_000_000  // over all layers, which allows 166 on a 1200 x 1000 grid

spec fn cartons_in(stack: [StackedLayer]) -> Int {
  stack.sum(stacked => stacked.layer.cartons.size)
}

pub spec fn is_within_limits(stack: [StackedLayer], pallet: Pallet) -> Bool {
  cartons_in(stack) <= 1_000_000 and stack.size * pallet.width * pallet.depth <= 200_000_000
}

pub type LimitedStack {
  pub readonly pallet: Pallet,
  pub readonly layers: List<StackedLayer> = [],
  cartons: i128 = 0,
}
  claim @cartons == cartons_in(@layers) and is_within_limits(@layers, @pallet)

pub fn LimitedStack.new(pallet: Pallet) -> LimitedStack { LimitedStack { pallet } }

fn repeated(layers: [StackedLayer], count: Int) -> List<StackedLayer> {
  require count >= 1
  claim result.size == count * layers.size and cartons_in(result) == count * cartons_in(layers)
  claim every at, stacked in result { identical(stacked, layers[at % layers.size]) }

  var stack = List<StackedLayer>()
  for done in 0..count {
    invariant stack.size == done * layers.size and cartons_in(stack) == done * cartons_in(layers)

    stack.extend(layers)
  }

  stack
}

// Puts the layers on top, `count` times. The limits are checked before any memory is taken.
pub fn LimitedStack.add(edit self, line: Line, layers: [StackedLayer], count: Int) {
  require count >= 1

  cartons = @cartons + i128(count) * layers.sum(stacked => stacked.layer.cartons.size)
  if cartons > max_cartons {
    fail line.error("the stack has more than {max_cartons} cartons, which is too many to check")
  }

  height = @layers.size + count * layers.size
  if height * @pallet.width * @pallet.depth > max_squares {
    fail line.error(
      "the stack's layers have more than {max_squares} squares, which is too many to check"
    )
  }

  @layers.append(repeated(layers, count))
  @cartons = cartons
}
