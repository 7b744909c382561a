// Builds up a stack, and refuses one that's too large to check.
import ../grid { Pallet }
import ../layers { Level }
import ./lines { Line }

// No real pallet comes near these. They stop a mistyped repeat from using up the machine's memory,
// or from running for hours.
const max_cartons = 1_000_000
const max_squares = 200_000_000  // over all layers, which allows 166 on a 1200 x 1000 grid

spec fn cartons_in(stack: [Level]) -> Int { stack.sum(level => level.layer.cartons.size) }

pub spec fn is_within_limits(stack: [Level], pallet: Pallet) -> Bool {
  cartons_in(stack) <= 1_000_000 and stack.size * pallet.width * pallet.depth <= 200_000_000
}

pub type LimitedStack {
  pub readonly pallet: Pallet,
  pub readonly levels: List<Level> = [],
  cartons: i128 = 0,
}
  claim @cartons == cartons_in(@levels) and is_within_limits(@levels, @pallet)

pub fn LimitedStack.new(pallet: Pallet) -> LimitedStack { LimitedStack { pallet } }

fn repeated(levels: [Level], count: Int) -> List<Level> {
  require count >= 1
  claim result.size == count * levels.size and cartons_in(result) == count * cartons_in(levels)
  claim every at, level in result { identical(level, levels[at % levels.size]) }

  var stack = List<Level>()
  for done in 0..count {
    invariant stack.size == done * levels.size and cartons_in(stack) == done * cartons_in(levels)

    stack.extend(levels)
  }

  stack
}

// Puts the levels on top, `count` times. The limits are checked before any memory is taken.
pub fn LimitedStack.add(edit self, line: Line, levels: [Level], count: Int) {
  require count >= 1
  claim @pallet == old @pallet

  cartons = @cartons + i128(count) * levels.sum(level => level.layer.cartons.size)
  if cartons > max_cartons {
    fail line.error("the stack has more than {max_cartons} cartons, which is too many to check")
  }

  height = @levels.size + count * levels.size
  if height * @pallet.width * @pallet.depth > max_squares {
    fail line.error(
      "the stack's layers have more than {max_squares} squares, which is too many to check"
    )
  }

  @levels.append(repeated(levels, count))
  @cartons = cartons
}
