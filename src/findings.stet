// Runs every check on a plan's stack, and decides whether it passes.
import ./air { Air, leaves_clear }
import ./grid { Square }
import ./plans { Plan }
import ./support { Support, area_of, covered_under }
import ./towers { Tower }

pub data Findings {
  plan: Plan,
  supports: List<List<Support>>,  // for each carton of each layer
  towers: List<Tower>,
  air: Air,
}

pub fn examine(plan: Plan) -> Findings {
  // A stack never passes with a carton that's under the minimum, or with no way through for air.
  claim if result.passes() {
    every level in 1..plan.stack.size {
      every carton in plan.stack[level].layer.cartons {
        covered_under(carton.outline, plan.stack[level - 1].layer) * 100
          >= plan.minimum_support * area_of(carton.outline)
      }
    }
  }

  claim if result.passes() {
    any square: Square {
      plan.pallet.deck().has(square)
        and every level in plan.stack { leaves_clear(level.layer, square) }
    }
  }

  stack = plan.stack.map(level => level.layer)
  supports = support.of_stack(stack)
  Findings {
    plan,
    supports,
    towers: towers.find(stack, supports),
    air: air.follow(stack, plan.pallet),
  }
}

pub fn Findings.has_poor_support(self) -> Bool {
  @supports.any(layer => layer.any(carton => carton.is_poor(@plan.minimum_support)))
}

pub fn Findings.passes(self) -> Bool {
  not @has_poor_support() and @towers.is_empty() and not @air.channels.is_empty()
}
