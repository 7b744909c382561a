// Runs every check on a plan's stack, and decides whether it passes.
import ./air { Air }
import ./plans { Plan }
import ./support { Support }
import ./towers { Tower }

pub data Findings {
  plan: Plan,
  supports: List<List<Support>>,  // for each carton of each layer
  towers: List<Tower>,
  air: Air,
}

pub fn examine(take plan: Plan) -> Findings {
  stack = plan.stack.map(level => level.layer)
  supports = support.of_stack(stack)
  Findings { plan, supports, towers: towers.find(supports), air: air.follow(stack, plan.pallet) }
}

pub fn Findings.has_poor_support(self) -> Bool {
  @supports.any(layer => layer.any(carton => carton.is_poor(@plan.minimum_support)))
}

pub fn Findings.passes(self) -> Bool {
  not @has_poor_support() and @towers.is_empty() and not @air.channels.is_empty()
}
