// Runs every check on a plan's stack, and decides whether it passes.
import ./air { Air, are_blockers_of, are_channels_of, is_open }
import ./grid { Pallet, Square, area_of }
import ./layers { Carton, Layer }
import ./members { Member }
import ./minimums { Minimums }
import ./plans { Plan }
import ./support { Support, are_poor_members_of, has_contacts_of, has_counts_of, is_well_supported }
import ./towers { Tower, are_towers_of, holds_together }
import ./ventilation { Shortfall, are_shortfalls_of, has_air_of, has_too_little }

pub data Findings {
  plan: Plan,
  supports: List<List<Support>>,  // for each carton of each layer
  poorly_supported: List<Member>,
  towers: List<Tower>,
  air: Air,
  carton_air: List<List<Int>>,  // in squares, for each carton of each layer
  shortfalls: List<Shortfall>,
}

spec fn layers_of(plan: Plan) -> [Frozen<Layer>] { plan.stack.map(level => level.layer) }

spec fn is_tied(stack: [Frozen<Layer>]) -> Bool { stack.size == 1 or holds_together(stack) }

spec fn lets_air_through(stack: [Frozen<Layer>], pallet: Pallet) -> Bool {
  any square: Square { pallet.deck().has(square) and is_open(stack, square) }
}

spec fn is_well_aired(stack: [Frozen<Layer>], minimums: Minimums) -> Bool {
  every layer in stack {
    every carton in layer.cartons { not has_too_little(carton, stack, minimums) }
  }
}

pub spec fn is_sound(plan: Plan) -> Bool {
  stack = layers_of(plan)
  is_well_supported(stack, plan.minimum_support)
    and is_tied(stack)
    and lets_air_through(stack, plan.pallet)
    and is_well_aired(stack, plan.minimum_air)
}

// Wherever the plan asks for any air at all, the carton has a hole that air goes right through.
spec fn nothing_is_sealed_in(stack: [Frozen<Layer>], minimums: Minimums) -> Bool {
  every layer in stack {
    every carton in layer.cartons {
      if (minimums.by_size.get(carton.size.name) else minimums.for_all) is some(percent)
          and percent > 0 {
        any vent in carton.vents.holes() { is_open(stack, vent) }
      }
    }
  }
}

proof fn shortfalls_decide_air(
  shortfalls: [Shortfall],
  stack: [Frozen<Layer>],
  minimums: Minimums,
) {
  require are_shortfalls_of(shortfalls, stack, minimums)
  claim (shortfalls.size == 0) == is_well_aired(stack, minimums)
  claim if is_well_aired(stack, minimums) { nothing_is_sealed_in(stack, minimums) }

  prove every level, layer in stack {
    every index, carton in layer.cartons {
      has_too_little(carton, stack, minimums)
        == ventilation.is_short(Member { level, carton: index }, stack, minimums)
    }
  }

  prove every layer in stack {
    every carton in layer.cartons {
      area_of(carton.outline) > 0
        and (ventilation.air_of(carton, stack) == 0
          or any vent in carton.vents.holes() { is_open(stack, vent) })
    }
  }
}

pub fn examine(plan: Plan) -> Findings {
  proved require every level in plan.stack { level.layer.pallet == plan.pallet }

  // A stack passes exactly when it's sound, and each fault is found exactly when it's there.
  claim result.passes() == is_sound(plan)
  claim result.has_poor_support() == not is_well_supported(layers_of(plan), plan.minimum_support)
  claim result.towers.is_empty() == is_tied(layers_of(plan))
  claim result.air.channels.is_empty() == not lets_air_through(layers_of(plan), plan.pallet)
  claim result.shortfalls.is_empty() == is_well_aired(layers_of(plan), plan.minimum_air)
  claim if result.passes() { support.nothing_hangs_in_the_air(layers_of(plan)) }
  claim if result.passes() { nothing_is_sealed_in(layers_of(plan), plan.minimum_air) }

  // A plan with no minimum air never fails for a carton's air.
  claim if plan.minimum_air == Minimums {} { result.shortfalls.is_empty() }

  // What the report lists is about this plan's stack.
  claim identical(result.plan, plan)
  claim has_counts_of(result.supports, layers_of(plan))
  claim has_contacts_of(result.supports, layers_of(plan))
  claim are_poor_members_of(result.poorly_supported, layers_of(plan), plan.minimum_support)
  claim result.towers.is_empty() or are_towers_of(result.towers, layers_of(plan))
  claim are_channels_of(result.air.channels, layers_of(plan), plan.pallet)
  claim are_blockers_of(result.air.blockers, layers_of(plan), plan.pallet)
  claim has_air_of(result.carton_air, layers_of(plan))
  claim are_shortfalls_of(result.shortfalls, layers_of(plan), plan.minimum_air)

  stack = plan.stack.map(level => level.layer)
  supports = support.of_stack(stack)
  poorly_supported = support.poor_members(stack, supports, plan.minimum_support)
  proof support.support_leaves_nothing_hanging(stack, plan.minimum_support)
  separate = towers.find(stack, supports)
  flow = air.follow(stack, plan.pallet)
  carton_air = ventilation.of_stack(stack, plan.pallet, flow)
  shortfalls = ventilation.shortfalls(stack, carton_air, plan.minimum_air, flow)
  proof shortfalls_decide_air(shortfalls, stack, plan.minimum_air)
  Findings { plan, supports, poorly_supported, towers: separate, air: flow, carton_air, shortfalls }
}

pub fn Findings.has_poor_support(self) -> Bool { not @poorly_supported.is_empty() }

pub fn Findings.passes(self) -> Bool {
  not @has_poor_support()
    and @towers.is_empty()
    and not @air.channels.is_empty()
    and @shortfalls.is_empty()
}
