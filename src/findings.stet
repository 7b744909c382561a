// Runs every check on a plan's stack, and decides whether it passes.
import ./air_channels { Air, are_blockers_of, are_channels_of, lets_air_through }
import ./carton_air { Shortfall, are_shortfalls_of, has_air_of, is_well_aired }
import ./layers { Layer }
import ./members { Member }
import ./minimums { Minimums }
import ./plans { Plan }
import ./support { Support, are_poor_members_of, has_contacts_of, has_counts_of, is_well_supported }
import ./towers { Tower, are_towers_of, is_tied }

pub data Findings {
  plan: Plan,
  supports: List<List<Support>>,  // for each carton of each layer
  poorly_supported: List<Member>,
  towers: List<Tower>,
  air: Air,
  carton_air: List<List<Int>>,  // in squares, for each carton of each layer
  shortfalls: List<Shortfall>,
}

spec fn layers_of(plan: Plan) -> [Frozen<Layer>] { plan.stack.map(stacked => stacked.layer) }

pub spec fn is_sound(plan: Plan) -> Bool {
  stack = layers_of(plan)
  is_well_supported(stack, plan.minimum_support)
    and is_tied(stack)
    and lets_air_through(stack, plan.pallet)
    and is_well_aired(stack, plan.minimum_air)
}

pub fn examine(plan: Plan) -> Findings {
  proved require every stacked in plan.stack { stacked.layer.pallet == plan.pallet }

  // A stack passes exactly when it's sound, and each fault is found exactly when it's there.
  claim result.passes() == is_sound(plan)
  claim result.has_poor_support() == not is_well_supported(layers_of(plan), plan.minimum_support)
  claim result.towers.is_empty() == is_tied(layers_of(plan))
  claim result.air.channels.is_empty() == not lets_air_through(layers_of(plan), plan.pallet)
  claim result.shortfalls.is_empty() == is_well_aired(layers_of(plan), plan.minimum_air)
  claim if result.passes() { support.nothing_hangs_in_the_air(layers_of(plan)) }
  claim if result.passes() {
    carton_air.nothing_is_sealed_in(layers_of(plan), plan.minimum_air)
  }

  // A plan with no minimum air never fails for a carton's air.
  claim if plan.minimum_air == Minimums {} { result.shortfalls.is_empty() }

  // What the report lists is about this plan's stack.
  claim identical(result.plan, plan)
  claim has_counts_of(result.supports, layers_of(plan))
  claim has_contacts_of(result.supports, layers_of(plan))
  claim are_poor_members_of(result.poorly_supported, layers_of(plan), plan.minimum_support)
  claim result.towers.is_empty() or are_towers_of(result.towers, layers_of(plan))
  claim are_channels_of(result.air.channels, layers_of(plan), plan.pallet)
  claim are_blockers_of(result.air.blockers, layers_of(plan), plan.pallet)
  claim has_air_of(result.carton_air, layers_of(plan))
  claim are_shortfalls_of(result.shortfalls, layers_of(plan), plan.minimum_air)

  stack = plan.stack.map(stacked => stacked.layer)
  supports = support.of_stack(stack)
  poorly_supported = support.poor_members(stack, supports, plan.minimum_support)
  proof support.support_leaves_nothing_hanging(stack, plan.minimum_support)
  separate = towers.find(stack, supports)
  air = air_channels.follow(stack, plan.pallet)
  air_squares = carton_air.of_stack(stack, plan.pallet, air)
  shortfalls = carton_air.shortfalls(stack, air_squares, plan.minimum_air, air)
  proof carton_air.shortfalls_decide_air(shortfalls, stack, plan.minimum_air)
  Findings {
    plan,
    supports,
    poorly_supported,
    towers: separate,
    air,
    carton_air: air_squares,
    shortfalls,
  }
}

pub fn Findings.has_poor_support(self) -> Bool { not @poorly_supported.is_empty() }

pub fn Findings.passes(self) -> Bool {
  not @has_poor_support()
    and @towers.is_empty()
    and not @air.channels.is_empty()
    and @shortfalls.is_empty()
}
