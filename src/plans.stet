// Reads a plan: the declarations and drawings, in any order, and then the stacking list.
// The modules in plans/ read the parts, and `parse` sets the order in which mistakes are found.
import ./grid { Pallet }
import ./layers { CartonSize, StackedLayer }
import ./minimums { Minimums }
import ./plans/declarations
import ./plans/drawn_layers
import ./plans/limits { is_within_limits }
import ./plans/lines { PlanError, split_lines }
import ./plans/misplaced
import ./plans/stacking_list

pub data Plan {
  pallet: Pallet,
  minimum_support: Minimums,
  minimum_air: Minimums,
  sizes: List<CartonSize>,
  stack: List<StackedLayer>,  // from the bottom up
}

fn missing(example: Str) -> PlanError {
  PlanError { message: "the plan needs a line like `{example}`" }
}

pub fn parse(text: Str) -> Plan {
  // Every layer that's stacked is on the plan's pallet, with cartons of the plan's sizes.
  claim if succeeds {
    result.stack.size > 0 and every stacked in result.stack {
      stacked.layer.is_made_for(result.pallet, result.sizes) and stacked.layer.cartons.size > 0
    }
  }

  // However a repeat is mistyped, there's a limit to the cartons and the squares to check.
  claim if succeeds { is_within_limits(result.stack, result.pallet) }

  lines = split_lines(text)
  heading = lines.find_where(line => line.text == "stack")
  declared = declarations.parse(lines[..heading else lines.size])
  if heading is some(at) {
    misplaced.refuse_in_list(lines[at + 1..], name => declared.drawings.has(name))
  }

  declared.check_named_sizes()
  pallet = declared.pallet else fail missing("pallet 12 x 10")
  minimum_support = declared.minimum_support
  if minimum_support.is_empty() { fail missing("minimum support 75%") }

  drawn = drawn_layers.read_all(declared.drawings, pallet, declared.sizes)
  stack_at = heading else fail PlanError { message: "the plan needs a `stack` line and a list" }
  stack = stacking_list.parse(lines[stack_at + 1..], drawn, pallet)
  if stack.is_empty() { fail lines[stack_at].error("the stacking list is empty") }
  Plan { pallet, minimum_support, minimum_air: declared.minimum_air, sizes: declared.sizes, stack }
}
