// Finds the parts of a stack that nothing ties together.
import graph { UnionFind }
import ./support { Support }

// A carton, by its layer's position in the stack and its own in that layer.
pub data Member { level: Size, carton: Size }

// Cartons that rest on each other, directly or through other members, from the bottom up.
pub data Tower { members: List<Member> }

fn groups(supports: [List<Support>]) -> List<Tower> {
  // Each carton goes by its position in `members`.
  var members = List<Member>(), joined = UnionFind(), first_below = 0
  for level, layer in supports {
    first = members.size
    for carton, support in layer {
      for contact in support.contacts {
        _ = joined.union(members.size, first_below + contact.carton)
      }

      members.push(Member { level, carton })
    }

    first_below = first
  }

  var by_root = Map<Size, Tower>()
  for number, member in members {
    by_root.get_or_insert(joined.find(number), Tower { members: [] }).members.push(member)
  }

  by_root.values()
}

// Returns no towers if the stack holds together. Nor does one layer have any, as nothing is
// stacked.
pub fn find(supports: [List<Support>]) -> List<Tower> {
  towers = groups(supports)
  if supports.size == 1 or towers.size == 1 { [] } else { towers }
}

// If no carton of the top layer bridges, returns how many layers lie under those that don't.
// Such layers can be joined at their base, and still lean apart at the top.
pub fn untied_above(supports: [List<Support>]) -> Int? {
  top = try supports.last()
  last_tie = supports.find_last_where(layer => layer.any(support => support.is_bridging())) else 0
  if top.size > 1 and last_tie + 1 < supports.size { last_tie + 1 } else { none }
}
