// Finds the parts of a stack that nothing ties together.
import ./chains { Link, are_groups_of, are_joined }
import ./layers { Layer }
import ./members { Member, carton_of }
import ./support { Support, has_contacts_of }

// Cartons that rest on each other, directly or through other members, from the bottom up.
pub data Tower { members: List<Member> }

// The upper carton is in the layer just above the other, and covers at least one of its squares.
spec fn rests_on(upper: Member, lower: Member, stack: [Frozen<Layer>]) -> Bool {
  upper.is_in(stack)
    and lower.is_in(stack)
    and upper.level == lower.level + 1
    and carton_of(upper, stack).outline.overlaps(carton_of(lower, stack).outline)
}

// A chain of cartons, each resting on or under the next, joins any two.
spec fn holds_together(stack: [Frozen<Layer>]) -> Bool {
  every a: Member {
    every b: Member {
      if a.is_in(stack) and b.is_in(stack) {
        are_joined(a, b, (upper, lower) => rests_on(upper, lower, stack))
      }
    }
  }
}

// One layer has no towers, as nothing is stacked.
pub spec fn is_tied(stack: [Frozen<Layer>]) -> Bool { stack.size == 1 or holds_together(stack) }

// Each carton is in just one tower, and two are in the same one exactly when such a chain joins
// them.
pub spec fn are_towers_of(towers: [Tower], stack: [Frozen<Layer>]) -> Bool {
  are_groups_of(
    towers.map(tower => tower.members),
    member => member.is_in(stack),
    (upper, lower) => rests_on(upper, lower, stack),
  )
}

// All the cartons from the bottom up, and the position in `members` at which each layer starts.
data Numbering { members: List<Member>, starts: List<Size> }

spec fn Numbering.is_of(self, stack: [Frozen<Layer>]) -> Bool {
  @starts.size == stack.size
    and every at, member in @members {
      member.is_in(stack) and @starts[member.level] + member.carton_index == at
    }
    and every level, layer in stack {
      every carton_index in 0..layer.cartons.size {
        @members.get(@starts[level] + carton_index) == Member { level, carton_index }
      }
    }
}

fn number_cartons(stack: [Frozen<Layer>]) -> Numbering {
  claim result.is_of(stack)

  var members = List<Member>(), starts = List<Size>()
  for level, layer in stack {
    starts.push(members.size)
    members.append(List.filled_by(layer.cartons.size, carton_index => Member {
      level,
      carton_index,
    }))
  }

  Numbering { members, starts }
}

// Links each carton to those that it rests on.
fn Numbering.links(self, stack: [Frozen<Layer>], supports: [List<Support>]) -> List<Link> {
  proved require @is_of(stack) and has_contacts_of(supports, stack)
  claim every link in result {
    link.from < @members.size
      and link.to < @members.size
      and rests_on(@members[link.from], @members[link.to], stack)
  }

  claim every from, upper in @members {
    every to, lower in @members {
      if rests_on(upper, lower, stack) { result.has(Link { from, to }) }
    }
  }

  var links = List<Link>()
  for from, member in @members {
    if member.level == 0 { continue }
    contacts = supports[member.level][member.carton_index].contacts
    added =
      contacts.map(contact => Link { from, to: @starts[member.level - 1] + contact.carton_index })

    prove every to, lower in @members {
      if rests_on(member, lower, stack) { added.has(Link { from, to }) }
    }

    links.append(added)
  }

  links
}

fn groups(stack: [Frozen<Layer>], supports: [List<Support>]) -> List<Tower> {
  proved require has_contacts_of(supports, stack)
  claim are_towers_of(result, stack)

  numbering = number_cartons(stack)
  members = numbering.members
  links = numbering.links(stack, supports)
  prove every member: Member { members.has(member) == member.is_in(stack) } by {
    prove if member.is_in(stack) {
      members.get(numbering.starts[member.level] + member.carton_index) == member
    }
  }

  joined = chains.split(members, links)
  proof chains.groups_follow_rule(
    joined,
    members,
    links,
    member => member.is_in(stack),
    (upper, lower) => rests_on(upper, lower, stack),
  )
  towers = joined.map(group => Tower { members: group })
  towers
}

// Returns no towers if the stack is tied.
pub fn find(stack: [Frozen<Layer>], supports: [List<Support>]) -> List<Tower> {
  proved require has_contacts_of(supports, stack)
  claim result.is_empty() == is_tied(stack)
  claim result.is_empty() or are_towers_of(result, stack)

  towers = groups(stack, supports)

  if stack.size == 1 or towers.size == 1 { [] } else { towers }
}

// No carton in these layers rests on two others.
spec fn has_no_ties(supports: [List<Support>]) -> Bool {
  every layer in supports {
    every support in layer { support.contacts.size < 2 }
  }
}

// Cartons that stand side by side above the last bridging layer are joined at their base, and can
// still lean apart at the top. If there are any, returns that layer's number, counting from 1.
pub fn untied_above(supports: [List<Support>]) -> Int? {
  // There's a note exactly when cartons are stacked side by side, and none there or higher is a
  // tie.
  claim (result is not none)
    == any level in 1..supports.size { supports[level].size > 1 and has_no_ties(supports[level..]) }

  // It names the highest layer with a tie, or else the bottom one.
  claim if result is some(count) {
    1 <= count < supports.size
      and has_no_ties(supports[count..])
      and (count == 1 or not has_no_ties(supports[count - 1..]))
  }

  last_tie = supports.find_last_where(layer => layer.any(support => support.is_bridging())) else 0
  last_wide = try supports.find_last_where(layer => layer.size > 1)
  if last_wide > last_tie { last_tie + 1 } else { none }
}
