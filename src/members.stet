// Names the cartons of a stack by where they are in it.
import ./layers { Carton, Layer }

// A carton of a stack. A `level` is always a layer's position in the stack, with 0 at the bottom,
// and `carton_index` is the carton's position in that layer.
pub data Member { level: Size, carton_index: Size }

pub spec fn Member.is_in(self, stack: [Frozen<Layer>]) -> Bool {
  @level < stack.size and @carton_index < stack[@level].cartons.size
}

// Only claims use this. The code looks its cartons up for itself.
pub spec fn carton_of(member: Member, stack: [Frozen<Layer>]) -> Carton {
  stack[member.level].cartons[member.carton_index]
}

// Lists the cartons that pass a test, from the bottom up.
pub fn select(stack: [Frozen<Layer>], is_wanted: fn(Member) -> Bool) -> List<Member> {
  claim every member: Member {
    result.has(member) == (member.is_in(stack) and is_wanted(member))
  }

  claim result.all_distinct(member => member)

  var members = List<Member>()
  for level, layer in stack {
    invariant every member: Member {
      members.has(member) == (member.level < level and member.is_in(stack) and is_wanted(member))
    }

    for index in 0..layer.cartons.size {
      invariant members.all_distinct(member => member)
      invariant every member: Member {
        members.has(member)
          == ((member.level < level or (member.level == level and member.carton_index < index))
            and member.is_in(stack)
            and is_wanted(member))
      }

      next = Member { level, carton_index: index }
      if is_wanted(next) { members.push(next) }
    }
  }

  members
}
