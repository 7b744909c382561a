// Works out what each carton rests on, and whether that's enough.
import ./grid { Rect, Square, area_of }
import ./layers { Carton, Layer }
import ./members { Member, carton_of }
import ./minimums { Minimums }

// How many squares lie on one carton of the layer below.
pub data Contact { carton_index: Size, squares: Int }

pub data Support {
  supported: Int,  // squares
  area: Int,
  contacts: List<Contact>,  // empty in the bottom layer
}

pub spec fn is_covered(layer: Layer, x: Int, y: Int) -> Bool {
  any carton in layer.cartons {
    carton.outline.left <= x < carton.outline.right
      and carton.outline.top <= y < carton.outline.bottom
  }
}

pub spec fn covered_in_row(layer: Layer, y: Int, left: Int, right: Int) -> Int {
  range_list(left, right).count(x => is_covered(layer, x, y))
}

spec fn covered_under(outline: Rect, layer: Layer) -> Int {
  range_list(outline.top, outline.bottom)
    .sum(y => covered_in_row(layer, y, outline.left, outline.right))
}

proof fn what_is_supported_rests_on_a_carton(outline: Rect, below: Layer) {
  claim if covered_under(outline, below) > 0 {
    any carton in below.cartons { outline.overlaps(carton.outline) }
  }
}

// How long a stretch two ranges have in common.
spec fn shared_length(from: Int, to: Int, other_from: Int, other_to: Int) -> Int {
  max(min(to, other_to) - max(from, other_from), 0)
}

pub spec fn shared_area(a: Rect, b: Rect) -> Int {
  shared_length(a.left, a.right, b.left, b.right) * shared_length(a.top, a.bottom, b.top, b.bottom)
}

// The contacts name just the cartons that lie under the outline, once each and in order, and
// each has the number of squares that lie on its carton.
pub spec fn are_contacts_of(contacts: [Contact], outline: Rect, below: Layer) -> Bool {
  every contact in contacts {
    contact.carton_index < below.cartons.size
      and outline.overlaps(below.cartons[contact.carton_index].outline)
      and contact.squares == shared_area(outline, below.cartons[contact.carton_index].outline)
  }
    and every index, carton in below.cartons {
      if outline.overlaps(carton.outline) {
        any contact in contacts { contact.carton_index == index }
      }
    }
    and every j in 0..contacts.size {
      every i in 0..j { contacts[i].carton_index < contacts[j].carton_index }
    }
}

// How many squares two rectangles share before square (x, y) of the first, in reading order.
spec fn shared_before(a: Rect, b: Rect, x: Int, y: Int) -> Int {
  shared_length(a.left, a.right, b.left, b.right) * shared_length(a.top, y, b.top, b.bottom)
    + if b.top <= y < b.bottom { shared_length(a.left, x, b.left, b.right) } else { 0 }
}

fn on_pallet(outline: Rect) -> Support {
  Support { supported: outline.area(), area: outline.area(), contacts: [] }
}

fn on_layer(outline: Rect, below: Layer) -> Support {
  claim result.area == area_of(outline)
  claim result.supported == covered_under(outline, below)
  claim are_contacts_of(result.contacts, outline, below)

  var supported = 0, shares = Map<Size, Int>()
  for y in outline.top..outline.bottom {
    invariant supported == range_list(outline.top, y)
      .sum(row => covered_in_row(below, row, outline.left, outline.right))
    invariant every index, count in shares {
      index < below.cartons.size
        and 0 < count <= supported
        and outline.overlaps(below.cartons[index].outline)
    }

    invariant every index, carton in below.cartons {
      (shares.get(index) else 0) == shared_before(outline, carton.outline, outline.left, y)
    }

    spec in_earlier_rows = supported
    for x in outline.left..outline.right {
      invariant supported == in_earlier_rows + covered_in_row(below, y, outline.left, x)
      invariant every index, count in shares {
        index < below.cartons.size
          and 0 < count <= supported
          and outline.overlaps(below.cartons[index].outline)
      }

      invariant every index, carton in below.cartons {
        (shares.get(index) else 0) == shared_before(outline, carton.outline, x, y)
      }

      carton_index = below.carton_at(Square { x, y }) else continue
      supported += 1
      shares.increment(carton_index)
    }
  }

  var contacts = shares.map((carton_index, squares) => Contact { carton_index, squares })
  spec unsorted = contacts
  prove every index, carton in below.cartons {
    (shares.get(index) else 0) == shared_area(outline, carton.outline)
  }

  prove every index, carton in below.cartons {
    if outline.overlaps(carton.outline) { shares.has(index) }
  }

  prove every index, _ in shares {
    any contact in contacts { contact.carton_index == index }
  }

  prove contacts.all_distinct(contact => contact.carton_index)
  contacts.sort_by(contact => contact.carton_index)
  proof permutation_has_same_items(contacts, unsorted)
  proof permutation_distinct(contacts, unsorted, contact => contact.carton_index)
  Support { supported, area: outline.area(), contacts }
}

// A carton that rests on several others ties them together.
pub fn Support.is_bridging(self) -> Bool { @contacts.size >= 2 }

pub proof fn bridging_is_resting_on_two(support: Support, outline: Rect, below: Layer) {
  require are_contacts_of(support.contacts, outline, below)
  claim support.is_bridging() == any j, second in below.cartons {
    outline.overlaps(second.outline)
      and any i in 0..j { outline.overlaps(below.cartons[i].outline) }
  }
}

// The pallet supports all of the bottom layer. Higher up, only the layer just below counts.
pub spec fn has_counts_of(supports: [List<Support>], stack: [Frozen<Layer>]) -> Bool {
  supports.size == stack.size and every level, layer in stack {
    supports[level].size == layer.cartons.size and every index, carton in layer.cartons {
      supports[level][index].area == area_of(carton.outline)
        and supports[level][index].supported
          == if level == 0 {
            area_of(carton.outline)
          } else {
            covered_under(carton.outline, stack[level - 1])
          }
    }
  }
}

// Each carton has its contacts with the layer just below it, and those on the pallet have none.
pub spec fn has_contacts_of(supports: [List<Support>], stack: [Frozen<Layer>]) -> Bool {
  supports.size == stack.size and every level, layer in stack {
    supports[level].size == layer.cartons.size and every index, carton in layer.cartons {
      if level == 0 {
        supports[level][index].contacts.size == 0
      } else {
        are_contacts_of(supports[level][index].contacts, carton.outline, stack[level - 1])
      }
    }
  }
}

// Returns the support of each carton of each layer.
pub fn of_stack(stack: [Frozen<Layer>]) -> List<List<Support>> {
  claim has_counts_of(result, stack) and has_contacts_of(result, stack)

  List.filled_by(stack.size, level => {
    stack[level].cartons.map(carton => {
      if level == 0 {
        on_pallet(carton.outline)
      } else {
        on_layer(carton.outline, stack[level - 1])
      }
    })
  })
}

// The fewest squares that are enough. Even a minimum of 0% doesn't let a carton hang in the air.
pub fn needed(carton: Carton, minimums: Minimums) -> Int {
  claim every squares: Int {
    (squares < result) == (squares <= 0 or minimums.is_missed(carton, squares))
  }

  max(minimums.needed(carton), 1)
}

fn is_poor(carton: Carton, supported: Int, minimums: Minimums) -> Bool {
  // Exactly the minimum is enough, and nothing is rounded.
  claim result == (supported <= 0 or minimums.is_missed(carton, supported))

  // A carton that hangs in the air never passes, and one that's wholly supported always does.
  claim if supported == 0 { result }
  claim if supported == area_of(carton.outline) { not result }

  supported < needed(carton, minimums)
}

// A carton needs its size's minimum, and whatever that is, something under it.
spec fn lacks_support(carton: Carton, below: Layer, minimums: Minimums) -> Bool {
  squares = covered_under(carton.outline, below)
  squares <= 0 or minimums.is_missed(carton, squares)
}

spec fn is_poorly_supported(member: Member, stack: [Frozen<Layer>], minimums: Minimums) -> Bool {
  member.is_in(stack)
    and member.level > 0
    and lacks_support(carton_of(member, stack), stack[member.level - 1], minimums)
}

// Each poorly supported carton is listed once, and no other is.
pub spec fn are_poor_members_of(
  members: [Member],
  stack: [Frozen<Layer>],
  minimums: Minimums,
) -> Bool {
  members.all_distinct(member => member) and every member: Member {
    members.has(member) == is_poorly_supported(member, stack, minimums)
  }
}

pub spec fn is_well_supported(stack: [Frozen<Layer>], minimums: Minimums) -> Bool {
  every level in 1..stack.size {
    every carton in stack[level].cartons { not lacks_support(carton, stack[level - 1], minimums) }
  }
}

// Lists the poorly supported cartons, from the bottom up.
pub fn poor_members(
  stack: [Frozen<Layer>],
  supports: [List<Support>],
  minimums: Minimums,
) -> List<Member> {
  proved require has_counts_of(supports, stack)
  claim are_poor_members_of(result, stack, minimums)
  claim (result.size == 0) == is_well_supported(stack, minimums)

  poor = members.select(stack, member => {
    carton = stack[member.level].cartons[member.carton_index]
    is_poor(carton, supports[member.level][member.carton_index].supported, minimums)
  })

  prove every member: Member {
    poor.has(member) == is_poorly_supported(member, stack, minimums)
  }

  prove every level, layer in stack {
    every index, carton in layer.cartons {
      (level > 0 and lacks_support(carton, stack[level - 1], minimums))
        == poor.has(Member { level, carton_index: index })
    }
  }

  prove if poor.size > 0 {
    poor.has(poor[0]) and is_poorly_supported(poor[0], stack, minimums)
  }

  poor
}

pub spec fn nothing_hangs_in_the_air(stack: [Frozen<Layer>]) -> Bool {
  every level in 1..stack.size {
    every carton in stack[level].cartons {
      any below in stack[level - 1].cartons { carton.outline.overlaps(below.outline) }
    }
  }
}

pub proof fn support_leaves_nothing_hanging(stack: [Frozen<Layer>], minimums: Minimums) {
  claim if is_well_supported(stack, minimums) { nothing_hangs_in_the_air(stack) }

  prove every level in 1..stack.size {
    every carton in stack[level].cartons {
      if covered_under(carton.outline, stack[level - 1]) > 0 {
        any below in stack[level - 1].cartons { carton.outline.overlaps(below.outline) }
      }
    }
  } by {
    // A covered square has to lie on some carton.
    what_is_supported_rests_on_a_carton(carton.outline, stack[level - 1])
  }
}
