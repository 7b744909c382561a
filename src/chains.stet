// Splits items into the groups that chains of links join. Towers and air channels are both such
// groups.
part proofs/chains

import graph { UnionFind }

// Links two items, which go by their positions in a list. Its direction doesn't matter.
pub data Link { from: Size, to: Size }

// Unlike an Int in an `any`, this has no limit.
spec data Steps { count: Int }

spec fn are_joined_within<T: Key>(steps: Int, a: T, b: T, is_linked: fn(T, T) -> Bool) -> Bool {
  a == b
    or (steps > 0 and any middle: T {
      are_joined_within(steps - 1, a, middle, is_linked)
        and (is_linked(middle, b) or is_linked(b, middle))
    })
}

// A chain leads from a to b, in which each item is linked to the next one way or the other.
pub spec fn are_joined<T: Key>(a: T, b: T, is_linked: fn(T, T) -> Bool) -> Bool {
  any steps: Steps { are_joined_within(steps.count, a, b, is_linked) }
}

// Each item is in one group, once, and no group is empty or holds anything else. Two items share
// a group exactly when a chain joins them.
pub spec fn are_groups_of<T: Key>(
  groups: [List<T>],
  is_item: fn(T) -> Bool,
  is_linked: fn(T, T) -> Bool,
) -> Bool {
  every group in groups {
    group.size > 0 and group.all_distinct(item => item) and every item in group { is_item(item) }
  }
    and every item: T {
      if is_item(item) {
        any group in groups { group.has(item) }
      }
    }
    and every i, one in groups {
      every j, other in groups {
        every a in one {
          every b in other { (i == j) == are_joined(a, b, is_linked) }
        }
      }
    }
}

// One of the links goes from a to b.
pub spec fn is_listed<T: Key>(a: T, b: T, items: [T], links: [Link]) -> Bool {
  any link in links { items.get(link.from) == a and items.get(link.to) == b }
}

spec fn joins_positions<T: Key>(i: Int, j: Int, items: [T], links: [Link]) -> Bool {
  0 <= i < items.size
    and 0 <= j < items.size
    and are_joined(items[i], items[j], (a, b) => is_listed(a, b, items, links))
}

// Gives each item the position of the first one in its group.
fn label<T: Key>(items: [T], links: [Link]) -> List<Size> {
  proved require every link in links { link.from < items.size and link.to < items.size }
  claim result.size == items.size
  claim every at, first in result {
    first <= at and result[first] == first and joins_positions(at, first, items, links)
  }

  claim every link in links { result[link.from] == result[link.to] }

  var joined = UnionFind()

  for link in links {
    // This is why no two groups are merged by mistake: a chain leads from each item to its root.
    invariant every k in 0..items.size {
      joins_positions(k, joined.smallest_in_set(k), items, links)
    }

    spec before = joined
    _ = joined.union(link.from, link.to)
    prove every k in 0..items.size {
      joins_positions(k, joined.smallest_in_set(k), items, links)
    } by {
      merging_keeps_chains(k, link, before, items, links)
    }
  }

  joined.labels(items.size)
}

// The groups are in the order of their first items, and each keeps its items in order.
pub fn split<T: Key + Copy>(items: [T], links: [Link]) -> List<List<T>> {
  proved require items.all_distinct(item => item)
  proved require every link in links { link.from < items.size and link.to < items.size }
  claim are_groups_of(result, item => items.has(item), (a, b) => is_listed(a, b, items, links))

  labels = label(items, links)
  prove every i in 0..items.size {
    every j in 0..items.size {
      (labels[i] == labels[j]) == joins_positions(i, j, items, links)
    }
  } by {
    labels_say_what_is_joined(i, j, items, links, labels)
  }

  // `homes` has the position in `groups` of each item's group.
  var groups = List<List<T>>(), homes = List<Size>()
  for at, item in items {
    invariant homes.size == at
    invariant every k, home in homes { home < groups.size and groups[home].has(items[k]) }
    invariant every i in 0..at {
      every j in 0..at { (homes[i] == homes[j]) == (labels[i] == labels[j]) }
    }

    invariant every home, group in groups {
      group.size > 0 and group.all_distinct(member => member) and every member in group {
        any k in 0..at { items[k] == member and homes[k] == home }
      }
    }

    if labels[at] == at {
      homes.push(groups.size)
      groups.push([item])
    } else {
      home = homes[labels[at]]
      homes.push(home)
      groups[home].push(item)
    }
  }

  groups
}

// If the list has just the links that a rule gives, then its groups are the rule's.
pub proof fn groups_follow_rule<T: Key>(
  groups: [List<T>],
  items: [T],
  links: [Link],
  is_item: fn(T) -> Bool,
  is_linked: fn(T, T) -> Bool,
) {
  require are_groups_of(groups, item => items.has(item), (a, b) => is_listed(a, b, items, links))
  require every item: T { items.has(item) == is_item(item) }
  require every a: T {
    every b: T {
      (is_listed(a, b, items, links) or is_listed(b, a, items, links))
        == (is_linked(a, b) or is_linked(b, a))
    }
  }

  claim are_groups_of(groups, is_item, is_linked)

  prove every c: T {
    every d: T {
      are_joined(c, d, (a, b) => is_listed(a, b, items, links)) == are_joined(c, d, is_linked)
    }
  } by {
    prove every steps: Steps {
      are_joined_within(steps.count, c, d, (a, b) => is_listed(a, b, items, links))
        == are_joined_within(steps.count, c, d, is_linked)
    } by {
      steps_carry_over(steps.count, c, d, (a, b) => is_listed(a, b, items, links), is_linked)
    }
  }
}
