// Lemmas about chains. Each one that takes `steps` is an induction on the length of a chain.
part of chains

proof fn steps_are_a_chain<T: Key>(steps: Int, a: T, b: T, is_linked: fn(T, T) -> Bool) {
  claim if are_joined_within(steps, a, b, is_linked) { are_joined(a, b, is_linked) }
}

proof fn chain_grows<T: Key>(a: T, b: T, c: T, is_linked: fn(T, T) -> Bool) {
  claim if are_joined(a, b, is_linked) and (is_linked(b, c) or is_linked(c, b)) {
    are_joined(a, c, is_linked)
  }

  prove every steps: Steps {
    if are_joined_within(steps.count, a, b, is_linked) and (is_linked(b, c) or is_linked(c, b)) {
      are_joined(a, c, is_linked)
    }
  } by {
    steps_are_a_chain(max(steps.count, 0) + 1, a, c, is_linked)
  }
}

proof fn chain_extends<T: Key>(steps: Int, a: T, b: T, c: T, is_linked: fn(T, T) -> Bool) {
  claim if are_joined(a, b, is_linked) and are_joined_within(steps, b, c, is_linked) {
    are_joined(a, c, is_linked)
  }

  decreases steps

  if steps > 0 {
    prove every middle: T {
      if are_joined(a, b, is_linked)
          and are_joined_within(steps - 1, b, middle, is_linked)
          and (is_linked(middle, c) or is_linked(c, middle)) {
        are_joined(a, c, is_linked)
      }
    } by {
      chain_extends(steps - 1, a, b, middle, is_linked)
      chain_grows(a, middle, c, is_linked)
    }
  }
}

proof fn chains_connect<T: Key>(a: T, b: T, c: T, is_linked: fn(T, T) -> Bool) {
  claim if are_joined(a, b, is_linked) and are_joined(b, c, is_linked) {
    are_joined(a, c, is_linked)
  }

  prove every steps: Steps {
    if are_joined(a, b, is_linked) and are_joined_within(steps.count, b, c, is_linked) {
      are_joined(a, c, is_linked)
    }
  } by {
    chain_extends(steps.count, a, b, c, is_linked)
  }
}

proof fn link_joins<T: Key>(a: T, b: T, is_linked: fn(T, T) -> Bool) {
  claim if a == b or is_linked(a, b) or is_linked(b, a) { are_joined(a, b, is_linked) }

  chain_grows(a, a, b, is_linked)
}

proof fn steps_reverse<T: Key>(steps: Int, a: T, b: T, is_linked: fn(T, T) -> Bool) {
  claim if are_joined_within(steps, a, b, is_linked) { are_joined(b, a, is_linked) }
  decreases steps

  if steps > 0 {
    prove every middle: T {
      if are_joined_within(steps - 1, a, middle, is_linked)
          and (is_linked(middle, b) or is_linked(b, middle)) {
        are_joined(b, a, is_linked)
      }
    } by {
      steps_reverse(steps - 1, a, middle, is_linked)
      chains_connect(b, middle, a, is_linked)
    }
  }
}

proof fn chain_reverses<T: Key>(a: T, b: T, is_linked: fn(T, T) -> Bool) {
  claim if are_joined(a, b, is_linked) { are_joined(b, a, is_linked) }
  prove every steps: Steps {
    if are_joined_within(steps.count, a, b, is_linked) { are_joined(b, a, is_linked) }
  } by {
    steps_reverse(steps.count, a, b, is_linked)
  }
}

proof fn positions_join_like_chains<T: Key>(i: Int, j: Int, k: Int, items: [T], links: [Link]) {
  claim if joins_positions(i, j, items, links) { joins_positions(j, i, items, links) }
  claim if joins_positions(i, j, items, links) and joins_positions(j, k, items, links) {
    joins_positions(i, k, items, links)
  }

  claim if 0 <= i < items.size { joins_positions(i, i, items, links) }

  if 0 <= i < items.size and 0 <= j < items.size {
    chain_reverses(items[i], items[j], (a, b) => is_listed(a, b, items, links))
    if 0 <= k < items.size {
      chains_connect(items[i], items[j], items[k], (a, b) => is_listed(a, b, items, links))
    }
  }
}

// Whichever end's set k was in, it's joined to the first item of the other end's.
proof fn merging_keeps_chains<T: Key>(
  k: Int,
  link: Link,
  sets: UnionFind,
  items: [T],
  links: [Link],
) {
  require links.has(link), link.from < items.size, link.to < items.size, 0 <= k < items.size
  require every n in 0..items.size { joins_positions(n, sets.smallest_in_set(n), items, links) }

  spec from = sets.smallest_in_set(link.from)
  spec to = sets.smallest_in_set(link.to)
  claim if sets.smallest_in_set(k) == from { joins_positions(k, to, items, links) }
  claim if sets.smallest_in_set(k) == to { joins_positions(k, from, items, links) }

  link_joins(items[link.from], items[link.to], (a, b) => is_listed(a, b, items, links))
  positions_join_like_chains(link.from, link.to, to, items, links)
  positions_join_like_chains(link.from, from, from, items, links)
  positions_join_like_chains(from, link.from, to, items, links)
  positions_join_like_chains(from, to, to, items, links)
}

proof fn steps_keep_label<T: Key>(
  steps: Int,
  i: Int,
  j: Int,
  items: [T],
  links: [Link],
  labels: [Size],
) {
  require 0 <= i < items.size,
    0 <= j < items.size,
    labels.size == items.size,
    items.all_distinct(item => item)
  require every link in links {
    link.from < items.size and link.to < items.size and labels[link.from] == labels[link.to]
  }

  claim if are_joined_within(steps, items[i], items[j], (a, b) => is_listed(a, b, items, links)) {
    labels[i] == labels[j]
  }

  decreases steps

  if steps > 0 {
    prove every k in 0..items.size {
      if are_joined_within(steps - 1, items[i], items[k], (a, b) => is_listed(a, b, items, links)) {
        labels[i] == labels[k]
      }
    } by {
      steps_keep_label(steps - 1, i, k, items, links, labels)
    }
  }
}

proof fn labels_say_what_is_joined<T: Key>(
  i: Int,
  j: Int,
  items: [T],
  links: [Link],
  labels: [Size],
) {
  require 0 <= i < items.size,
    0 <= j < items.size,
    labels.size == items.size,
    items.all_distinct(item => item)
  require every link in links {
    link.from < items.size and link.to < items.size and labels[link.from] == labels[link.to]
  }

  require every at, first in labels { joins_positions(at, first, items, links) }
  claim (labels[i] == labels[j]) == joins_positions(i, j, items, links)

  positions_join_like_chains(j, labels[j], i, items, links)
  prove every steps: Steps {
    if are_joined_within(steps.count, items[i], items[j], (a, b) => is_listed(a, b, items, links)) {
      labels[i] == labels[j]
    }
  } by {
    steps_keep_label(steps.count, i, j, items, links, labels)
  }
}

proof fn steps_carry_over<T: Key>(
  steps: Int,
  a: T,
  b: T,
  is_linked: fn(T, T) -> Bool,
  is_tied: fn(T, T) -> Bool,
) {
  require every c: T {
    every d: T {
      (is_linked(c, d) or is_linked(d, c)) == (is_tied(c, d) or is_tied(d, c))
    }
  }

  claim are_joined_within(steps, a, b, is_linked) == are_joined_within(steps, a, b, is_tied)
  decreases steps

  if steps > 0 {
    prove every middle: T {
      are_joined_within(steps - 1, a, middle, is_linked)
        == are_joined_within(steps - 1, a, middle, is_tied)
    } by {
      steps_carry_over(steps - 1, a, middle, is_linked, is_tied)
    }
  }
}
