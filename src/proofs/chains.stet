// Shows that merging groups finds exactly the copies that chains link.
part of independence

// Copies have the same number only if they're linked.
spec fn joins_only_linked(holdings: [Holding], group: [Int]) -> Bool {
  group.size == holdings.size and every a in 0..group.size {
    every b in 0..group.size {
      if group[a] == group[b] { are_linked(holdings, a, b) }
    }
  }
}

// Copies that share a point have the same number.
spec fn joins_neighbors(holdings: [Holding], group: [Int]) -> Bool {
  group.size == holdings.size and every i in 0..group.size {
    every j in 0..i {
      if have_common_point(holdings[i], holdings[j]) { group[i] == group[j] }
    }
  }
}

proof fn chain_links(holdings: [Holding], a: Int, b: Int, length: Length) {
  require has_chain(holdings, a, b, length.links)
  claim are_linked(holdings, a, b)
}

proof fn link_extends(holdings: [Holding], a: Int, b: Int, c: Int) {
  require 0 <= b < holdings.size, 0 <= c < holdings.size
  require are_linked(holdings, a, b), have_common_point(holdings[b], holdings[c])
  claim are_linked(holdings, a, c)
  prove every length: Length {
    if has_chain(holdings, a, b, length.links) { are_linked(holdings, a, c) }
  } by {
    prove has_chain(holdings, a, b, max(length.links, 0))
    chain_links(holdings, a, c, Length { links: max(length.links, 0) + 1 })
  }
}

proof fn chain_extends(holdings: [Holding], a: Int, b: Int, c: Int, links: Int) {
  require are_linked(holdings, a, b), has_chain(holdings, b, c, links)
  claim are_linked(holdings, a, c)
  decreases links

  if links > 0 {
    prove every last in 0..holdings.size {
      if has_chain(holdings, b, last, links - 1)
          and have_common_point(holdings[last], holdings[c]) {
        are_linked(holdings, a, c)
      }
    } by {
      chain_extends(holdings, a, b, last, links - 1)
      link_extends(holdings, a, last, c)
    }
  }
}

proof fn links_join(holdings: [Holding], a: Int, b: Int, c: Int) {
  require are_linked(holdings, a, b), are_linked(holdings, b, c)
  claim are_linked(holdings, a, c)
  prove every length: Length {
    if has_chain(holdings, b, c, length.links) { are_linked(holdings, a, c) }
  } by {
    chain_extends(holdings, a, b, c, length.links)
  }
}

proof fn merge_joins_only_linked(holdings: [Holding], before: [Int], after: [Int], i: Int, j: Int) {
  require joins_only_linked(holdings, before), after.size == before.size
  require 0 <= i < holdings.size,
    0 <= j < holdings.size,
    have_common_point(holdings[i], holdings[j])
  require every at in 0..after.size {
    after[at] == if before[at] == before[i] { before[j] } else { before[at] }
  }

  claim joins_only_linked(holdings, after)

  prove every a in 0..after.size {
    every b in 0..after.size {
      if after[a] == after[b] { are_linked(holdings, a, b) }
    }
  } by {
    if before[a] == before[i] and before[b] == before[j] {
      // The chain runs from a to i, across their common point to j, and on to b.
      link_extends(holdings, a, i, j)
      links_join(holdings, a, j, b)
    } else if before[a] == before[j] and before[b] == before[i] {
      // The same chain, from its other end.
      link_extends(holdings, a, j, i)
      links_join(holdings, a, i, b)  // The chain from a to i goes on to b.
    }
  }
}

proof fn chain_is_joined(holdings: [Holding], group: [Int], a: Int, b: Int, links: Int) {
  require joins_neighbors(holdings, group), 0 <= a < holdings.size, has_chain(holdings, a, b, links)
  claim group[a] == group[b]
  decreases links

  if links > 0 {
    prove every last in 0..holdings.size {
      if has_chain(holdings, a, last, links - 1)
          and have_common_point(holdings[last], holdings[b]) {
        group[a] == group[b]
      }
    } by {
      chain_is_joined(holdings, group, a, last, links - 1)
    }
  }
}

proof fn linked_copies_are_joined(holdings: [Holding], group: [Int]) {
  require joins_neighbors(holdings, group)
  claim every a in 0..group.size {
    every b in 0..group.size {
      if are_linked(holdings, a, b) { group[a] == group[b] }
    }
  } by {
    prove every length: Length {
      if has_chain(holdings, a, b, length.links) { group[a] == group[b] }
    } by {
      chain_is_joined(holdings, group, a, b, length.links)
    }
  }
}
