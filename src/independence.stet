// How many of a work's healthy copies count, given what their locations have in common.
part proofs/chains

import ./names { PointKey }

// One copy of the work. A location has one at most.
pub data Holding { points_of_failure: [PointKey], is_healthy: Bool }

spec fn have_common_point(a: Holding, b: Holding) -> Bool {
  any point in a.points_of_failure { b.points_of_failure.has(point) }
}

// Whether the copies at `a` and `b` are the ends of a chain in which each shares a point with the
// next. A copy is linked to itself.
pub spec fn are_linked(holdings: [Holding], a: Int, b: Int) -> Bool {
  any length: Length { has_chain(holdings, a, b, length.links) }
}

spec data Length { links: Int }

spec fn has_chain(holdings: [Holding], a: Int, b: Int, links: Int) -> Bool {
  decreases links

  if b < 0 or b >= holdings.size { return false }
  if links <= 0 { return a == b }
  any last in 0..holdings.size {
    has_chain(holdings, a, last, links - 1) and have_common_point(holdings[last], holdings[b])
  }
}

// How many groups of linked copies have a healthy one.
pub spec fn independent_count(holdings: [Holding]) -> Int {
  range_list(0, holdings.size).count(position => is_first_healthy(holdings, position))
}

spec fn is_first_healthy(holdings: [Holding], position: Int) -> Bool {
  0 <= position < holdings.size and holdings[position].is_healthy and every earlier in 0..position {
    not (holdings[earlier].is_healthy and are_linked(holdings, earlier, position))
  }
}

// Returns the positions of the copies that count, which is one healthy copy from each group.
pub fn counted_copies(holdings: [Holding]) -> List<Int> {
  // **Independence.** These three claims are the rule. Only healthy copies count, no two that count
  // are linked, and every other healthy copy is linked to one that does.
  claim every position in result {
    0 <= position < holdings.size and holdings[position].is_healthy
  }

  claim every i in 0..result.size {
    every j in 0..i { not are_linked(holdings, result[j], result[i]) }
  }

  claim every position, holding in holdings {
    if holding.is_healthy {
      any first in result { are_linked(holdings, first, position) }
    }
  }

  // The harm to rule out, said without chains: a copy counts twice, or one failure takes out two.
  claim every i in 0..result.size {
    every j in 0..i {
      result[j] < result[i] and not have_common_point(holdings[result[i]], holdings[result[j]])
    }
  }

  // The claims on RISKS go by this number.
  claim result.size == independent_count(holdings)

  group = groups(holdings)
  var counted = List<Int>()
  for position, holding in holdings {
    invariant counted.size == range_list(0, position).count(at => is_first_healthy(holdings, at))
    invariant every at in counted { 0 <= at < position and holdings[at].is_healthy }
    invariant every at in 0..position {
      if holdings[at].is_healthy { counted.any(first => group[first] == group[at]) }
    }

    prove is_first_healthy(holdings, position)
      == (holding.is_healthy and counted.all(earlier => group[earlier] != group[position]))
    if holding.is_healthy and counted.all(earlier => group[earlier] != group[position]) {
      counted.push(position)
    }
  }

  counted
}

// Returns a number for each copy, which is the same for those that a chain of shared points links.
// Copies that aren't healthy are links too, or losing one could raise the count.
fn groups(holdings: [Holding]) -> List<Int> {
  claim result.size == holdings.size
  claim every i in 0..holdings.size {
    every j in 0..i {
      if have_common_point(holdings[i], holdings[j]) { result[i] == result[j] }
    }
  }

  claim every a in 0..holdings.size {
    every b in 0..holdings.size { (result[a] == result[b]) == are_linked(holdings, a, b) }
  }

  var group = List.filled_by(holdings.size, position => position)
  for i in 0..holdings.size {
    for j in 0..i {
      // A merge never joins two copies that no chain links.
      invariant joins_only_linked(holdings, group)

      // A merge never parts two copies that are already in one group.
      invariant every a in 0..i {
        every b in 0..a {
          if have_common_point(holdings[a], holdings[b]) { group[a] == group[b] }
        }
      }

      if group[i] != group[j] and fail_together(holdings[i], holdings[j]) {
        spec unmerged = group
        merge(edit group, group[i], group[j])
        proof merge_joins_only_linked(holdings, unmerged, group, i, j)
      }
    }
  }

  proof linked_copies_are_joined(holdings, group)
  group
}

fn merge(edit group: List<Int>, from: Int, into: Int) {
  claim group.size == (old group).size
  claim every at in 0..group.size {
    group[at] == if (old group)[at] == from { into } else { (old group)[at] }
  }

  for edit number in group {
    if number == from { number = into }
  }
}

fn fail_together(a: Holding, b: Holding) -> Bool {
  a.points_of_failure.any(point => b.points_of_failure.has(point))
}
