// Mappings from nodes to groups, whose groups are numbered in the order of their first members.

// Maps each node by the first mapping, and then its group by the second.
pub fn join_mappings(first: [Size], second: [Size]) -> List<Size> {
  proved require every middle in first { middle < second.size }

  claim never panics
  claim result.size == first.size and every node, middle in first { result[node] == second[middle] }

  first.map(middle => second[middle])
}

// There are this many groups, which each have a member and are numbered in order.
pub spec fn is_numbering(group_of: [Size], count: Int) -> Bool {
  is_numbered_in_order(group_of)
    and (every group in group_of { group < count })
    and every group in 0..count { group_of.has(group) }
}

// By the time that a group first appears, each group with a lower number has.
pub spec fn is_numbered_in_order(group_of: [Size]) -> Bool {
  every node, group in group_of {
    every lower in 0..group {
      any earlier in 0..node { group_of[earlier] == lower }
    }
  }
}

pub proof fn numberings_join(first: [Size], second: [Size], both: [Size], count: Int) {
  require is_numbering(first, second.size), is_numbering(second, count)
  require both.size == first.size, every node, middle in first { both[node] == second[middle] }

  claim is_numbering(both, count)
}
