part of quotient

pub spec fn numbers_blocks(group_of: [Size], block_of: [Size]) -> Bool {
  group_of.size == block_of.size and every a, first in group_of {
    every b, second in group_of { (first == second) == (block_of[a] == block_of[b]) }
  }
}

spec fn last_round(history: History) -> Int { history.origins.last()?.round else 0 }

pub proof fn blocks_are_bisimilar<Tag: Key + Copy + Owned, Label: Key + Copy + Owned>(
  graph: Graph<Tag, Label>,
  history: History,
) {
  require history.describes(graph)

  claim every a, first in history.block_of {
    every b, second in history.block_of { (first == second) == are_bisimilar(graph, a, b) }
  }
}

// A group that acts as one member of a block acts as any other.
proof fn blockmates_act_alike<Tag: Key + Copy + Owned, Label: Key + Copy + Owned>(
  graph: Graph<Tag, Label>,
  history: History,
  group_of: [Size],
  group: Node<Tag, Label>,
  member: Size,
  other: Size,
) {
  require history.describes(graph), numbers_blocks(group_of, history.block_of)
  require member < graph.nodes.size, other < graph.nodes.size, group_of[member] == group_of[other]
  require acts_as(group, graph.nodes[member], group_of)

  claim acts_as(group, graph.nodes[other], group_of)

  last = last_round(history)
  prove every a, first in group_of {
    every b, second in group_of { (first == second) == are_alike(graph, last, a, b) }
  }

  prove history.are_together(0, member, other) and are_alike(graph, 0, member, other)
  prove history.are_together(last + 1, member, other) and are_alike(graph, last + 1, member, other)
}

// Nodes are alike just if their groups are.
pub proof fn mirror_keeps_likeness<Tag: Key + Copy + Owned, Label: Key + Copy + Owned>(
  small: Graph<Tag, Label>,
  graph: Graph<Tag, Label>,
  group_of: [Size],
  depth: Int,
) {
  require mirrors(small, graph, group_of), depth >= 0
  decreases depth

  claim every a, first in group_of {
    every b, second in group_of {
      are_alike(small, depth, first, second) == are_alike(graph, depth, a, b)
    }
  }

  if depth > 0 { mirror_keeps_likeness(small, graph, group_of, depth - 1) }
}

proof fn history_carries_over<Tag: Key + Copy + Owned, Label: Key + Copy + Owned>(
  graph: Graph<Tag, Label>,
  history: History,
  small: Graph<Tag, Label>,
  merged: History,
  group_of: [Size],
  members: [Size],
) {
  require history.describes(graph),
    mirrors(small, graph, group_of),
    merged.origins == history.origins
  require members.size == small.nodes.size, merged.block_of.size == members.size
  require every group, member in members {
    group_of.get(member) == group and history.block_of.get(member) == merged.block_of[group]
  }

  claim merged.describes(small)

  prove every round in 0..Int.max_value() {
    every a, first in members {
      every b, second in members {
        merged.are_together(round, a, b) == are_alike(small, round, a, b)
      }
    }
  } by {
    mirror_keeps_likeness(small, graph, group_of, round)
    prove history.are_together(round, first, second) == are_alike(graph, round, first, second)
  }
}
