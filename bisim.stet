// Shrinks a labeled directed graph by merging the nodes that no sequence of moves can tell apart,
// and explains the difference between any two that it keeps separate.

pub module

import ./graphs
import ./logic
import ./quotient
import ./refinement

pub type Graph<Tag: Key + Copy + Owned, Label: Key + Copy + Owned> = graphs.Graph<Tag, Label>
pub type Node<Tag: Key + Copy + Owned, Label: Key + Copy + Owned> = graphs.Node<Tag, Label>
pub type Move<Label: Key + Copy + Owned> = graphs.Move<Label>
pub type UnknownNode = graphs.UnknownNode
pub type Test<Tag: Key + Copy + Owned, Label: Key + Copy + Owned> = logic.Test<Tag, Label>
pub type Check<Tag: Key + Copy + Owned, Label: Key + Copy + Owned> = logic.Check<Tag, Label>

// The smallest graph that behaves as another does, and the mapping into it.
pub type Minimized<Tag: Key + Copy + Owned, Label: Key + Copy + Owned> {
  // It has a node for each group of nodes that behave alike, in the order of their first members.
  pub readonly graph: Graph<Tag, Label>,
  // The group of each of the original graph's nodes.
  pub readonly group_of: List<Size>,
}

// Merges the nodes that no sequence of moves can tell apart, in O(m log n) time for n nodes and m
// edges.
pub fn minimize<Tag: Key + Copy + Owned, Label: Key + Copy + Owned>(
  graph: Graph<Tag, Label>,
) -> Minimized<Tag, Label> {
  claim quotient.mirrors(result.graph, graph, result.group_of)
  claim every group in 0..result.graph.nodes.size { result.group_of.has(group) }
  claim every group in result.graph.nodes { group.moves.all_distinct(move => move) }

  history = refinement.refine(graph)
  grouping = quotient.group_blocks(history.block_of, history.origins.size)
  small = quotient.merge(graph, grouping)
  if not quotient.is_mirror(small, graph, grouping.group_of) {
    panic("refinement left together nodes that behave differently")
  }

  Minimized { graph: small, group_of: grouping.group_of }
}

// The original nodes in each group, in order.
pub fn Minimized.groups(self) -> List<List<Size>> {
  var groups = List.filled(@graph.nodes.size, List<Size>())
  for node, group in @group_of { groups[group].push(node) }
  groups
}
