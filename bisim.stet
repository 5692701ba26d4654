// Shrinks a labeled directed graph by merging the nodes that no sequence of moves can tell apart,
// and explains the difference between any two that it keeps separate.

pub module

import ./explaining { Pair }
import ./graphs
import ./history { History }
import ./likeness { are_alike, are_bisimilar }
import ./logic
import ./quotient
import ./refinement

pub type Graph<Tag: Key + Copy + Owned, Label: Key + Copy + Owned> = graphs.Graph<Tag, Label>
pub type Node<Tag: Key + Copy + Owned, Label: Key + Copy + Owned> = graphs.Node<Tag, Label>
pub type Move<Label: Key + Copy + Owned> = graphs.Move<Label>
pub type UnknownNode = graphs.UnknownNode
pub type Test<Tag: Key + Copy + Owned, Label: Key + Copy + Owned> = logic.Test<Tag, Label>
pub type Check<Tag: Key + Copy + Owned, Label: Key + Copy + Owned> = logic.Check<Tag, Label>

// The smallest graph that behaves as another does, and the mapping into it.
pub type Minimized<Tag: Key + Copy + Owned, Label: Key + Copy + Owned> {
  // It has a node for each group of nodes that behave alike, in the order of their first members.
  pub readonly graph: Graph<Tag, Label>,
  // The group of each of the original graph's nodes.
  pub readonly group_of: List<Size>,
  // How the groups were split from each other.
  history: History,
}
  claim every group in @group_of { group < @graph.nodes.size }
  claim @history.describes(@graph) and @history.block_of.all_distinct(block => block)

// Merges the nodes that no sequence of moves can tell apart, in O(m log n) time for n nodes and m
// edges.
pub fn minimize<Tag: Key + Copy + Owned, Label: Key + Copy + Owned>(
  graph: Graph<Tag, Label>,
) -> Minimized<Tag, Label> {
  claim terminates
  claim never panics
  claim quotient.mirrors(result.graph, graph, result.group_of)
  claim every group in 0..result.graph.nodes.size { result.group_of.has(group) }
  claim every group in result.graph.nodes { group.moves.all_distinct(move => move) }
  claim quotient.is_numbered_in_order(result.group_of)
  claim quotient.keeps_move_order(result.graph, graph, result.group_of)
  claim every a, first in result.group_of {
    every b, second in result.group_of { (first == second) == are_bisimilar(graph, a, b) }
  }

  merged = quotient.merge(graph, refinement.refine(graph))
  Minimized { graph: merged.graph, group_of: merged.group_of, history: merged.history }
}

// The original nodes in each group, in order.
pub fn Minimized.groups(self) -> List<List<Size>> {
  claim terminates
  claim never panics
  claim result.size == @graph.nodes.size
  claim every group, members in result {
    every node: Size { members.has(node) == (@group_of.get(node) == group) }
  }

  claim every members in result {
    every at in 1..members.size { members[at - 1] < members[at] }
  }

  var groups = List.filled(@graph.nodes.size, List<Size>())
  for node, group in @group_of { groups[group].push(node) }
  groups
}

// Returns a test that the first of two original nodes passes and the second fails, or none if they
// were merged. No test that tells them apart is nested less deeply.
pub fn Minimized.distinguish(self, passer: Int, failer: Int) -> Test<Tag, Label>?
    fails UnknownNode {
  claim terminates
  claim never panics
  claim succeeds == (0 <= passer < @group_of.size and 0 <= failer < @group_of.size)
  claim if succeeds { (result is none) == (@group_of[passer] == @group_of[failer]) }
  claim if succeeds and result is some(test) {
    test.is_true_of(@graph, @group_of[passer]) and not test.is_true_of(@graph, @group_of[failer])
  }

  claim if succeeds and result is some(test) {
    every depth: Size {
      are_alike(@graph, depth, @group_of[passer], @group_of[failer]) or test.is_within(depth)
    }
  }

  // It has at most two checks for each pair of groups.
  claim if succeeds and result is some(test) {
    test.checks.size <= @graph.nodes.size * (@graph.nodes.size - 1)
  }

  pair = Pair {
    passer: @group_of.get(passer) else fail UnknownNode { node: passer },
    failer: @group_of.get(failer) else fail UnknownNode { node: failer },
  }

  if pair.passer == pair.failer { return none }
  explaining.explain(@graph, @history, pair)
}
