// Builds the graph that has one node for each group of another graph's nodes.

part proofs/quotient

import ./graphs { Graph, Move, Node }
import ./history { History, ancestor }
import ./likeness { are_alike, are_bisimilar }
import ./numbering { is_numbered_in_order }

pub data Quotient<Tag: Key + Copy + Owned, Label: Key + Copy + Owned> {
  graph: Graph<Tag, Label>,
  group_of: List<Size>,
  // The history again, with the groups in place of the nodes.
  history: History,
}

// Makes a group of each of the history's blocks, in the order of their first members.
pub fn merge<Tag: Key + Copy + Owned, Label: Key + Copy + Owned>(
  graph: Graph<Tag, Label>,
  history: History,
) -> Quotient<Tag, Label> {
  proved require history.describes(graph)

  claim terminates
  claim never panics
  claim mirrors(result.graph, graph, result.group_of)
  claim every group in 0..result.graph.nodes.size { result.group_of.has(group) }
  claim every group in result.graph.nodes { group.moves.all_distinct(move => move) }
  claim is_numbered_in_order(result.group_of)
  claim keeps_move_order(result.graph, graph, result.group_of)
  claim every a, first in result.group_of {
    every b, second in result.group_of { (first == second) == are_bisimilar(graph, a, b) }
  }

  claim result.history.describes(result.graph)
  claim result.history.block_of.all_distinct(block => block)

  (group_of, first_members) = group_blocks(history.block_of, history.origins.size)
  groups = first_members.map(member => {
    node = graph.nodes[member]
    Node { tag: node.tag, moves: images(node, group_of).into_list() }
  })

  // This is quick to prove here, and slow once the facts below are in the way.
  prove every group, member in first_members {
    groups[group].moves == images_in_order(graph.nodes[member].moves, group_of)
  }

  prove every group in groups {
    every move in group.moves { move.to < groups.size }
  }

  small = Graph.of_nodes(groups) catch _ { panic("every group has a first member") }
  prove every group, member in first_members {
    acts_as(small.nodes[group], graph.nodes[member], group_of)
  }

  prove every number, node in graph.nodes {
    acts_as(small.nodes[group_of[number]], node, group_of)
  } by {
    blockmates_act_alike(
      graph,
      history,
      group_of,
      small.nodes[group_of[number]],
      first_members[group_of[number]],
      number,
    )
  }

  proof blocks_are_bisimilar(graph, history)

  block_of = first_members.map(member => history.block_of[member])
  merged = History { block_of, origins: history.origins }
  proof history_carries_over(graph, history, small, merged, group_of, first_members)
  Quotient { graph: small, group_of, history: merged }
}

// Returns each node's group, and each group's first member.
pub fn group_blocks(block_of: [Size], block_count: Size) -> (List<Size>, List<Size>) {
  proved require every block in block_of { block < block_count }

  claim never panics
  claim numbers_blocks(result.0, block_of)
  claim every group in result.0 { group < result.1.size }
  claim every group, node in result.1 { result.0.get(node) == group }
  claim every node, group in result.0 { result.1[group] <= node }
  claim is_numbered_in_order(result.0)

  var group_of_block = List<Size?>.filled(block_count, none)
  var group_of = List<Size>(), first_members = List<Size>()
  for node, block in block_of {
    // Each node so far has its block's group, whose first member is no later than it is.
    invariant every done, group in group_of {
      group_of_block.get(block_of[done]) is some(found)
        and found == group
        and group < first_members.size
    }

    invariant every done, group in group_of { first_members[group] <= done }
    invariant every other, found in group_of_block {
      if found is some(group) {
        first_members.get(group) is some(member) and block_of[member] == other
      }
    }

    group = group_of_block[block] else first_members.size
    if group == first_members.size { first_members.push(node) }
    group_of_block[block] = group
    group_of.push(group)
  }

  (group_of, first_members)
}

// A node's moves, with each target replaced by its group.
fn images<Tag: Key + Copy + Owned, Label: Key + Copy + Owned>(
  node: Node<Tag, Label>,
  group_of: [Size],
) -> Set<Move<Label>> {
  proved require every move in node.moves { move.to < group_of.size }

  claim never panics
  claim every move in node.moves {
    move.to < group_of.size and result.has(Move { label: move.label, to: group_of[move.to] })
  }

  claim every image in result {
    any move in node.moves { is_image(image, move, group_of) }
  }

  claim result.keys() == images_in_order(node.moves, group_of)

  var found = Set<Move<Label>>()
  for done, move in node.moves {
    invariant found.keys() == images_in_order(node.moves[..done], group_of)

    found.put(Move { label: move.label, to: group_of[move.to] })
  }

  found
}

// Each node's group has the node's tag, and has a move just where the node has one into a group.
pub spec fn mirrors<Tag: Key + Copy + Owned, Label: Key + Copy + Owned>(
  small: Graph<Tag, Label>,
  graph: Graph<Tag, Label>,
  group_of: [Size],
) -> Bool {
  group_of.size == graph.nodes.size
    and (every group in group_of { group < small.nodes.size })
    and every number, node in graph.nodes { acts_as(small.nodes[group_of[number]], node, group_of) }
}

pub spec fn acts_as<Tag: Key + Copy + Owned, Label: Key + Copy + Owned>(
  group: Node<Tag, Label>,
  node: Node<Tag, Label>,
  group_of: [Size],
) -> Bool {
  group.tag == node.tag
    and (every move in node.moves {
      any image in group.moves { is_image(image, move, group_of) }
    })
    and (every image in group.moves {
      any move in node.moves { is_image(image, move, group_of) }
    })
}

pub spec fn is_image<Label: Key + Copy + Owned>(
  image: Move<Label>,
  move: Move<Label>,
  group_of: [Size],
) -> Bool {
  image.label == move.label and group_of.get(move.to) == image.to
}

// Each group's moves are its first member's, in the same order.
pub spec fn keeps_move_order<Tag: Key + Copy + Owned, Label: Key + Copy + Owned>(
  small: Graph<Tag, Label>,
  graph: Graph<Tag, Label>,
  group_of: [Size],
) -> Bool {
  every node, group in group_of {
    if every earlier in 0..node { group_of[earlier] != group } {
      node < graph.nodes.size
        and group < small.nodes.size
        and small.nodes[group].moves == images_in_order(graph.nodes[node].moves, group_of)
    }
  }
}

// The moves with each target replaced by its group, and without any that repeats an earlier one.
pub spec fn images_in_order<Label: Key + Copy + Owned>(
  moves: [Move<Label>],
  group_of: [Size],
) -> [Move<Label>] {
  claim result.all_distinct(image => image)

  last = moves.last() else return []
  earlier = images_in_order(moves[..moves.size - 1], group_of)
  image = Move { label: last.label, to: group_of.get(last.to) else 0 }
  if earlier.has(image) { earlier } else { earlier + [image] }
}
