// Builds the graph that has one node for each group of another graph's nodes.

import ./graphs { Graph, Move, Node }

// Each node's group has the node's tag, and has a move just where the node has one into a group.
pub spec fn mirrors<Tag: Key + Copy + Owned, Label: Key + Copy + Owned>(
  small: Graph<Tag, Label>,
  graph: Graph<Tag, Label>,
  group_of: [Size],
) -> Bool {
  group_of.size == graph.nodes.size
    and (every group in group_of { group < small.nodes.size })
    and every number, node in graph.nodes { acts_as(small.nodes[group_of[number]], node, group_of) }
}

pub spec fn acts_as<Tag: Key + Copy + Owned, Label: Key + Copy + Owned>(
  group: Node<Tag, Label>,
  node: Node<Tag, Label>,
  group_of: [Size],
) -> Bool {
  group.tag == node.tag
    and (every move in node.moves {
      any image in group.moves { is_image(image, move, group_of) }
    })
    and (every image in group.moves {
      any move in node.moves { is_image(image, move, group_of) }
    })
}

pub spec fn is_image<Label: Key + Copy + Owned>(
  image: Move<Label>,
  move: Move<Label>,
  group_of: [Size],
) -> Bool {
  image.label == move.label and group_of.get(move.to) == image.to
}

// The groups are numbered in the order of their first members.
pub data Grouping { group_of: List<Size>, first_members: List<Size> }

// Makes a group of each block.
pub fn group_blocks(block_of: [Size], block_count: Size) -> Grouping {
  claim result.group_of.size == block_of.size
  claim every group in result.group_of { group < result.first_members.size }
  claim every group, node in result.first_members { result.group_of.get(node) == group }

  var group_of_block = List<Size?>.filled(block_count, none)
  var group_of = List<Size>(), first_members = List<Size>()
  for node, block in block_of {
    group = group_of_block[block] else first_members.size
    if group == first_members.size { first_members.push(node) }
    group_of_block[block] = group
    group_of.push(group)
  }

  Grouping { group_of, first_members }
}

// Gives each group the tag and the moves of its first member, without repeats.
pub fn merge<Tag: Key + Copy + Owned, Label: Key + Copy + Owned>(
  graph: Graph<Tag, Label>,
  grouping: Grouping,
) -> Graph<Tag, Label> {
  claim result.nodes.size == grouping.first_members.size
  claim every group in result.nodes { group.moves.all_distinct(move => move) }

  groups = grouping.first_members.map(member => {
    node = graph.nodes[member]
    Node { tag: node.tag, moves: images(node, grouping.group_of).into_list() }
  })

  Graph.of_nodes(groups) catch _ { panic("every group has a first member") }
}

// Checks `mirrors`, in a time that's in proportion to the graph.
pub fn is_mirror<Tag: Key + Copy + Owned, Label: Key + Copy + Owned>(
  small: Graph<Tag, Label>,
  graph: Graph<Tag, Label>,
  group_of: [Size],
) -> Bool {
  claim result == mirrors(small, graph, group_of)

  if group_of.size != graph.nodes.size or not group_of.all(group => small.has(group)) {
    return false
  }

  for number, node in graph.nodes {
    if not is_acting_as(small.nodes[group_of[number]], node, group_of) { return false }
  }

  true
}

fn is_acting_as<Tag: Key + Copy + Owned, Label: Key + Copy + Owned>(
  group: Node<Tag, Label>,
  node: Node<Tag, Label>,
  group_of: [Size],
) -> Bool {
  claim result == acts_as(group, node, group_of)

  group.tag == node.tag and Set.of(group.moves) == images(node, group_of)
}

// A node's moves, with each target replaced by its group.
fn images<Tag: Key + Copy + Owned, Label: Key + Copy + Owned>(
  node: Node<Tag, Label>,
  group_of: [Size],
) -> Set<Move<Label>> {
  claim every move in node.moves {
    move.to < group_of.size and result.has(Move { label: move.label, to: group_of[move.to] })
  }

  claim every image in result {
    any move in node.moves { is_image(image, move, group_of) }
  }

  var found = Set<Move<Label>>()
  for move in node.moves { found.put(Move { label: move.label, to: group_of[move.to] }) }
  found
}
