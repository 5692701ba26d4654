// Gives a graph's labels new names, from a table of old names and new ones.

import ./graphs { Graph, Move, Node }

// A label that isn't in the table keeps its name.
pub fn new_name<Label: Key + Copy + Owned>(names: Map<Label, Label>, label: Label) -> Label {
  names.get(label) else label
}

// The same nodes and moves, in the same order, with each label replaced.
pub fn relabel<Tag: Key + Copy + Owned, Label: Key + Copy + Owned>(
  graph: Graph<Tag, Label>,
  name_of: pure fn(Label) -> Label,
) -> Graph<Tag, Label> {
  nodes = graph.nodes.map(node => Node {
    tag: node.tag,
    moves: node.moves.map(move => Move { label: name_of(move.label), to: move.to }),
  })

  Graph.of_nodes(nodes) catch _ { panic("each move leads where it did") }
}
