// Gives a graph's labels new names, from a table of old names and new ones.

import ./graphs { Graph, Move, Node }
import ./steps { Action }

// A label that isn't in the table keeps its name.
pub fn new_name<Label: Key + Copy + Owned>(names: Map<Label, Label>, label: Label) -> Label {
  names.get(label) else label
}

pub fn new_action<Label: Key + Copy + Owned>(
  names: Map<Label, Label>,
  action: Action<Label>,
) -> Action<Label> {
  if action is :labeled(label) { :labeled(new_name(names, label)) } else { action }
}

// No two of the labels that are hidden or on an edge end up with the same name.
pub fn keeps_labels_apart<Tag: Key + Copy + Owned, Label: Key + Copy + Owned>(
  names: Map<Label, Label>,
  graph: Graph<Tag, Label>,
  hidden: [Label],
) -> Bool {
  var labels = Set.of(hidden)
  for node in graph.nodes {
    for move in node.moves { labels.add(move.label) }
  }

  Set.of(labels.keys().map(label => new_name(names, label))).size == labels.size
}

// The same nodes and moves, in the same order, with each label replaced.
pub fn relabel<Tag: Key + Copy + Owned, Label: Key + Copy + Owned>(
  graph: Graph<Tag, Label>,
  name_of: pure fn(Label) -> Label,
) -> Graph<Tag, Label> {
  nodes = graph.nodes.map(node => Node {
    tag: node.tag,
    moves: node.moves.map(move => Move { label: name_of(move.label), to: move.to }),
  })

  Graph.of_nodes(nodes) catch _ { panic("each move leads where it did") }
}
