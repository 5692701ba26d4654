// Gives a graph's labels new names, from a table of old names and new ones.

part proofs/renaming

import ./folding { images_invent_no_action, leading_moves_keep_actions, leads_into, mirrors_hiding }
import ./graphs { Graph, Move, Node }
import ./history { History }
import ./likeness { are_alike }
import ./saturation { is_saturation }
import ./steps {
  Action, actions_take_in_waits, leads, moves_lead, seen_as, waits, waits_keep_tags, waits_stay_in,
}

// A label that isn't in the table keeps its name.
pub fn new_name<Label: Key + Copy + Owned>(names: Map<Label, Label>, label: Label) -> Label {
  claim result == name_after(names, label)

  names.get(label) else label
}

pub fn new_action<Label: Key + Copy + Owned>(
  names: Map<Label, Label>,
  action: Action<Label>,
) -> Action<Label> {
  claim result == action_after(names, action)

  if action is :labeled(label) { :labeled(new_name(names, label)) } else { action }
}

// The first hidden label that would end up with the same name as a seen one.
pub fn first_clash<Tag: Key + Copy + Owned, Label: Key + Copy + Owned>(
  names: Map<Label, Label>,
  graph: Graph<Tag, Label>,
  hidden: [Label],
) -> Label? {
  claim terminates
  claim never panics
  claim if result is some(label) {
    is_first_clash(label, names, graph, hidden)
  } else {
    every label in hidden { not clashes(label, names, graph, hidden) }
  }

  if hidden.is_empty() { return none }
  lookup = Set.of(hidden)
  seen = labels_in_use(graph, []).filter(label => not lookup.has(label))
  seen_names = Set.of(seen.map(label => new_name(names, label)))
  prove every label in hidden {
    seen_names.has(name_after(names, label)) == clashes(label, names, graph, hidden)
  }

  at = try hidden.find_where(label => seen_names.has(new_name(names, label)))
  hidden[at]
}

// No two of the labels that are hidden or on an edge end up with the same name.
pub fn keeps_labels_apart<Tag: Key + Copy + Owned, Label: Key + Copy + Owned>(
  names: Map<Label, Label>,
  graph: Graph<Tag, Label>,
  hidden: [Label],
) -> Bool {
  claim terminates
  claim never panics
  claim result == is_one_to_one(names, graph, hidden)

  labels = labels_in_use(graph, hidden)
  Set.of(labels.map(label => new_name(names, label))).size == labels.size
}

fn labels_in_use<Tag: Key + Copy + Owned, Label: Key + Copy + Owned>(
  graph: Graph<Tag, Label>,
  hidden: [Label],
) -> List<Label> {
  claim result.all_distinct(label => label)
  claim every label: Label { result.has(label) == is_in_use(label, graph, hidden) }

  var labels = Set.of(hidden)
  for from, node in graph.nodes {
    invariant every label in labels { is_in_use(label, graph, hidden) }
    invariant every label in hidden { labels.has(label) }
    invariant every done in graph.nodes[..from] {
      every move in done.moves { labels.has(move.label) }
    }

    for move in node.moves { labels.add(move.label) }
  }

  labels.into_list()
}

// The same nodes and moves, in the same order, with each label replaced.
pub fn relabel<Tag: Key + Copy + Owned, Label: Key + Copy + Owned>(
  graph: Graph<Tag, Label>,
  name_of: pure fn(Label) -> Label,
) -> Graph<Tag, Label> {
  claim terminates
  claim never panics
  claim is_relabeling(result, graph, name_of)

  nodes = graph.nodes.map(node => Node {
    tag: node.tag,
    moves: node.moves.map(move => Move { label: name_of(move.label), to: move.to }),
  })

  Graph.of_nodes(nodes) catch _ { panic("each move leads where it did") }
}

pub spec fn name_after<Label: Key + Copy + Owned>(names: Map<Label, Label>, label: Label) -> Label {
  if names.has(label) { names[label] } else { label }
}

spec fn action_after<Label: Key + Copy + Owned>(
  names: Map<Label, Label>,
  action: Action<Label>,
) -> Action<Label> {
  match action {
    :wait => :wait
    :hidden => :hidden
    :labeled(label) => :labeled(name_after(names, label))
  }
}

// The graphs differ only in that each of the first one's labels has its new name.
pub spec fn is_renaming<Tag: Key + Copy + Owned, Label: Key + Copy + Owned>(
  renamed: Graph<Tag, Label>,
  graph: Graph<Tag, Label>,
  names: Map<Label, Label>,
) -> Bool {
  is_relabeling(renamed, graph, label => name_after(names, label))
}

// The graphs of waits and steps differ only in that each step's label has its new name.
pub spec fn is_action_renaming<Tag: Key + Copy + Owned, Label: Key + Copy + Owned>(
  renamed: Graph<Tag, Action<Label>>,
  actions: Graph<Tag, Action<Label>>,
  names: Map<Label, Label>,
) -> Bool {
  is_relabeling(renamed, actions, action => action_after(names, action))
}

spec fn is_relabeling<Tag: Key + Copy + Owned, Label: Key + Copy + Owned>(
  renamed: Graph<Tag, Label>,
  graph: Graph<Tag, Label>,
  name_of: fn(Label) -> Label,
) -> Bool {
  renamed.nodes.size == graph.nodes.size and every from, node in graph.nodes {
    renamed.nodes[from].tag == node.tag
      and renamed.nodes[from].moves.size == node.moves.size
      and every at, move in node.moves {
        renamed.nodes[from].moves[at].label == name_of(move.label)
          and renamed.nodes[from].moves[at].to == move.to
      }
  }
}

// The first list has the new names of the second one's labels, in any order, and no others.
pub spec fn are_new_names<Label: Key + Copy + Owned>(
  renamed: [Label],
  labels: [Label],
  names: Map<Label, Label>,
) -> Bool {
  (every label in labels { renamed.has(name_after(names, label)) }) and every name in renamed {
    any label in labels { name_after(names, label) == name }
  }
}

// No move that was seen comes to be hidden, and none that was hidden comes to be seen.
pub spec fn hides_same_moves<Tag: Key + Copy + Owned, Label: Key + Copy + Owned>(
  new_hidden: [Label],
  graph: Graph<Tag, Label>,
  hidden: [Label],
  names: Map<Label, Label>,
) -> Bool {
  every node in graph.nodes {
    every move in node.moves {
      new_hidden.has(name_after(names, move.label)) == hidden.has(move.label)
    }
  }
}

// This label ends up with the same name as one that's on an edge and isn't hidden.
pub spec fn clashes<Tag: Key + Copy + Owned, Label: Key + Copy + Owned>(
  label: Label,
  names: Map<Label, Label>,
  graph: Graph<Tag, Label>,
  hidden: [Label],
) -> Bool {
  any node in graph.nodes {
    any move in node.moves {
      not hidden.has(move.label) and name_after(names, move.label) == name_after(names, label)
    }
  }
}

pub spec fn is_first_clash<Tag: Key + Copy + Owned, Label: Key + Copy + Owned>(
  label: Label,
  names: Map<Label, Label>,
  graph: Graph<Tag, Label>,
  hidden: [Label],
) -> Bool {
  any at, found in hidden {
    found == label
      and clashes(label, names, graph, hidden)
      and every earlier in 0..at { not clashes(hidden[earlier], names, graph, hidden) }
  }
}

pub spec fn is_one_to_one<Tag: Key + Copy + Owned, Label: Key + Copy + Owned>(
  names: Map<Label, Label>,
  graph: Graph<Tag, Label>,
  hidden: [Label],
) -> Bool {
  every first: Label {
    every second: Label {
      if is_in_use(first, graph, hidden) and is_in_use(second, graph, hidden) and first != second {
        name_after(names, first) != name_after(names, second)
      }
    }
  }
}

spec fn is_in_use<Tag: Key + Copy + Owned, Label: Key + Copy + Owned>(
  label: Label,
  graph: Graph<Tag, Label>,
  hidden: [Label],
) -> Bool {
  hidden.has(label) or any node in graph.nodes {
    any move in node.moves { move.label == label }
  }
}
