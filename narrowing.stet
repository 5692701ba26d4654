// Leaves out the replies that need no part of their own in a check, when labels are hidden.
//
// A wait only loses choices. So if a check gives one answer before a wait and the other after it,
// waiting any longer can't change the answer back.

import ./graphs { Graph }

// Where each node's waits lead, for the nodes that have been asked about.
pub type WaitCache = Map<Size, Frozen<Set<Size>>>

// The replies that a move's target has to be told from. If the target can wait its way to one of
// them, the part for that one does for all that it waits its way to in turn.
pub fn needed_replies<Tag: Key + Copy + Owned, Label: Key + Copy + Owned>(
  edit cache: WaitCache,
  graph: Graph<Tag, Label>,
  wait: Label?,
  target: Size,
  replies: [Size],
) -> List<Size> {
  proved require only_loses_choices(graph, wait), are_waits(cache, graph)
  proved require target < graph.nodes.size, every reply in replies { reply < graph.nodes.size }

  claim terminates
  claim never panics
  claim are_waits(cache, graph) and every reply in result { replies.has(reply) }
  claim every reply in replies {
    result.has(reply) or any earlier in result { is_between(graph, target, earlier, reply) }
  }

  label = wait else return replies
  if replies.size < 2 { return replies }
  after_target = waits_of(edit cache, graph, label, target)

  // The earliest on a silent run has the most moves.
  earliest = replies
      .filter(reply => after_target.value.has(reply))
      .max_by(reply => graph.nodes[reply].moves.size)
    else return replies
  later = waits_of(edit cache, graph, label, earliest)
  replies.filter(reply => reply == earliest or not later.value.has(reply))
}

// These are kept, since a wide node can be the target of very many moves.
fn waits_of<Tag: Key + Copy + Owned, Label: Key + Copy + Owned>(
  edit cache: WaitCache,
  graph: Graph<Tag, Label>,
  wait: Label,
  node: Size,
) -> Frozen<Set<Size>> {
  proved require only_loses_choices(graph, wait), are_waits(cache, graph), node < graph.nodes.size

  claim terminates
  claim never panics
  claim are_waits(cache, graph) and every end in result.value { can_do_all(graph, node, end) }

  if cache.get(node) is some(known) { return known }
  waits = graph.nodes[node].moves.filter(move => move.label == wait)
  ends = Frozen.of(Set.of(waits.map(move => move.to)))
  cache[node] = ends
  ends
}

// The first node has the second one's tag, and all of its moves.
pub spec fn can_do_all<Tag: Key + Copy + Owned, Label: Key + Copy + Owned>(
  graph: Graph<Tag, Label>,
  first: Int,
  second: Int,
) -> Bool {
  graph.has_same_tag(first, second)
    and graph.nodes.get(second) is some(node)
    and every move in node.moves { graph.has_move(first, move.label, move.to) }
}

pub spec fn is_between<Tag: Key + Copy + Owned, Label: Key + Copy + Owned>(
  graph: Graph<Tag, Label>,
  first: Int,
  middle: Int,
  last: Int,
) -> Bool {
  can_do_all(graph, first, middle) and can_do_all(graph, middle, last)
}

// A move with this label leads to a node that can do nothing new.
pub spec fn only_loses_choices<Tag: Key + Copy + Owned, Label: Key + Copy + Owned>(
  graph: Graph<Tag, Label>,
  wait: Label?,
) -> Bool {
  label = wait else return true
  every from, node in graph.nodes {
    every move in node.moves { move.label != label or can_do_all(graph, from, move.to) }
  }
}

pub spec fn are_waits<Tag: Key + Copy + Owned, Label: Key + Copy + Owned>(
  cache: WaitCache,
  graph: Graph<Tag, Label>,
) -> Bool {
  every node, ends in cache {
    every end in ends.value { can_do_all(graph, node, end) }
  }
}
