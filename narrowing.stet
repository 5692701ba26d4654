// Leaves out the replies that need no part of their own in a check, when labels are hidden.
//
// A wait only loses choices. So if a check gives one answer before a wait and the other after it,
// waiting any longer can't change the answer back.

import ./graphs { Graph }

// Where each node's waits lead, for the nodes that have been asked about.
pub type WaitCache = Map<Size, Frozen<Set<Size>>>

// The replies that a move's target has to be told from. If the target can wait its way to one of
// them, the part for that one does for all that it waits its way to in turn.
pub fn needed_replies<Tag: Key + Copy + Owned, Label: Key + Copy + Owned>(
  edit cache: WaitCache,
  graph: Graph<Tag, Label>,
  wait: Label?,
  target: Size,
  take replies: List<Size>,
) -> List<Size> {
  label = wait else return replies
  if replies.size < 2 { return replies }
  after_target = waits_of(edit cache, graph, label, target)

  // The earliest on a silent run has the most moves.
  earliest = replies
      .filter(reply => after_target.value.has(reply))
      .max_by(reply => graph.nodes[reply].moves.size)
    else return replies
  later = waits_of(edit cache, graph, label, earliest)
  replies.filter(reply => reply == earliest or not later.value.has(reply))
}

// These are kept, since a wide node can be the target of very many moves.
fn waits_of<Tag: Key + Copy + Owned, Label: Key + Copy + Owned>(
  edit cache: WaitCache,
  graph: Graph<Tag, Label>,
  wait: Label,
  node: Size,
) -> Frozen<Set<Size>> {
  if cache.get(node) is some(known) { return known }
  waits = graph.nodes[node].moves.filter(move => move.label == wait)
  ends = Frozen.of(Set.of(waits.map(move => move.to)))
  cache[node] = ends
  ends
}
