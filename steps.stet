// What can be seen of a graph's moves when some of its labels are hidden.

part proofs/steps

import ./graphs { Graph, Move }

// What someone outside sees a node do: a wait, or a step whose label is hidden or is this one.
pub type Action<Label: Key + Copy + Owned> = wait | hidden | labeled(Label)

// The hidden labels, each once and in the caller's order.
pub type Hiding<Label: Key + Copy + Owned> { pub readonly labels: List<Label>, lookup: Set<Label> }
  claim @labels == @lookup.keys()

pub Hiding is Equal

pub fn Hiding.of(labels: [Label]) -> Hiding<Label> {
  claim are_listed_once(result.labels, labels)

  lookup = Set.of(labels)
  Hiding { labels: lookup.keys(), lookup }
}

pub fn Hiding.is_silent<Label: Key + Copy + Owned, Tag: Key + Copy + Owned>(
  self,
  graph: Graph<Tag, Label>,
  from: Size,
  move: Move<Label>,
) -> Bool {
  proved require graph.has(from), graph.has(move.to)

  claim result == (seen_as(graph, @labels, from, move) is :wait)

  @lookup.has(move.label) and graph.nodes[from].tag == graph.nodes[move.to].tag
}

pub fn Hiding.action_of<Label: Key + Copy + Owned, Tag: Key + Copy + Owned>(
  self,
  graph: Graph<Tag, Label>,
  from: Size,
  move: Move<Label>,
) -> Action<Label> {
  proved require graph.has(from), graph.has(move.to)

  claim result == seen_as(graph, @labels, from, move)

  if not @lookup.has(move.label) { return :labeled(move.label) }
  if @is_silent(graph, from, move) { :wait } else { :hidden }
}

pub spec fn are_same_labels<Label: Key + Copy + Owned>(first: [Label], second: [Label]) -> Bool {
  (every label in first { second.has(label) }) and every label in second { first.has(label) }
}

pub spec fn are_listed_once<Label: Key + Copy + Owned>(listed: [Label], given: [Label]) -> Bool {
  are_same_labels(listed, given) and listed.all_distinct(label => label)
}

// A move is silent, and so a part of a wait, if its label is hidden and it keeps the tag.
pub spec fn seen_as<Tag: Key + Copy + Owned, Label: Key + Copy + Owned>(
  graph: Graph<Tag, Label>,
  hidden: [Label],
  from: Int,
  move: Move<Label>,
) -> Action<Label> {
  if not hidden.has(move.label) { return :labeled(move.label) }
  if graph.has_same_tag(from, move.to) { :wait } else { :hidden }
}

// A number of moves, which has no limit.
pub spec data Length { count: Int }

// No more than this many silent moves lead from the one node to the other.
pub spec fn waits_within<Tag: Key + Copy + Owned, Label: Key + Copy + Owned>(
  graph: Graph<Tag, Label>,
  hidden: [Label],
  count: Int,
  from: Int,
  to: Int,
) -> Bool {
  decreases count

  node = graph.nodes.get(from) else return false
  from == to
    or (count > 0 and any move in node.moves {
      seen_as(graph, hidden, from, move) is :wait
        and waits_within(graph, hidden, count - 1, move.to, to)
    })
}

// A wait is zero or more silent moves.
pub spec fn waits<Tag: Key + Copy + Owned, Label: Key + Copy + Owned>(
  graph: Graph<Tag, Label>,
  hidden: [Label],
  from: Int,
  to: Int,
) -> Bool {
  opaque

  any length: Length { waits_within(graph, hidden, length.count, from, to) }
}

// The action leads from the one node to the other. A step is a wait, one move that isn't silent,
// and another wait.
pub spec fn leads<Tag: Key + Copy + Owned, Label: Key + Copy + Owned>(
  graph: Graph<Tag, Label>,
  hidden: [Label],
  from: Int,
  action: Action<Label>,
  to: Int,
) -> Bool {
  opaque

  if action is :wait { return waits(graph, hidden, from, to) }
  any middle, node in graph.nodes {
    waits(graph, hidden, from, middle) and any move in node.moves {
      seen_as(graph, hidden, middle, move) == action and waits(graph, hidden, move.to, to)
    }
  }
}
