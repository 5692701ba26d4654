// Splits a graph's nodes into blocks until the members of each can match each other's moves.
//
// This is Paige and Tarjan's algorithm, which takes O(m log n) time for n nodes and m edges. It's
// run in rounds: round 0 splits by tag, and each later round splits by the moves into the blocks
// that the round before it left. So two nodes part in round r exactly when it takes r moves to tell
// them apart, which is what lets an explanation be as shallow as possible.

import ./graphs { Graph }
import ./history { History }
import ./partition { Partition }

// An edge, as seen from the node that it enters. Its label has been given a number.
//
// Edges share a counter if they have the same source and label, and lead into the same block as far
// as the splitting has noticed. A counter that falls to zero shows that a node has no more moves
// into what's left of a block, with no need to look at the node's other moves.
type Edge { from: Size, label: Size, counter: Size }

// Every edge starts with this counter, which never falls to zero.
const no_counter = 0

type Refiner {
  partition: Partition,
  // The edges into a node are edges[first_into[node]..first_into[node + 1]].
  edges: List<Edge>,
  first_into: List<Size>,
  counts: List<Size>,
  free_counters: List<Size> = [],

  // The rest is scratch space, which is cleared after each use and kept to save allocating it.
  edges_by_label: List<List<Size>>,
  labels_found: List<Size> = [],
  new_counters: List<Size>,
  sources: List<Size> = [],
  emptied_sources: List<Size> = [],
}

pub fn refine<Tag: Key + Copy + Owned, Label: Key + Copy + Owned>(
  graph: Graph<Tag, Label>,
) -> History {
  var refiner = Refiner.of(graph), used_blocks = 0, round = 0

  // A block that has only lost nodes needn't be a splitter again, since the counters stand in for
  // it.
  while used_blocks < refiner.partition.block_count() {
    // The members are taken first, so that this round's splits don't affect one another.
    new_count = refiner.partition.block_count() - used_blocks
    splitters = List.filled_by(new_count, index => refiner.partition.members(used_blocks + index))
    used_blocks = refiner.partition.block_count()
    round += 1
    for splitter in splitters { refiner.split_by_moves_into(splitter, round) }
  }

  refiner.partition.into_history()
}

fn Refiner.of<Tag: Key + Copy + Owned, Label: Key + Copy + Owned>(
  graph: Graph<Tag, Label>,
) -> Refiner {
  node_count = graph.nodes.size

  // A counting sort, in which each node's entry starts at the end of its edges and falls to the
  // start.
  var first_into = List<Size>.filled(node_count + 1, 0)
  for node in graph.nodes {
    for move in node.moves { first_into[move.to] += 1 }
  }

  for node in 0..node_count { first_into[node + 1] += first_into[node] }
  edge_count = first_into[node_count]
  var edges = List.filled(edge_count, Edge { from: 0, label: 0, counter: no_counter })
  var labels = Map<Label, Size>()
  for from, node in graph.nodes {
    for move in node.moves {
      label = labels.get_or_insert(move.label, labels.size)
      first_into[move.to] -= 1
      edges[first_into[move.to]] = Edge { from, label, counter: no_counter }
    }
  }

  Refiner {
    partition: split_by_tag(graph),
    edges,
    first_into,
    counts: [edge_count + 1],
    edges_by_label: List.filled(labels.size, List<Size>()),
    new_counters: List<Size>.filled(node_count, no_counter),
  }
}

fn split_by_tag<Tag: Key + Copy + Owned, Label: Key + Copy + Owned>(
  graph: Graph<Tag, Label>,
) -> Partition {
  var nodes_by_tag = Map<Tag, List<Size>>(), partition = Partition.new(graph.nodes.size)
  for number, node in graph.nodes { nodes_by_tag.get_or_insert(node.tag, []).push(number) }
  for _, nodes in nodes_by_tag { partition.split_by(nodes, 0) }
  partition
}

fn Refiner.split_by_moves_into(edit self, splitter: [Size], round: Size) {
  for target in splitter {
    for at in @first_into[target]..@first_into[target + 1] {
      edge = @edges[at]

      // A node that's alone can't be split from anything, so its counters no longer matter.
      if @partition.is_alone(edge.from) { continue }
      if @edges_by_label[edge.label].is_empty() { @labels_found.push(edge.label) }
      @edges_by_label[edge.label].push(at)
    }
  }

  while @labels_found.pop() is some(label) { @split_by_label(label, round) }
}

// Splits three ways, into the nodes whose moves with this label lead into the splitter, into the
// rest of the block that it came from, or into both.
fn Refiner.split_by_label(edit self, label: Size, round: Size) {
  for at in @edges_by_label[label] {
    edit edge = @edges[at]
    @counts[edge.counter] -= 1
    if @counts[edge.counter] == 0 {
      @free_counters.push(edge.counter)
      @emptied_sources.push(edge.from)
    }

    if @new_counters[edge.from] == no_counter {
      if @free_counters.pop() is some(counter) {
        @new_counters[edge.from] = counter
      } else {
        @new_counters[edge.from] = @counts.size
        @counts.push(0)
      }

      @sources.push(edge.from)
    }

    edge.counter = @new_counters[edge.from]
    @counts[edge.counter] += 1
  }

  @partition.split_by(@sources, round)
  @partition.split_by(@emptied_sources, round)

  for source in @sources { @new_counters[source] = no_counter }
  @edges_by_label[label].clear()
  @sources.clear()
  @emptied_sources.clear()
}
