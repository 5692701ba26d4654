// Splits a graph's nodes into blocks until the members of each can match each other's moves.
//
// This is Paige and Tarjan's algorithm, which takes O(m log n) time for n nodes and m edges. It's
// run in rounds: round 0 splits by tag, and each later round splits by the moves into the blocks
// that the round before it left. So two nodes part in round r exactly when it takes r moves to tell
// them apart, which is what lets an explanation be as shallow as possible.

import ./counters { Counters }
import ./graphs { Graph }
import ./history { History }
import ./incoming { Incoming }
import ./partition { Partition }

type Refiner {
  partition: Partition,
  counters: Counters,

  // The rest is scratch space, which is kept to save allocating it.
  edges_by_label: List<List<Size>>,
  labels_found: List<Size> = [],
  sources: List<Size> = [],
  emptied: List<Size> = [],
}

pub fn refine<Tag: Key + Copy + Owned, Label: Key + Copy + Owned>(
  graph: Graph<Tag, Label>,
) -> History {
  (index, _) = incoming.index(graph)
  var refiner = Refiner {
    partition: split_by_tag(graph),
    counters: Counters.new(index.node_count, index.edges.size),
    edges_by_label: List.filled(index.label_count, List<Size>()),
  }

  // Only new blocks are splitters. The counters stand in for what's left of the old ones.
  var first_new = 0, round = 0
  while first_new < refiner.partition.block_count() {
    block_count = refiner.partition.block_count()
    round += 1
    refiner.run_round(index, first_new, round)
    first_new = block_count
  }

  refiner.partition.into_history()
}

fn split_by_tag<Tag: Key + Copy + Owned, Label: Key + Copy + Owned>(
  graph: Graph<Tag, Label>,
) -> Partition {
  var nodes_by_tag = Map<Tag, List<Size>>(), partition = Partition.new(graph.nodes.size)
  for number, node in graph.nodes { nodes_by_tag.get_or_insert(node.tag, []).push(number) }
  for _, nodes in nodes_by_tag { partition.split_by(nodes, 0) }
  partition
}

fn Refiner.run_round(edit self, index: Incoming, first_new: Size, round: Size) {
  // The members are taken first, so that this round's splits don't affect one another.
  new_count = @partition.block_count() - first_new
  splitters = List.filled_by(new_count, offset => @partition.members(first_new + offset))
  for splitter in splitters { @split_by_moves_into(index, splitter, round) }
}

fn Refiner.split_by_moves_into(edit self, index: Incoming, splitter: [Size], round: Size) {
  for target in splitter {
    (start, end) = index.span(target)
    for at in start..end {
      edge = index.edges[at]

      // A node that's alone can't be split from anything, so its counters no longer matter.
      if @partition.is_alone(edge.from) { continue }
      if @edges_by_label[edge.label].is_empty() { @labels_found.push(edge.label) }
      @edges_by_label[edge.label].push(at)
    }
  }

  while @labels_found.pop() is some(label) { @split_by_label(index, label, round) }
}

// Splits three ways, into the nodes whose moves with this label lead into the splitter, into the
// rest of the block that it came from, or into both.
fn Refiner.split_by_label(edit self, index: Incoming, label: Size, round: Size) {
  @counters.separate(index.edges, @edges_by_label[label], edit @sources, edit @emptied)
  @edges_by_label[label].clear()
  @partition.split_by(@sources, round)
  @partition.split_by(@emptied, round)
}
