// Splits a graph's nodes into blocks until the members of each can match each other's moves.
//
// This is Paige and Tarjan's algorithm, which takes O(m log n) time for n nodes and m edges. It's
// run in rounds: round 0 splits by tag, and each later round splits by the moves into the blocks
// that the round before it left. So two nodes part in round r exactly when it takes r moves to tell
// them apart, which is what lets an explanation be as shallow as possible.

part proofs/refinement

import ./counters { Counters, is_emptied, is_separated, keeps_sources_apart, no_counter }
import ./graphs { Graph }
import ./history { History }
import ./incoming { Edge, Incoming, lists_moves }
import ./likeness { are_alike }
import ./partition { Partition, blocks_are_few }

type Refiner {
  partition: Partition,
  counters: Counters,

  // The rest is scratch space, which is kept to save allocating it.
  edges_by_label: List<List<Size>>,
  labels_found: List<Size> = [],
  sources: List<Size> = [],
  emptied: List<Size> = [],
}

pub fn refine<Tag: Key + Copy + Owned, Label: Key + Copy + Owned>(
  graph: Graph<Tag, Label>,
) -> History {
  claim terminates
  claim never panics
  claim result.describes(graph)

  (index, _labels) = incoming.index(graph)
  var refiner = Refiner {
    partition: split_by_tag(graph),
    counters: Counters.new(index.node_count, index.edges.size),
    edges_by_label: List.filled(index.label_count, List<Size>()),
  }

  // Only new blocks are splitters. The counters stand in for what's left of the old ones.
  var first_new = 0, round = 0
  spec var previous: Partition? = none
  while first_new < refiner.partition.block_count() {
    spec stage = Stage { now: refiner.partition, previous, block: first_new }

    invariant stage.is_valid()
      and refiner.is_valid(index)
      and refiner.is_idle()
      and refiner.tracks_all(index, stage)

    // Each round so far has ended with just the nodes together that are alike to its depth.
    invariant is_right_until(refiner.partition, graph, round)

    decreases graph.nodes.size + 1 - first_new

    proof blocks_are_few(refiner.partition)
    block_count = refiner.partition.block_count()
    spec now = refiner.partition
    refiner.run_round(index, first_new, round + 1, proof_only(stage))
    proof round_is_right(graph, index.edges, _labels, now, refiner.partition, round)
    proof starts_next_round(refiner, index, Stage { now, previous, block: block_count }, round + 1)
    spec previous = now
    round += 1
    first_new = block_count
  }

  proof stable_blocks_match(refiner, index, Stage {
    now: refiner.partition,
    previous,
    block: first_new,
  })

  prove every later in 0..Int.max_value() { has_alike_blocks(refiner.partition, graph, later) } by {
    stays_right(graph, index.edges, _labels, refiner.partition, round, later)
  }

  refiner.partition.into_history()
}

pub fn split_by_tag<Tag: Key + Copy + Owned, Label: Key + Copy + Owned>(
  graph: Graph<Tag, Label>,
) -> Partition {
  claim result.is_valid() and result.node_count() == graph.nodes.size and result.last_round() == 0
  claim every a, first in graph.nodes {
    every b, second in graph.nodes { result.are_together(a, b) == (first.tag == second.tag) }
  }

  var nodes_by_tag = Map<Tag, List<Size>>(), partition = Partition.new(graph.nodes.size)
  for number, node in graph.nodes {
    invariant every done in 0..number { nodes_by_tag.has(graph.nodes[done].tag) }
    invariant every _, nodes in nodes_by_tag {
      every other in nodes { other < number }
    }

    invariant every tag, nodes in nodes_by_tag {
      every other, found in graph.nodes {
        nodes.has(other) == (other < number and found.tag == tag)
      }
    }

    nodes_by_tag.get_or_insert(node.tag, []).push(number)
  }

  for _, nodes in nodes_by_tag {
    invariant partition.is_valid()
      and partition.node_count() == graph.nodes.size
      and partition.last_round() == 0
    invariant every a, first in graph.nodes {
      every b, second in graph.nodes {
        partition.are_together(a, b)
          == (first.tag == second.tag or (_rest.has(first.tag) and _rest.has(second.tag)))
      }
    }

    partition.split_by(nodes, 0)
  }

  partition
}

fn Refiner.run_round(
  edit self,
  index: Incoming,
  first_new: Size,
  round: Size,
  stage: ProofOnly<Stage>,
) {
  proved require @is_valid(index),
    @is_idle(),
    @tracks_all(index, stage),
    @partition.last_round() <= round
  proved require stage.is_valid(),
    stage.now == @partition,
    stage.block == first_new,
    first_new <= @partition.block_count()

  claim terminates
  claim never panics
  claim @is_idle() and @is_partway(index, stage.now, round)
  claim @tracks_all(index, stage.at(stage.now.block_count()))

  // The members are taken first, so that this round's splits don't affect one another.
  new_count = @partition.block_count() - first_new
  splitters = List.filled_by(new_count, offset => @partition.members(first_new + offset))
  for offset, splitter in splitters {
    @split_by_moves_into(index, splitter, round, proof_only(stage.at(first_new + offset)))
  }
}

fn Refiner.split_by_moves_into(
  edit self,
  index: Incoming,
  splitter: [Size],
  round: Size,
  stage: ProofOnly<Stage>,
) {
  proved require @is_idle(),
    @is_partway(index, stage.now, round),
    @tracks_all(index, stage),
    stage.is_valid()
  proved require splitter.all_distinct(node => node),
    every node in splitter { node < index.node_count }
  proved require every node in 0..index.node_count {
    splitter.has(node) == stage.is_splitting(node)
  }

  claim terminates
  claim never panics
  claim @is_idle() and @is_partway(index, stage.now, round) and @tracks_all(index, stage.next())

  @gather_edges_into(index, splitter)
  prove every label in 0..index.label_count { @has_gathered(index, stage, label) }
  prove every label in 0..index.label_count {
    if not @labels_found.has(label) { @tracks(index, stage.next(), label) }
  } by {
    nothing_to_split(self, index, stage, label)
  }

  while @labels_found.pop() is some(label) {
    invariant @is_partway(index, stage.now, round) and @lists_labels()
    invariant every other in @labels_found {
      other < index.label_count
        and @tracks(index, stage, other)
        and @has_gathered(index, stage, other)
    }

    invariant every other in 0..index.label_count {
      @labels_found.has(other) or @tracks(index, stage.next(), other)
    }

    decreases @labels_found.size

    @split_by_label(index, label, round, stage)
  }
}

fn Refiner.gather_edges_into(edit self, index: Incoming, targets: [Size]) {
  proved require @is_valid(index), @is_idle(), targets.all_distinct(node => node)
  proved require every node in targets { node < index.node_count }

  claim terminates
  claim never panics
  claim @partition == old @partition
    and @counters == old @counters
    and @is_valid(index)
    and @lists_labels()
  claim every label in 0..index.label_count { @is_bucket(index, label, targets, 0, 0) }

  for done, target in targets {
    invariant @is_valid(index) and @lists_labels()

    // The buckets have the edges that enter the targets so far.
    invariant every label in 0..index.label_count {
      @is_bucket(index, label, targets[..done], 0, 0)
    }

    (start, end) = index.span(target)
    for at in start..end {
      invariant every label in 0..index.label_count {
        @is_bucket(index, label, targets[..done], start, at)
      }

      edge = index.edges[at]

      // A node that's alone can't be split from anything, so its counters no longer matter.
      if @partition.is_alone(edge.from) { continue }
      if @edges_by_label[edge.label].is_empty() { @labels_found.push(edge.label) }
      @edges_by_label[edge.label].push(at)
    }
  }
}

// Splits three ways, into the nodes whose moves with this label lead into the splitter, into the
// rest of the block that it came from, or into both.
fn Refiner.split_by_label(
  edit self,
  index: Incoming,
  label: Size,
  round: Size,
  stage: ProofOnly<Stage>,
) {
  proved require @is_partway(index, stage.now, round), stage.is_valid(), label < index.label_count
  proved require @tracks(index, stage, label), @has_gathered(index, stage, label)

  claim terminates
  claim never panics
  claim @is_partway(index, stage.now, round) and @tracks(index, stage.next(), label)
  claim @labels_found == old @labels_found
    and @edges_by_label == (old @edges_by_label).with_item_at(label, [])
  claim every other in 0..index.label_count {
    if other != label and (old self).tracks(index, stage, other) { @tracks(index, stage, other) }
  } by {
    other_labels_are_kept(old self, self, index, stage, label, other)
  }

  claim every other in 0..index.label_count {
    if other != label and (old self).tracks(index, stage.next(), other) {
      @tracks(index, stage.next(), other)
    }
  } by {
    other_labels_are_kept(old self, self, index, stage.next(), label, other)
  }

  claim every other in 0..index.label_count {
    if other != label and (old self).has_gathered(index, stage, other) {
      @has_gathered(index, stage, other)
    }
  }

  @counters.separate(index.edges, @edges_by_label[label], edit @sources, edit @emptied)
  @edges_by_label[label].clear()
  @partition.split_by(@sources, round)
  @partition.split_by(@emptied, round)
  prove has_split(old self, self, index, label)
  proof counters_keep_up(old self, self, index, stage, label)
  proof blocks_keep_up(old self, self, index, stage, label)
  proof matching_nodes_stay(old self, self, index, stage, label)
}
