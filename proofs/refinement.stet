// Why the refinement is right.
//
// A round works through its splitters, and so comes to see the nodes by the blocks that it started
// with, where before it saw them by those of the round before. At each stage, the members of a
// block have the same moves as they're seen then, and nodes whose moves match are still together.
// When the round ends, those two facts say that its blocks are exactly the nodes whose moves match.

part of refinement

// How far a round has got. It started with the blocks of `now`, and `block` is its next splitter.
spec data Stage { now: Partition, previous: Partition?, block: Int }

spec fn Stage.at(self, block: Int) -> Stage { Stage { now: @now, previous: @previous, block } }

spec fn Stage.next(self) -> Stage { @at(@block + 1) }

spec fn Stage.is_splitting(self, node: Int) -> Bool { @now.block_of(node) == @block }

// The node's block a round earlier, or -1 in round 1.
spec fn Stage.former(self, node: Int) -> Int {
  if @previous is some(previous) { previous.block_of(node) } else { -1 }
}

// The block that the splitting takes a node to be in.
spec fn Stage.seen(self, node: Int) -> Int {
  if @now.block_of(node) < @block { @now.block_of(node) } else { @former(node) }
}

spec fn Stage.is_valid(self) -> Bool {
  @block >= 0 and every a in 0..@now.node_count() {
    @former(a) < @block and every b in 0..@now.node_count() {
      if @now.are_together(a, b) { @former(a) == @former(b) }
    }
  }
}

spec fn Stage.has_move(self, edges: [Edge], from: Int, label: Int, block: Int) -> Bool {
  any edge in edges {
    edge.from == from and edge.label == label and @seen(edge.to) == block
  }
}

// Each of the leader's moves has a reply, into the same block.
spec fn can_follow(edges: [Edge], blocks: Partition, leader: Int, follower: Int) -> Bool {
  every edge in edges {
    edge.from != leader or any reply in edges {
      reply.from == follower
        and reply.label == edge.label
        and blocks.are_together(edge.to, reply.to)
    }
  }
}

spec fn do_match(edges: [Edge], blocks: Partition, a: Int, b: Int) -> Bool {
  blocks.are_together(a, b) and can_follow(edges, blocks, a, b) and can_follow(edges, blocks, b, a)
}

spec fn Refiner.is_valid(self, index: Incoming) -> Bool {
  @partition.is_valid()
    and @partition.node_count() == index.node_count
    and @counters.is_valid()
    and @counters.node_count() == index.node_count
    and keeps_sources_apart(@counters.of_edge, index.edges)
    and @edges_by_label.size == index.label_count
}

spec fn Refiner.is_idle(self) -> Bool {
  @labels_found.is_empty() and every bucket in @edges_by_label { bucket.is_empty() }
}

spec fn Refiner.lists_labels(self) -> Bool {
  @labels_found.all_distinct(label => label)
    and (every label in @labels_found { label < @edges_by_label.size })
    and every label, bucket in @edges_by_label { @labels_found.has(label) == (bucket.size > 0) }
}

// The round has only split nodes whose moves don't match.
spec fn Refiner.is_partway(self, index: Incoming, now: Partition, round: Int) -> Bool {
  @is_valid(index)
    and @partition.refines(now, round)
    and keeps_matches(@partition, index.edges, now)
}

spec fn keeps_matches(blocks: Partition, edges: [Edge], now: Partition) -> Bool {
  every a in 0..now.node_count() {
    every b in 0..now.node_count() {
      if do_match(edges, now, a, b) { blocks.are_together(a, b) }
    }
  }
}

// A label's bucket has its edges that enter these targets or lie in this span, apart from some
// whose sources are alone.
spec fn Refiner.is_bucket(
  self,
  index: Incoming,
  label: Int,
  targets: [Size],
  start: Int,
  end: Int,
) -> Bool {
  bucket = @edges_by_label.get(label) else return false
  bucket.all_distinct(at => at)
    and (every at in bucket {
      index.edges.get(at) is some(edge)
        and edge.label == label
        and (targets.has(edge.to) or start <= at < end)
    })
    and every at, edge in index.edges {
      if edge.label == label
          and (targets.has(edge.to) or start <= at < end)
          and @partition.has_company(edge.from) {
        bucket.has(at)
      }
    }
}

// The same, of the edges that enter the stage's splitter.
spec fn Refiner.has_gathered(self, index: Incoming, stage: Stage, label: Int) -> Bool {
  bucket = @edges_by_label.get(label) else return false
  bucket.all_distinct(at => at)
    and (every at in bucket {
      index.edges.get(at) is some(edge) and edge.label == label and stage.is_splitting(edge.to)
    })
    and every at, edge in index.edges {
      if edge.label == label and stage.is_splitting(edge.to) and @partition.has_company(edge.from) {
        bucket.has(at)
      }
    }
}

spec fn Refiner.tracks_all(self, index: Incoming, stage: Stage) -> Bool {
  every label in 0..index.label_count { @tracks(index, stage, label) }
}

spec fn Refiner.tracks(self, index: Incoming, stage: Stage, label: Int) -> Bool {
  @counts_by_block(index, stage, label) and @is_stable(index, stage, label)
}

// A node's edges with this label share a counter just if they're seen to enter the same block.
spec fn Refiner.counts_by_block(self, index: Incoming, stage: Stage, label: Int) -> Bool {
  @counters.of_edge.size == index.edges.size and every i, a in index.edges {
    if a.label == label and @partition.has_company(a.from) {
      (@counters.of_edge[i] == no_counter) == (stage.seen(a.to) < 0) and every j, b in index.edges {
        if b.label == label and b.from == a.from {
          (@counters.of_edge[i] == @counters.of_edge[j]) == (stage.seen(a.to) == stage.seen(b.to))
        }
      }
    }
  }
}

// With this label, the members of a block are seen to move into the same blocks.
spec fn Refiner.is_stable(self, index: Incoming, stage: Stage, label: Int) -> Bool {
  every edge in index.edges {
    every other in 0..index.node_count {
      if edge.label == label
          and stage.seen(edge.to) >= 0
          and @partition.are_together(edge.from, other) {
        stage.has_move(index.edges, other, label, stage.seen(edge.to))
      }
    }
  }
}

// What `split_by_label` does.
spec fn has_split(before: Refiner, after: Refiner, index: Incoming, label: Int) -> Bool {
  chosen = before.edges_by_label.get(label) else return false
  before.partition.node_count() == index.node_count
    and after.partition.node_count() == index.node_count
    and keeps_sources_apart(before.counters.of_edge, index.edges)
    and (every at in chosen { at < index.edges.size and index.edges[at].label == label })
    and is_separated(after.counters.of_edge, before.counters.of_edge, index.edges, chosen)
    and (every node in 0..index.node_count {
      after.sources.has(node) == any at in chosen { index.edges[at].from == node }
    })
    and (every node in 0..index.node_count {
      after.emptied.has(node) == any at in chosen {
        index.edges[at].from == node and is_emptied(before.counters.of_edge, at, chosen)
      }
    })
    and every a in 0..index.node_count {
      every b in 0..index.node_count {
        after.partition.are_together(a, b)
          == (before.partition.are_together(a, b)
            and after.sources.has(a) == after.sources.has(b)
            and after.emptied.has(a) == after.emptied.has(b))
      }
    }
}

spec fn is_step(
  before: Refiner,
  after: Refiner,
  index: Incoming,
  stage: Stage,
  label: Int,
) -> Bool {
  stage.is_valid()
    and stage.now.node_count() == index.node_count
    and before.tracks(index, stage, label)
    and before.has_gathered(index, stage, label)
    and has_split(before, after, index, label)
}

proof fn nothing_to_split(refiner: Refiner, index: Incoming, stage: Stage, label: Int) {
  require refiner.tracks(index, stage, label), refiner.has_gathered(index, stage, label)
  require refiner.edges_by_label[label].is_empty(),
    refiner.partition.node_count() == index.node_count

  claim refiner.tracks(index, stage.next(), label)
}

proof fn other_labels_are_kept(
  before: Refiner,
  after: Refiner,
  index: Incoming,
  stage: Stage,
  label: Int,
  other: Int,
) {
  require has_split(before, after, index, label)

  claim if other != label and before.tracks(index, stage, other) {
    after.tracks(index, stage, other)
  }
}

proof fn counters_keep_up(
  before: Refiner,
  after: Refiner,
  index: Incoming,
  stage: Stage,
  label: Int,
) {
  require is_step(before, after, index, stage, label)

  claim after.counts_by_block(index, stage.next(), label)
}

// What the two lists say about a node that isn't alone. `member` is any node of the splitter.
proof fn lists_show_moves(
  before: Refiner,
  after: Refiner,
  index: Incoming,
  stage: Stage,
  label: Int,
  node: Int,
  member: Int,
) {
  require is_step(before, after, index, stage, label)
  require 0 <= node < index.node_count, before.partition.has_company(node)
  require 0 <= member < index.node_count, stage.is_splitting(member)

  claim after.sources.has(node) == stage.next().has_move(index.edges, node, label, stage.block)
  claim after.emptied.has(node)
    == (after.sources.has(node)
      and stage.former(member) >= 0
      and not stage.next().has_move(index.edges, node, label, stage.former(member)))
}

proof fn blocks_keep_up(
  before: Refiner,
  after: Refiner,
  index: Incoming,
  stage: Stage,
  label: Int,
) {
  require is_step(before, after, index, stage, label)

  claim after.is_stable(index, stage.next(), label)
}

proof fn matching_nodes_stay(
  before: Refiner,
  after: Refiner,
  index: Incoming,
  stage: Stage,
  label: Int,
) {
  require is_step(before, after, index, stage, label),
    keeps_matches(before.partition, index.edges, stage.now)

  claim keeps_matches(after.partition, index.edges, stage.now)

  prove every a in 0..index.node_count {
    every b in 0..index.node_count {
      if a != b and do_match(index.edges, stage.now, a, b) { after.partition.are_together(a, b) }
    }
  } by {
    if before.edges_by_label[label].first() is some(at) {
      lists_show_moves(before, after, index, stage, label, a, index.edges[at].to)
      lists_show_moves(before, after, index, stage, label, b, index.edges[at].to)
    }
  }
}

// Once every splitter has been used, the members of a block match each other's moves.
proof fn stable_blocks_match(refiner: Refiner, index: Incoming, stage: Stage) {
  require refiner.tracks_all(index, stage),
    stage.now.is_valid(),
    stage.block == stage.now.block_count()
  require stage.now.node_count() == index.node_count

  claim follows_within(refiner.partition, index.edges, stage.now)

  prove every edge in index.edges { refiner.is_stable(index, stage, edge.label) }
}

spec fn follows_within(blocks: Partition, edges: [Edge], now: Partition) -> Bool {
  every a in 0..now.node_count() {
    every b in 0..now.node_count() {
      if blocks.are_together(a, b) { can_follow(edges, now, a, b) }
    }
  }
}

proof fn starts_next_round(refiner: Refiner, index: Incoming, ended: Stage, round: Int) {
  require refiner.tracks_all(index, ended), refiner.partition.refines(ended.now, round)
  require ended.now.is_valid(),
    ended.block == ended.now.block_count(),
    ended.now.node_count() == index.node_count

  spec stage = Stage { now: refiner.partition, previous: ended.now, block: ended.block }
  claim stage.is_valid() and refiner.tracks_all(index, stage)
}

spec fn has_alike_blocks<Tag: Key + Copy + Owned, Label: Key + Copy + Owned>(
  blocks: Partition,
  graph: Graph<Tag, Label>,
  round: Int,
) -> Bool {
  every a in 0..graph.nodes.size {
    every b in 0..graph.nodes.size {
      (blocks.block_in(round, a) == blocks.block_in(round, b)) == are_alike(graph, round, a, b)
    }
  }
}

spec fn is_right_until<Tag: Key + Copy + Owned, Label: Key + Copy + Owned>(
  blocks: Partition,
  graph: Graph<Tag, Label>,
  round: Int,
) -> Bool {
  every past in 0..=round { has_alike_blocks(blocks, graph, past) }
}

// If the blocks are the nodes that are alike to some depth, those that match are alike to the next.
proof fn matches_are_alike<Tag: Key + Copy + Owned, Label: Key + Copy + Owned>(
  graph: Graph<Tag, Label>,
  edges: [Edge],
  labels: [Label],
  blocks: Partition,
  depth: Int,
) {
  require lists_moves(edges, labels, graph), has_alike_blocks(blocks, graph, depth)
  require blocks.is_valid(), blocks.node_count() == graph.nodes.size, blocks.last_round() <= depth

  claim every a in 0..graph.nodes.size {
    every b in 0..graph.nodes.size {
      do_match(edges, blocks, a, b) == are_alike(graph, depth + 1, a, b)
    }
  }

  prove every node in 0..graph.nodes.size { blocks.block_in(depth, node) == blocks.block_of(node) }
}

proof fn round_is_right<Tag: Key + Copy + Owned, Label: Key + Copy + Owned>(
  graph: Graph<Tag, Label>,
  edges: [Edge],
  labels: [Label],
  now: Partition,
  after: Partition,
  round: Int,
) {
  require lists_moves(edges, labels, graph), is_right_until(now, graph, round)
  require now.is_valid(), now.node_count() == graph.nodes.size, now.last_round() <= round
  require after.is_valid(),
    after.refines(now, round + 1),
    keeps_matches(after, edges, now),
    follows_within(after, edges, now)

  claim is_right_until(after, graph, round + 1)

  matches_are_alike(graph, edges, labels, now, round)
}

// If a round would split nothing, then so would every later one.
proof fn stays_right<Tag: Key + Copy + Owned, Label: Key + Copy + Owned>(
  graph: Graph<Tag, Label>,
  edges: [Edge],
  labels: [Label],
  blocks: Partition,
  round: Int,
  later: Int,
) {
  require lists_moves(edges, labels, graph), is_right_until(blocks, graph, round), later >= 0
  require blocks.is_valid(), blocks.node_count() == graph.nodes.size, blocks.last_round() <= round
  require follows_within(blocks, edges, blocks)
  decreases later

  claim has_alike_blocks(blocks, graph, later)

  if later > round {
    stays_right(graph, edges, labels, blocks, round, later - 1)
    matches_are_alike(graph, edges, labels, blocks, later - 1)
  }
}
