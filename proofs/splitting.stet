// Why the members of each block can match each other's moves, once the queue is empty.

part of splitting

spec fn Blocks.is_valid(self) -> Bool {
  @partition.is_valid()
    and @partition.last_round() == 0
    and @is_queued.size == @partition.block_count()
    and (every queued in @queue.items() { queued.block < @is_queued.size })
    and every block, is_queued in @is_queued {
      not is_queued or any queued in @queue.items() { queued.block == block }
    }
}

// Blocks have only been split since then, and any that has changed is in the queue.
spec fn Blocks.follows(self, earlier: Blocks) -> Bool {
  count = @partition.node_count()
  @is_valid()
    and count == earlier.partition.node_count()
    and (@is_queued.size > earlier.is_queued.size
      or (@is_queued.size == earlier.is_queued.size and @queue.size == earlier.queue.size))
    and (every a in 0..count {
      every b in 0..count {
        if @partition.are_together(a, b) { earlier.partition.are_together(a, b) }
      }
    })
    and every block, is_queued in @is_queued {
      is_queued
        or (earlier.is_queued.get(block) == false and every node in 0..count {
          (@partition.block_of(node) == block) == (earlier.partition.block_of(node) == block)
        })
    }
}

spec fn Splitter.is_valid(self) -> Bool {
  count = @graph.nodes.size
  @arrivals.lists(@graph, @hiding.labels)
    and @blocks.is_valid()
    and @blocks.partition.node_count() == count
    and @is_found.size == count
    and (every mark in @is_found { not mark })
    and every a in 0..count {
      every b in 0..count {
        if @blocks.partition.are_together(a, b) { @graph.has_same_tag(a, b) }
      }
    }
}

spec fn Splitter.follows(self, earlier: Splitter<Tag, Label>) -> Bool {
  identical(self, Splitter { ..earlier, blocks: @blocks })
    and @is_valid()
    and @blocks.follows(earlier.blocks)
}

// If a node has a move of this action to one of the ends, the rest of its block can do that too.
spec fn agrees_on<Tag: Key + Copy + Owned, Label: Key + Copy + Owned>(
  partition: Partition,
  graph: Graph<Tag, Label>,
  hidden: [Label],
  action: Action<Label>,
  ends: [Size],
) -> Bool {
  every a, node in graph.nodes {
    every move in node.moves {
      every b in 0..graph.nodes.size {
        if partition.are_together(a, b)
            and ends.has(move.to)
            and seen_as(graph, hidden, a, move) == action {
          any end in ends { leads(graph, hidden, b, action, end) }
        }
      }
    }
  }
}

// The partition agrees on every action into this block, so splitting by it would change nothing.
spec fn is_stable<Tag: Key + Copy + Owned, Label: Key + Copy + Owned>(
  partition: Partition,
  graph: Graph<Tag, Label>,
  hidden: [Label],
  block: Int,
) -> Bool {
  every a, node in graph.nodes {
    every move in node.moves {
      every b in 0..graph.nodes.size {
        if partition.are_together(a, b) and partition.block_of(move.to) == block {
          any end in 0..graph.nodes.size {
            partition.block_of(end) == block
              and leads(graph, hidden, b, seen_as(graph, hidden, a, move), end)
          }
        }
      }
    }
  }
}

// A step is a wait, a move and another wait, which were followed backward in turn.
proof fn steps_are_found<Tag: Key + Copy + Owned, Label: Key + Copy + Owned>(
  graph: Graph<Tag, Label>,
  hidden: [Label],
  steppers: [Size],
  movers: [Size],
  action: Action<Label>,
  waiters: [Size],
  ends: [Size],
) {
  require all_lead_into(waiters, graph, hidden, :wait, ends), every end in ends { waiters.has(end) }
  require all_lead_into(movers, graph, hidden, action, waiters)
  require has_sources(movers, graph, hidden, action, waiters)
  require all_lead_into(steppers, graph, hidden, :wait, movers)
  require every mover in movers { steppers.has(mover) }

  claim all_lead_into(steppers, graph, hidden, action, ends)
  claim has_sources(steppers, graph, hidden, action, ends)

  leading_joins(graph, hidden, movers, action, waiters, :wait, ends)
  leading_joins(graph, hidden, steppers, :wait, movers, action, ends)
}

proof fn split_blocks_agree<Tag: Key + Copy + Owned, Label: Key + Copy + Owned>(
  partition: Partition,
  graph: Graph<Tag, Label>,
  hidden: [Label],
  nodes: [Size],
  action: Action<Label>,
  ends: [Size],
) {
  require all_lead_into(nodes, graph, hidden, action, ends)
  require has_sources(nodes, graph, hidden, action, ends)
  require every a in 0..graph.nodes.size {
    every b in 0..graph.nodes.size {
      if partition.are_together(a, b) { nodes.has(a) == nodes.has(b) }
    }
  }

  claim agrees_on(partition, graph, hidden, action, ends)
}

proof fn block_is_stable<Tag: Key + Copy + Owned, Label: Key + Copy + Owned>(
  taken: Blocks,
  after: Blocks,
  block: Size,
  ends: [Size],
  graph: Graph<Tag, Label>,
  hidden: [Label],
) {
  require after.follows(taken), after.partition.node_count() == graph.nodes.size
  require block < after.is_queued.size, every end in ends { end < graph.nodes.size }
  require every node in 0..graph.nodes.size {
    ends.has(node) == (taken.partition.block_of(node) == block)
  }

  require every action: Action<Label> { agrees_on(after.partition, graph, hidden, action, ends) }

  claim after.is_queued[block] or is_stable(after.partition, graph, hidden, block)

  prove every a, node in graph.nodes {
    every move in node.moves {
      agrees_on(after.partition, graph, hidden, seen_as(graph, hidden, a, move), ends)
    }
  }

  prove after.is_queued[block] or every node in 0..graph.nodes.size {
    ends.has(node) == (after.partition.block_of(node) == block)
  }
}

proof fn stable_blocks_fold<Tag: Key + Copy + Owned, Label: Key + Copy + Owned>(
  partition: Partition,
  graph: Graph<Tag, Label>,
  hidden: [Label],
  block_of: [Size],
) {
  require partition.is_valid(), partition.node_count() == graph.nodes.size
  require block_of.size == graph.nodes.size
  require every node, block in block_of { block == partition.block_of(node) }
  require every block in 0..partition.block_count() { is_stable(partition, graph, hidden, block) }
  require every a in 0..graph.nodes.size {
    every b in 0..graph.nodes.size {
      if partition.are_together(a, b) { graph.has_same_tag(a, b) }
    }
  }

  claim are_matching_blocks(graph, hidden, block_of)

  blocks_are_few(partition)
  prove every block in block_of {
    block < partition.block_count() and is_stable(partition, graph, hidden, block)
  }
}
