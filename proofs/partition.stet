part of partition

// The order and the places are each other's inverse, and a block's positions hold just its nodes.
spec fn Partition.is_laid_out(self) -> Bool {
  @order.size == @places.size
    and @origins.size == @blocks.size
    and is_lineage(@origins)
    and (@blocks.size == 1 or every block in @blocks { block.start < block.end })
    and (every at, node in @order { node < @places.size and @places[node].at == at })
    and (every node, place in @places {
      @order.get(place.at) == node
        and place.block < @blocks.size
        and @blocks[place.block].start <= place.at < @blocks[place.block].end
    })
    and every number, block in @blocks {
      block.start <= block.marked_end <= block.end <= @order.size and every place in @places {
        if block.start <= place.at < block.end { place.block == number }
      }
    }
}

spec fn Partition.lists_marked_blocks(self) -> Bool {
  (every number in @touched { number < @blocks.size })
    and every number, block in @blocks { block.marked_end == block.start or @touched.has(number) }
}

spec fn Partition.has_same_blocks(self, other: Partition) -> Bool {
  @origins == other.origins
    and @node_count() == other.node_count()
    and every node in 0..@node_count() { @block_of(node) == other.block_of(node) }
}

spec fn Partition.is_marked(self, node: Int) -> Bool {
  @places.get(node) is some(place)
    and @blocks.get(place.block) is some(block)
    and place.at < block.marked_end
}

// Whether two nodes will share a block once the marked nodes have been split off.
spec fn Partition.stay_together(self, a: Int, b: Int) -> Bool {
  @are_together(a, b) and @is_marked(a) == @is_marked(b)
}

// Each block has a node of its own, unless there's just the one block.
pub proof fn blocks_are_few(partition: Partition) {
  require partition.is_valid()

  claim partition.block_count() <= max(partition.node_count(), 1)

  if partition.blocks.size > 1 {
    prove every number, block in partition.blocks {
      partition.places[partition.order[block.start]].block == number
    }

    pigeonhole_in_range(partition.blocks, block => block.start, 0, partition.order.size)
  }
}
