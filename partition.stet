// Nodes in blocks that can be split, in a time that depends only on how many nodes are marked.

part proofs/partition

import ./history { History, Origin, ancestor, is_lineage }

// The marked nodes come first, and end at `marked_end`.
type Block { start: Size, marked_end: Size, end: Size }

// Where a node is: its block, and its position in the order.
type Place { block: Size, at: Size }

pub type Partition {
  // Every node, with those of each block side by side.
  order: List<Size>,
  places: List<Place>,
  blocks: List<Block>,
  origins: List<Origin>,
  // The blocks that have a marked node.
  touched: List<Size>,
}

// Puts all of the nodes in block 0.
pub fn Partition.new(node_count: Size) -> Partition {
  claim result.is_valid() and result.node_count() == node_count and result.last_round() == 0
  claim every node in 0..node_count { result.block_of(node) == 0 }

  Partition {
    order: List.filled_by(node_count, node => node),
    places: List.filled_by(node_count, node => Place { block: 0, at: node }),
    blocks: [Block { start: 0, marked_end: 0, end: node_count }],
    origins: [Origin { parent: 0, round: 0 }],
    touched: [],
  }
}

pub fn Partition.block_count(self) -> Size { @blocks.size }

pub fn Partition.members(self, block: Size) -> List<Size> {
  proved require @is_valid(), block < @block_count()

  claim never panics
  claim result.all_distinct(node => node)
  claim every node in result { node < @node_count() }
  claim every node in 0..@node_count() { result.has(node) == (@block_of(node) == block) }

  copy @order[@blocks[block].start..@blocks[block].end]
}

pub fn Partition.size_of(self, block: Size) -> Size {
  proved require @is_valid(), block < @block_count()

  claim never panics

  @blocks[block].end - @blocks[block].start
}

// The block that this one was split from.
pub fn Partition.parent_of(self, block: Size) -> Size {
  proved require @is_valid(), 0 < block < @block_count()

  claim never panics
  claim result < @block_count() and result == @lineage()[block].parent

  @origins[block].parent
}

pub fn Partition.is_alone(self, node: Size) -> Bool {
  proved require @is_valid(), node < @node_count()

  claim never panics
  claim if result { not @has_company(node) }

  block = @blocks[@places[node].block]
  block.end - block.start == 1
}

// Splits each block that has both some of these nodes and some others. The smaller side becomes a
// new block, so no node changes its block more than a logarithmic number of times.
pub fn Partition.split_by(edit self, nodes: [Size], round: Size) {
  proved require @is_valid(), @last_round() <= round, every node in nodes { node < @node_count() }

  claim terminates
  claim never panics
  claim @is_valid() and @refines(old self, round) and @names_parents(old self)
  claim every a in 0..@node_count() {
    every b in 0..@node_count() {
      @are_together(a, b) == ((old self).are_together(a, b) and nodes.has(a) == nodes.has(b))
    }
  }

  for at, node in nodes {
    invariant every other in 0..@node_count() { @is_marked(other) == nodes[..at].has(other) }

    @mark(node)
  }

  while @touched.pop() is some(block) {
    invariant @is_laid_out() and @refines(old self, round) and @lists_marked_blocks()
    invariant every a in 0..@node_count() {
      every b in 0..@node_count() {
        @stay_together(a, b) == ((old self).are_together(a, b) and nodes.has(a) == nodes.has(b))
      }
    }

    decreases @touched.size

    @split(block, round)
  }
}

fn Partition.mark(edit self, node: Size) {
  proved require @is_laid_out(), @lists_marked_blocks(), node < @node_count()

  claim never panics
  claim @is_laid_out() and @has_same_blocks(old self) and @lists_marked_blocks()
  claim every other in 0..@node_count() {
    @is_marked(other) == (other == node or (old self).is_marked(other))
  }

  place = @places[node]
  edit block = @blocks[place.block]
  if place.at < block.marked_end { return }
  if block.marked_end == block.start { @touched.push(place.block) }
  @places[@order[block.marked_end]].at = place.at
  @places[node].at = block.marked_end
  @order.swap(place.at, block.marked_end)
  block.marked_end += 1
}

fn Partition.split(edit self, parent: Size, round: Size) {
  proved require @is_laid_out(), @last_round() <= round, parent < @blocks.size

  claim never panics
  claim @is_laid_out() and @refines(old self, round) and @touched == old @touched
  claim @names_parents(old self)
  claim every number, block in @blocks {
    block.marked_end == block.start or (number != parent and (old @blocks).get(number) == block)
  }

  claim every a in 0..@node_count() {
    every b in 0..@node_count() { @stay_together(a, b) == (old self).stay_together(a, b) }
  }

  Block { start, marked_end, end } = @blocks[parent]
  marked = Block { start, marked_end: start, end: marked_end }
  unmarked = Block { start: marked_end, marked_end, end }
  (smaller, larger) = if marked_end - start <= end - marked_end {
    (marked, unmarked)
  } else {
    (unmarked, marked)
  }

  @blocks[parent] = larger
  if smaller.start == smaller.end { return }
  for at in smaller.start..smaller.end {
    invariant every node, place in old @places {
      @places[node]
        == if smaller.start <= place.at < at {
          Place { block: @blocks.size, at: place.at }
        } else {
          place
        }
    }

    @places[@order[at]].block = @blocks.size
  }

  @blocks.push(smaller)
  @origins.push(Origin { parent, round })
}

pub fn Partition.into_history(take self) -> History {
  proved require @is_valid()

  claim result.is_valid() and result.block_of.size == (old self).node_count()
  claim result.origins == (old self).lineage()
  claim every node, block in result.block_of { block == (old self).block_of(node) }

  History { block_of: @places.map(place => place.block), origins: @origins }
}

pub spec fn Partition.is_valid(self) -> Bool {
  @is_laid_out() and @touched.is_empty() and @lists_marked_blocks()
}

pub spec fn Partition.node_count(self) -> Int { @places.size }

pub spec fn Partition.lineage(self) -> [Origin] { @origins }

pub spec fn Partition.last_round(self) -> Int { @origins.last()?.round else 0 }

pub spec fn Partition.block_of(self, node: Int) -> Int { @places.get(node)?.block else 0 }

pub spec fn Partition.are_together(self, a: Int, b: Int) -> Bool { @block_of(a) == @block_of(b) }

pub spec fn Partition.has_company(self, node: Int) -> Bool {
  any other in 0..@node_count() { other != node and @are_together(node, other) }
}

// The block that a node was in when a round ended.
pub spec fn Partition.block_in(self, round: Int, node: Int) -> Int {
  ancestor(@origins, round, @block_of(node))
}

// Only the splits of this round lie between the earlier partition and this one.
pub spec fn Partition.refines(self, earlier: Partition, round: Int) -> Bool {
  @node_count() == earlier.node_count()
    and @blocks.size >= earlier.blocks.size
    and @last_round() <= round
    and (every node in 0..@node_count() {
      @block_of(node) == earlier.block_of(node) or @block_of(node) >= earlier.blocks.size
    })
    and (every a in 0..@node_count() {
      every b in 0..@node_count() {
        if @are_together(a, b) { earlier.are_together(a, b) }
      }
    })
    and every past in 0..round {
      every node in 0..@node_count() { @block_in(past, node) == earlier.block_in(past, node) }
    }
}

// Each block that has lost a node since the earlier partition is the parent of a new one.
pub spec fn Partition.names_parents(self, earlier: Partition) -> Bool {
  earlier.origins.is_prefix_of(@origins) and every node in 0..@node_count() {
    @block_of(node) == earlier.block_of(node) or any block in earlier.origins.size..@origins.size {
      @origins[block].parent == earlier.block_of(node)
    }
  }
}
