// Nodes in blocks that can be split, in a time that depends only on how many nodes are marked.

import ./history { History, Origin }

// Some positions in a partition's order. A split only moves nodes inside their block, so a block's
// span goes on holding the same nodes after the block has been split.
pub data Span { start: Size, end: Size }

// The marked nodes come first, and end at `marked_end`.
type Block { start: Size, marked_end: Size, end: Size }

// Where a node is: its block, and its position in the order.
type Place { block: Size, at: Size }

pub type Partition {
  // Every node, with those of each block side by side.
  order: List<Size>,
  places: List<Place>,
  blocks: List<Block>,
  origins: List<Origin>,
  // The blocks that have a marked node.
  touched: List<Size>,
}

// Puts all of the nodes in block 0.
pub fn Partition.new(node_count: Size) -> Partition {
  Partition {
    order: List.filled_by(node_count, node => node),
    places: List.filled_by(node_count, node => Place { block: 0, at: node }),
    blocks: [Block { start: 0, marked_end: 0, end: node_count }],
    origins: [Origin { parent: 0, round: 0 }],
    touched: [],
  }
}

pub fn Partition.block_count(self) -> Size { @blocks.size }

pub fn Partition.span(self, block: Size) -> Span {
  Span { start: @blocks[block].start, end: @blocks[block].end }
}

pub fn Partition.nodes_in(self, span: Span) -> [Size] { @order[span.start..span.end] }

pub fn Partition.is_alone(self, node: Size) -> Bool {
  block = @blocks[@places[node].block]
  block.end - block.start == 1
}

// Splits each block that has both some of these nodes and some others. The smaller side becomes a
// new block, so no node changes its block more than a logarithmic number of times.
pub fn Partition.split_by(edit self, nodes: [Size], round: Size) {
  for node in nodes { @mark(node) }
  while @touched.pop() is some(block) { @split(block, round) }
}

fn Partition.mark(edit self, node: Size) {
  place = @places[node]
  edit block = @blocks[place.block]
  if place.at < block.marked_end { return }
  if block.marked_end == block.start { @touched.push(place.block) }
  @places[@order[block.marked_end]].at = place.at
  @places[node].at = block.marked_end
  @order.swap(place.at, block.marked_end)
  block.marked_end += 1
}

fn Partition.split(edit self, parent: Size, round: Size) {
  Block { start, marked_end, end } = @blocks[parent]
  marked = Block { start, marked_end: start, end: marked_end }
  unmarked = Block { start: marked_end, marked_end, end }
  (smaller, larger) = if marked_end - start <= end - marked_end {
    (marked, unmarked)
  } else {
    (unmarked, marked)
  }

  @blocks[parent] = larger
  if smaller.start == smaller.end { return }
  for at in smaller.start..smaller.end { @places[@order[at]].block = @blocks.size }
  @blocks.push(smaller)
  @origins.push(Origin { parent, round })
}

pub fn Partition.into_history(take self) -> History {
  History { block_of: @places.map(place => place.block), origins: @origins }
}
