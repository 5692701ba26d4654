// The record of how the nodes were split into blocks, round by round.

// A block was split off from its parent in this round. The parent is an earlier block, which kept
// its number and the rest of its nodes. Block 0 starts with every node, and is its own parent.
pub data Origin { parent: Size, round: Size }

pub data History {
  // The block that each node ended in.
  block_of: List<Size>,
  origins: List<Origin>,
}

// The block that a node was in when a round ended. A block starts with at most half of its parent's
// nodes, so this takes logarithmic time, as `parting_round` does.
pub fn History.block_after(self, round: Size, node: Size) -> Size {
  var block = @block_of[node]
  while @origins[block].round > round { block = @origins[block].parent }
  block
}

// The first round that ended with two nodes in different blocks, or none if they stayed together.
pub fn History.parting_round(self, first: Size, second: Size) -> Size? {
  var a = @block_of[first], b = @block_of[second], round: Size? = none
  while a != b {
    // This undoes the later of their two splits.
    origin = @origins[max(a, b)]
    (a, b) = (min(a, b), origin.parent)
    round = origin.round
  }

  round
}
