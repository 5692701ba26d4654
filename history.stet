// The record of how the nodes were split into blocks, round by round.

import ./graphs { Graph }
import ./likeness { are_alike }

// A block was split off from its parent in this round. The parent is an earlier block, which kept
// its number and the rest of its nodes. Block 0 starts with every node, and is its own parent.
pub data Origin { parent: Size, round: Size }

pub data History {
  // The block that each node ended in.
  block_of: List<Size>,
  origins: List<Origin>,
}

// The block that a node was in when a round ended. A block starts with at most half of its parent's
// nodes, so this takes logarithmic time, as `parting_round` does.
pub fn History.block_after(self, round: Size, node: Size) -> Size {
  proved require @is_valid(), node < @block_of.size

  claim terminates
  claim never panics
  claim result == @block_in(round, node)

  var block = @block_of[node]
  while @origins[block].round > round {
    decreases block

    block = @origins[block].parent
  }

  block
}

// The first round that ended with two nodes in different blocks, or none if they stayed together.
pub fn History.parting_round(self, first: Size, second: Size) -> Size? {
  proved require @is_valid(), first < @block_of.size, second < @block_of.size

  claim terminates
  claim never panics
  claim (result is none) == (@block_of[first] == @block_of[second])
  claim every round: Size {
    @are_together(round, first, second) == not (result is some(parted) and parted <= round)
  }

  var a = @block_of[first], b = @block_of[second], round: Size? = none
  while a != b {
    invariant if round is some(latest) {
      @origins[max(a, b)].round <= latest and @block_of[first] != @block_of[second]
    } else {
      a == @block_of[first] and b == @block_of[second]
    }

    invariant every other: Size {
      @are_together(other, first, second)
        == (not (round is some(latest) and latest <= other)
          and ancestor(@origins, other, a) == ancestor(@origins, other, b))
    }

    decreases a + b

    // This undoes the later of their two splits.
    origin = @origins[max(a, b)]
    (a, b) = (min(a, b), origin.parent)
    round = origin.round
  }

  round
}

// Two nodes were together after a round exactly if that many moves can't tell them apart.
pub spec fn History.describes<Tag: Key + Copy + Owned, Label: Key + Copy + Owned>(
  self,
  graph: Graph<Tag, Label>,
) -> Bool {
  @is_valid() and @block_of.size == graph.nodes.size and every round in 0..Int.max_value() {
    every a in 0..graph.nodes.size {
      every b in 0..graph.nodes.size { @are_together(round, a, b) == are_alike(graph, round, a, b) }
    }
  }
}

pub spec fn History.is_valid(self) -> Bool {
  is_lineage(@origins) and every block in @block_of { block < @origins.size }
}

pub spec fn History.block_in(self, round: Int, node: Int) -> Int {
  ancestor(@origins, round, @block_of.get(node) else 0)
}

pub spec fn History.are_together(self, round: Int, a: Int, b: Int) -> Bool {
  @block_in(round, a) == @block_in(round, b)
}

// The blocks are in the order that they were made.
pub spec fn is_lineage(origins: [Origin]) -> Bool {
  origins.size > 0
    and origins[0].round == 0
    and (every block in 1..origins.size { origins[block].parent < block })
    and every later in 0..origins.size {
      every block in 0..later { origins[block].round <= origins[later].round }
    }
}

// The block that held this one's nodes when a round ended.
pub spec fn ancestor(origins: [Origin], round: Int, block: Int) -> Int {
  decreases block

  claim result <= block

  origin = origins.get(block) else return block
  if origin.round > round and origin.parent < block {
    ancestor(origins, round, origin.parent)
  } else {
    block
  }
}
