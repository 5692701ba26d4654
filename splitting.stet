// Finds the nodes that behave alike when labels are hidden, without listing their waits and steps.
//
// This is Kanellakis and Smolka's algorithm. It takes a block, finds the nodes that have each
// action into it, and splits them from those that don't. That reads the graph at most once for each
// action, and k groups take fewer than 2k blocks. So it's quick when there are few groups and
// labels, whatever the graph's shape, and its memory is always linear.

part proofs/splitting

import ./allowances { Allowance }
import ./arrivals { Arrivals, all_lead_into, has_sources, leading_joins }
import ./folding { leads_into }
import ./graphs { Graph }
import ./partition { Partition, blocks_are_few }
import ./refinement
import ./steps { Action, Hiding, leads, seen_as }

// A block that's still to be split by, and how large it was when it was queued.
data Queued { block: Size, size: Size }

// A partition, and those of its blocks that the others haven't been split by since they changed.
type Blocks { partition: Partition, queue: Heap<Queued> = Heap(), is_queued: List<Bool> }

pub type Splitter<Tag: Key + Copy + Owned, Label: Key + Copy + Owned> {
  arrivals: Arrivals<Label>,
  blocks: Blocks,
  // Scratch space, which is kept to save clearing it.
  is_found: List<Bool>,
  pub readonly graph: ProofOnly<Graph<Tag, Label>>,
  pub readonly hiding: ProofOnly<Hiding<Label>>,
}

// Within these limits the splitting takes linear time, so it's never paused. They cover the few
// dozen groups and the handful of labels that NOTES.md's rule on size promises to merge quickly.
const few_blocks = 72
const few_actions = 12

pub fn Splitter.new(graph: Graph<Tag, Label>, hiding: Hiding<Label>) -> Splitter<Tag, Label> {
  claim terminates
  claim never panics
  claim result.is_for(graph, hiding)

  Splitter {
    arrivals: Arrivals<Label>.of(graph, hiding),
    blocks: Blocks.new(refinement.split_by_tag(graph)),
    is_found: List.filled(graph.nodes.size, false),
    graph: proof_only(graph),
    hiding: proof_only(hiding),
  }
}

// Carries on splitting, and returns each node's block once the members of each behave alike. It
// returns none if it pauses first, which it does once the allowance is used up.
pub fn Splitter.advance(edit self, take allowance: Allowance) -> List<Size>? {
  proved require @is_for(@graph, @hiding)

  claim terminates
  claim never panics
  claim @is_for(old @graph, old @hiding)
  claim if result is some(block_of) { are_matching_blocks(@graph, @hiding.labels, block_of) }

  loop {
    invariant @is_for(old @graph, old @hiding)
    decreases (@is_found.size + 1 - @blocks.partition.block_count(), @blocks.queue.size)

    proof blocks_are_few(@blocks.partition)
    block = @blocks.dequeue() else break
    ends = @blocks.partition.members(block)
    spec taken = @blocks
    is_done = @split_by_actions_into(ends, edit allowance)
    if not is_done {
      @blocks.enqueue(block)
      return none
    }

    proof block_is_stable(taken, @blocks, block, ends, @graph, @hiding.labels)
  }

  block_of = (copy @blocks.partition).into_history().block_of
  proof stable_blocks_fold(@blocks.partition, @graph, @hiding.labels, block_of)
  block_of
}

// Returns false if it had to pause.
fn Splitter.split_by_actions_into(edit self, ends: [Size], edit allowance: Allowance) -> Bool {
  proved require @is_valid(), every end in ends { end < @graph.nodes.size }

  claim terminates
  claim never panics
  claim @follows(old self)
  claim if result {
    every action: Action<Label> {
      agrees_on(@blocks.partition, @graph, @hiding.labels, action, ends)
    }
  }

  if @has_to_pause(allowance) { return false }
  waiters = @arrivals.before_waiting<Tag>(ends, edit @is_found, edit allowance, @graph, @hiding)
  @blocks.split_by(waiters)
  proof split_blocks_agree(@blocks.partition, @graph, @hiding.labels, waiters, :wait, ends)
  movers_by_action = @arrivals.before_moving<Tag>(waiters, edit allowance, @graph, @hiding)
  for _action, movers in movers_by_action {
    invariant @follows(old self)
    invariant agrees_on(@blocks.partition, @graph, @hiding.labels, :wait, ends)
    invariant every earlier, _ in movers_by_action {
      _rest.has(earlier)
        or agrees_on(@blocks.partition, @graph, @hiding.labels, @arrivals.actions[earlier], ends)
    }

    if @has_to_pause(allowance) { return false }
    steppers =
      @arrivals.before_waiting<Tag>(movers, edit @is_found, edit allowance, @graph, @hiding)
    spec action = @arrivals.actions[_action]
    proof steps_are_found(@graph, @hiding.labels, steppers, movers, action, waiters, ends)
    @blocks.split_by(steppers)
    proof split_blocks_agree(@blocks.partition, @graph, @hiding.labels, steppers, action, ends)
  }

  true
}

fn Splitter.has_to_pause(self, allowance: Allowance) -> Bool {
  allowance.is_used_up()
    and (@blocks.partition.block_count() > few_blocks or @arrivals.actions.size > few_actions)
}

// Starts with every block in the queue.
fn Blocks.new(take partition: Partition) -> Blocks {
  proved require partition.is_valid(), partition.last_round() == 0

  claim terminates
  claim never panics
  claim result.is_valid() and result.partition == old partition
  claim every is_queued in result.is_queued { is_queued }

  count = partition.block_count()
  var blocks = Blocks { partition, is_queued: List.filled(count, false) }
  for block in 0..count { blocks.enqueue(block) }

  blocks
}

// Both sides of a split are queued, since a node that can reach one may or may not reach the other.
fn Blocks.split_by(edit self, nodes: [Size]) {
  proved require @is_valid(), every node in nodes { node < @partition.node_count() }

  claim terminates
  claim never panics
  claim @follows(old self)
  claim every a in 0..@partition.node_count() {
    every b in 0..@partition.node_count() {
      if @partition.are_together(a, b) { nodes.has(a) == nodes.has(b) }
    }
  }

  first_new = @partition.block_count()
  @partition.split_by(nodes, 0)
  @is_queued.grow_to(@partition.block_count(), false)
  spec split = @partition
  for block in first_new..@partition.block_count() {
    invariant @is_valid() and @partition == split
    invariant block > first_new or @queue.size == old @queue.size
    invariant every other, was_queued in old @is_queued { not was_queued or @is_queued[other] }
    invariant every done in first_new..block {
      @is_queued[done] and @is_queued[split.lineage()[done].parent]
    }

    @enqueue(block)
    @enqueue(@partition.parent_of(block))
  }
}

fn Blocks.enqueue(edit self, block: Size) {
  proved require @is_valid(), block < @is_queued.size

  claim terminates
  claim never panics
  claim @is_valid() and @partition == old @partition
  claim @is_queued == (old @is_queued).with_item_at(block, true)

  if replace(edit @is_queued[block], true) { return }
  @queue.push(Queued { block, size: @partition.size_of(block) }, is_smaller)
}

fn Blocks.dequeue(edit self) -> Size? {
  proved require @is_valid()

  claim terminates
  claim never panics
  claim @is_valid() and @partition == old @partition
  claim if result is some(block) {
    block < @is_queued.size
      and @is_queued == (old @is_queued).with_item_at(block, false)
      and @queue.size < old @queue.size
  } else {
    @is_queued == old @is_queued and every is_queued in @is_queued { not is_queued }
  }

  next = try @queue.pop(is_smaller)
  @is_queued[next.block] = false
  next.block
}

// Small blocks go first, so that a long chain can come apart without reading what's left each time.
fn is_smaller(a: Queued, b: Queued) -> Bool { a.size < b.size }

// The splitter is for this graph, and each block that isn't in its queue has been split by.
pub spec fn Splitter.is_for(self, graph: Graph<Tag, Label>, hiding: Hiding<Label>) -> Bool {
  @graph == graph
    and @hiding.labels == hiding.labels
    and @is_valid()
    and every block, is_queued in @blocks.is_queued {
      is_queued or is_stable(@blocks.partition, @graph, @hiding.labels, block)
    }
}

// The members of each block have one tag, and can match each other's moves into the same blocks.
pub spec fn are_matching_blocks<Tag: Key + Copy + Owned, Label: Key + Copy + Owned>(
  graph: Graph<Tag, Label>,
  hidden: [Label],
  block_of: [Size],
) -> Bool {
  block_of.size == graph.nodes.size and every a, node in graph.nodes {
    block_of[a] < graph.nodes.size and every b, block in block_of {
      if block == block_of[a] {
        graph.has_same_tag(a, b) and every move in node.moves {
          leads_into(graph, hidden, block_of, b, seen_as(graph, hidden, a, move), block_of[move.to])
        }
      }
    }
  }
}
