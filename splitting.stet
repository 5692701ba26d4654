// Finds the nodes that behave alike when labels are hidden, without listing their waits and steps.
//
// This is Kanellakis and Smolka's algorithm. It takes a block, finds the nodes that have each
// action into it, and splits them from those that don't. That reads the graph at most once for each
// action, and k groups take fewer than 2k blocks. So it's quick when there are few groups and
// labels, whatever the graph's shape, and its memory is always linear.

import ./arrivals { Arrivals }
import ./graphs { Graph }
import ./partition { Partition }
import ./refinement
import ./steps { Hiding, Work }

// A block that's still to be split by, and how large it was when it was queued.
data Queued { block: Size, size: Size }

pub type Splitter<Label: Key + Copy + Owned> {
  arrivals: Arrivals<Label>,
  partition: Partition,
  queue: Heap<Queued> = Heap(),
  is_queued: List<Bool>,
  // Scratch space, which is kept to save clearing it.
  is_found: List<Bool>,
}

// Within these limits the splitting takes linear time, so it's never paused. They cover the few
// dozen groups and the handful of labels that NOTES.md's rule on size promises to merge quickly.
const few_blocks = 72
const few_actions = 12

pub fn Splitter.new<Label: Key + Copy + Owned, Tag: Key + Copy + Owned>(
  graph: Graph<Tag, Label>,
  hiding: Hiding<Label>,
) -> Splitter<Label> {
  partition = refinement.split_by_tag(graph)
  block_count = partition.block_count()
  var splitter = Splitter {
    arrivals: Arrivals<Label>.of(graph, hiding),
    partition,
    is_queued: List.filled(block_count, false),
    is_found: List.filled(graph.nodes.size, false),
  }

  for block in 0..block_count { splitter.enqueue(block) }
  splitter
}

// Carries on splitting, and returns each node's block once the members of each behave alike. It
// returns none if it pauses first, which it does after reading about this many nodes and moves.
pub fn Splitter.advance(edit self, allowance: Work) -> List<Size>? {
  var work: Work = allowance
  while @queue.pop(is_smaller) is some(next) {
    @is_queued[next.block] = false
    if not @split_by_actions_into(@partition.members(next.block), edit work) {
      @enqueue(next.block)
      return none
    }
  }

  (copy @partition).into_history().block_of
}

// Returns false if it had to pause.
fn Splitter.split_by_actions_into(edit self, ends: [Size], edit work: Work) -> Bool {
  if @has_to_pause(work) { return false }
  waiters = @arrivals.before_waiting(ends, edit @is_found, edit work)
  @split_by(waiters)
  for _, movers in @arrivals.before_moving(waiters, edit work) {
    if @has_to_pause(work) { return false }
    @split_by(@arrivals.before_waiting(movers, edit @is_found, edit work))
  }

  true
}

fn Splitter.has_to_pause(self, work: Work) -> Bool {
  work == 0 and (@partition.block_count() > few_blocks or @arrivals.actions.size > few_actions)
}

// Both sides of a split are queued, since a node that can reach one may or may not reach the other.
fn Splitter.split_by(edit self, nodes: [Size]) {
  first_new = @partition.block_count()
  @partition.split_by(nodes, 0)
  @is_queued.grow_to(@partition.block_count(), false)
  for block in first_new..@partition.block_count() {
    @enqueue(block)
    @enqueue(@partition.parent_of(block))
  }
}

fn Splitter.enqueue(edit self, block: Size) {
  if replace(edit @is_queued[block], true) { return }
  @queue.push(Queued { block, size: @partition.size_of(block) }, is_smaller)
}

// Small blocks go first, so that a long chain can come apart without reading what's left each time.
fn is_smaller(a: Queued, b: Queued) -> Bool { a.size < b.size }
