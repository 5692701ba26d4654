// Graphs that both the tests and the scripts here use. Their silent moves are labeled "log".

import bisim { Graph }

pub type Workflow = Graph<Text, Text>

// A graph whose nodes all have the tag "s".
pub fn untagged(size: Int, edges: [(Int, Text, Int)] = []) -> Workflow {
  Workflow.of(List.filled(size, Text("s")), edges)
}

// Adds an edge, unless it would lead outside the graph.
pub fn link(edit graph: Workflow, from: Int, label: Str, to: Int) {
  if graph.has(to) { graph.add_edge(from, label, to) }
}

// Each node but the last has a move to the next.
pub fn chain(size: Int, label_at: fn(Int) -> Text) -> Workflow {
  var graph = untagged(size)
  for node in 0..size - 1 { graph.add_edge(node, label_at(node), node + 1) }
  graph
}

// Joins the nodes from this one on into a row. Each step has a label, and then one that skips it.
pub fn add_skippable_steps<T: Key + Copy + Owned>(
  edit graph: Graph<T, T>,
  first: Int,
  steps: [(T, T)],
) {
  for at, (label, skip) in steps {
    graph.add_edge(first + at, label, first + at + 1)
    graph.add_edge(first + at, skip, first + at + 1)
  }
}

// A chain of "a" steps that can each be silently skipped.
pub fn skippable_chain(size: Int) -> Workflow {
  var graph = untagged(size)
  add_skippable_steps<Text>(edit graph, 0, List.filled_by(size - 1, _ => ("a", "log")))
  graph
}

// A chain of "do" moves, and beside it a row of steps "e0", "e1" and so on that can each be
// silently skipped.
pub fn chain_and_optional_steps(chain_size: Int, step_count: Int) -> Workflow {
  var graph = chain(chain_size, _ => "do")
  for _ in 0..=step_count { _ = graph.add_node("s") }
  steps = List<(Text, Text)>.filled_by(step_count, step => ("e{step}", "log"))
  add_skippable_steps(edit graph, chain_size, steps)
  graph
}

// Each node of a silent chain has a job of its own, "e0", "e1" and so on. So none is merged, and
// their steps are quadratic.
pub fn fading_choices(length: Int) -> Workflow {
  var graph = chain(length + 1, _ => "log")
  for node in 0..length { graph.add_edge(node, "e{node}", length) }
  graph
}

// Each bit of a node's number says that a slot is full. The last slot can silently drop its job.
pub fn pipeline(slot_count: Int) -> Workflow {
  last_slot = 1 << (slot_count - 1)
  var graph = untagged(2 * last_slot)
  for node in 0..2 * last_slot {
    if node % 2 == 0 { link(edit graph, node, "in", node + 1) }
    for slot in 0..slot_count - 1 {
      if (node >> slot) % 4 == 1 { link(edit graph, node, "log", node + (1 << slot)) }
    }

    for label in ["out", "log"] { link(edit graph, node, label, node - last_slot) }
  }

  graph
}

// It ticks silently, and can skip this many ticks at once.
pub fn timer(size: Int, skip: Int) -> Workflow {
  var graph = untagged(size)
  for node in 0..size {
    link(edit graph, node, "log", node + 1)
    link(edit graph, node, "skip", node + skip)
  }

  graph
}

// The even nodes make one silent chain and the odd ones another, and there are moves between them.
pub fn interleaved_chains(size: Int, is_long_move_first: Bool) -> Workflow {
  var graph = untagged(size)
  for node in 0..size {
    if is_long_move_first { link(edit graph, node, "log", node - 2) }
    if node % 2 == 0 { link(edit graph, node, "log", node - 1) }
    if node % 2 == 1 { link(edit graph, node, "a", node + 1) }
    if not is_long_move_first { link(edit graph, node, "log", node - 2) }
  }

  graph
}
