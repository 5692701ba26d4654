// Runs large graphs of several shapes through the package, and prints how long each job takes. It
// panics on a wrong answer.

import random

import bisim { minimize }

import ./shapes { Workflow, chain, untagged }

const node_count = 500_000
const labels: List<Text> = ["approve", "reject", "retry", "escalate"]

// Almost nothing can be merged.
fn tangle(size: Int) -> Workflow {
  var graph = untagged(size), rng = random.new(1)
  for _ in 0..4 * size {
    graph.add_edge(rng.below(size), labels[rng.below(4)], rng.below(size))
  }

  graph
}

// A hundred copies of a tangle, whose edges lead into any of the copies.
fn copies(size: Int) -> Workflow {
  original = tangle(size / 100)
  var graph = untagged(size), rng = random.new(2)
  for from in 0..size {
    for move in original.nodes[from % (size / 100)].moves {
      graph.add_edge(from, move.label, move.to + rng.below(100) * (size / 100))
    }
  }

  graph
}

// Layers with two random moves from each node into the next, and tags only on the last. The nodes
// of the first layer differ only far away and along very many paths, which makes for a large test.
fn layers(size: Int, width: Int) -> Workflow {
  var graph = untagged(size - width), rng = random.new(3)
  for end in 0..width { _ = graph.add_node("end {end}") }
  for from in 0..size - width {
    for _ in 0..2 {
      graph.add_edge(from, "next", (from / width + 1) * width + rng.below(width))
    }
  }

  graph
}

// Node 1 has a move to each of many spokes, and node 0 has one to all but the middle spoke, so its
// test has to list them. Each spoke has its own tag and node 1's moves are shuffled, or else each
// has its own label.
fn hubs(spoke_count: Int, has_own_tags: Bool) -> Workflow {
  var graph = untagged(2), spokes = List<Int>(), rng = random.new(4)
  for number in 0..spoke_count {
    spoke = graph.add_node(if has_own_tags { "spoke {number}" } else { "spoke" })
    if not has_own_tags { graph.add_edge(spoke, "job {number}", spoke) }
    if number != spoke_count / 2 { graph.add_edge(0, "b", spoke) }
    spokes.push(spoke)
  }

  if has_own_tags { rng.shuffle(edit spokes) }
  for spoke in spokes { graph.add_edge(1, "b", spoke) }
  graph
}

// Node 1 can hand over to a specialist in any one job. Node 0 can too, or to node 2, which does
// them all and has to be told from each specialist.
fn specialists(job_count: Int) -> Workflow {
  var graph = untagged(3)
  graph.add_edge(0, "assign", 2)
  for number in 0..job_count {
    specialist = graph.add_node("s")
    for worker in [2, specialist] { graph.add_edge(worker, "job {number}", worker) }
    for from in 0..2 { graph.add_edge(from, "assign", specialist) }
  }

  graph
}

// Returns the number of groups.
fn measure(name: Str, graph: Workflow) -> Int {
  Console.print("{name}: {graph.nodes.size} nodes and {graph.edge_count()} edges")
  minimized = timed("minimize", () => minimize(graph))
  other = minimized.group_of.find(1) else panic("{name} has only one group")
  test = timed("distinguish", () => minimized.distinguish(0, other)) else panic("no test")
  answers = timed("run", () => (test.is_passed_by(graph, 0), test.is_passed_by(graph, other)))
  if answers != (true, false) { panic("{name} has a wrong test") }
  Console.print("  {minimized.graph.nodes.size} groups, and a test of {test.checks.size} checks")
  minimized.graph.nodes.size
}

fn timed<R, E>(job: Str, work: fn() -> R fails E) -> R fails E {
  start = Clock.monotonic()
  answer = work()
  Console.print("  {job}: {(Clock.monotonic() - start).ms()} ms")
  answer
}

fn main() {
  // A chain takes a round of splitting for each node.
  if measure("chain", chain(node_count, _ => "next")) != node_count {
    panic("a chain's nodes all differ")
  }

  _ = measure("tangle", tangle(node_count))
  _ = measure("layers", layers(node_count, 10))
  _ = measure("hubs with tags", hubs(node_count, has_own_tags: true))
  _ = measure("hubs with labels", hubs(node_count, has_own_tags: false))
  _ = measure("specialists", specialists(node_count))
  original = minimize(tangle(node_count / 100))
  if measure("copies", copies(node_count)) != original.graph.nodes.size {
    panic("the copies should shrink to the size that their original does")
  }
}
