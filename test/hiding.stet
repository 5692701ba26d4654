// Runs large graphs with hidden labels through the package, and prints how long each takes. It
// panics on a wrong answer.

import bisim { Minimized, minimize }

import ./shapes { Workflow, fading_choices, skippable_chain, untagged }

const size = 200_000

// Each node can log or cancel, and the last can ship. Node `size` is the end.
fn silent_chain(is_ring: Bool) -> Workflow {
  var graph = untagged(size + 1)
  for node in 0..size {
    if node + 1 < size or is_ring { graph.add_edge(node, "log", (node + 1) % size) }
    graph.add_edge(node, "cancel", size)
  }

  graph.add_edge(size - 1, "ship", size)
  graph
}

// A chain of moves from node 0, and one from node `size + 1` that logs after each.
fn plain_and_logging_chains() -> Workflow {
  var graph = untagged(3 * size + 2)
  for done in 0..size {
    graph.add_edge(done, "do", done + 1)
    from = size + 1 + 2 * done
    graph.add_edge(from, "do", from + 1)
    graph.add_edge(from + 1, "log", from + 2)
  }

  graph
}

// Each step of an old version can silently move to the new, which lacks the old one's last move.
fn two_versions() -> Workflow {
  var graph = untagged(2 * size)
  for done in 0..size {
    graph.add_edge(2 * done, "log", 2 * done + 1)
    if done == 0 { continue }
    for to in [2 * done, 2 * done + 1] { graph.add_edge(to - 2, "do", to) }
  }

  graph.add_edge(2 * size - 2, "undo", 2 * size - 1)
  graph
}

// Minimizes the graph, and tells two of its nodes apart both ways.
fn measure(name: Str, graph: Workflow, group_count: Int, a: Int, b: Int) -> Minimized<Text, Text> {
  start = Clock.monotonic()
  minimized = minimize(graph, hiding: ["log"])
  if minimized.graph.nodes.size != group_count { panic("{name} has the wrong groups") }
  middle = Clock.monotonic()
  for (passer, failer) in [(a, b), (b, a)] {
    test = minimized.distinguish(passer, failer) else panic("{name} has no test")
    if not test.is_passed_by(graph, passer) or test.is_passed_by(graph, failer) {
      panic("{name} has a wrong test")
    }
  }

  Console.print("{name}: {graph.nodes.size} nodes and {graph.edge_count()} edges")
  Console.print("  minimize: {(middle - start).ms()} ms")
  Console.print("  build and run two tests: {(Clock.monotonic() - middle).ms()} ms")
  minimized
}

fn main() {
  for name, is_ring in Map.of_pairs([("silent chain", false), ("silent ring", true)]) {
    minimized = measure(name, silent_chain(is_ring), 2, 0, size)
    if minimized.graph != Workflow.of(["s", "s"], [(0, "cancel", 1), (0, "ship", 1)]) {
      panic("{name} has the wrong edges")
    }
  }

  minimized = measure("logging chain", plain_and_logging_chains(), size + 1, size + 1, size + 2)
  if minimized.group_of[0] != minimized.group_of[size + 1] { panic("the chains behave alike") }
  _ = measure("two versions", two_versions(), 2 * size, 0, 1)
  _ = measure("fading choices", fading_choices(2000), 2001, 0, 1)

  skippable = measure("skippable steps", skippable_chain(2000), 2000, 0, 1)
  for (passer, failer) in [(0, 1), (1, 0)] {
    test = skippable.distinguish(passer, failer) else panic("one of them can go further")
    if "{test}".size >= 50_000 { panic("skippable steps have a long test") }
  }
}
