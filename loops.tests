import ./model
import ./samples { Sketch }

test "a loop is the nodes that reach each other, and comes after those that it reaches" (
  sketch: Sketch,
  seed: u16,
) {
  graph = each(sketch.graph(), samples.silent_runs(seed, 20))
  loops = silent_loops(graph, Hiding<Int>.of([0, 1]))
  expect loops.flat_map(members => members).sorted() == List.filled_by(graph.nodes.size, at => at)
  reached = List.filled_by(graph.nodes.size, node => model.waits_from(graph, [0, 1], node))
  for at, members in loops {
    for node in members {
      expect reached[node].filter(other => reached[other].has(node)).sorted() == members.sorted()
      expect reached[node].all(other => loops[..at + 1].any(earlier => earlier.has(other)))
    }
  }
}
