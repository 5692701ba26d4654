// Compares a result with the model, for the test files that each make theirs in another way.

import ./bisim { Graph, Minimized }
import ./model
import ./reader

// Each two nodes of the graph are merged just if the model can't tell them apart with these labels
// hidden. If it can, their test is right and is as shallow as the model's.
pub fn expect_pairs_agree<Tag: Key + Copy + Owned + Shown, Label: Key + Copy + Owned + Shown>(
  minimized: Minimized<Tag, Label>,
  graph: Graph<Tag, Label>,
  hidden: [Label],
) {
  group_count = minimized.graph.nodes.size
  for a, depths in model.parting_depths(model.as_seen(graph, hidden)) {
    for b, depth in depths {
      expect (minimized.group_of[a] == minimized.group_of[b]) == (depth is none)
      found = minimized.distinguish(a, b)
      expect found.map(test => model.depth_of(test)) == depth
      test = found else continue
      expect test.hidden() == minimized.hidden
      expect test.checks.size <= group_count * (group_count - 1)
      expect test.is_passed_by(graph, a) and not test.is_passed_by(graph, b)
      passes = model.passing_nodes(test, graph)
      expect passes[a] and not passes[b]

      // Reading is slow, so only node 0's tests are read back.
      if a == 0 { expect reader.read_back("{test}") == reader.meaning_of(test) }
    }
  }
}
