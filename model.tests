// Slow and obvious versions of the package's jobs, which call none of its algorithms.

import ./graphs { Graph }
import ./logic { Test }

// Works out every check for every node, and returns the last check's answers.
pub fn passing_nodes(test: Test<Int, Int>, graph: Graph<Int, Int>) -> List<Bool> {
  var passes = List<List<Bool>>()
  for check in test.checks {
    row = graph.nodes.map(node => match check {
      :has_tag(tag) => node.tag == tag
      :some_move(label, parts) =>
        node.moves.any(move => move.label == label and parts.all(part => passes[part][move.to]))
      :every_move(label, parts) =>
        node.moves.all(move => move.label != label or parts.any(part => passes[part][move.to]))
    })

    passes.push(row)
  }

  passes[passes.size - 1]
}
