// Slow and obvious versions of the package's jobs, which call none of its algorithms.

import ./graphs { Graph, Node }
import ./logic { Test }

// Works out every check for every node, and returns the last check's answers.
pub fn passing_nodes<Tag: Key + Copy + Owned, Label: Key + Copy + Owned>(
  test: Test<Tag, Label>,
  graph: Graph<Tag, Label>,
) -> List<Bool> {
  var passes = List<List<Bool>>()
  for check in test.checks {
    row = graph.nodes.map(node => match check {
      :has_tag(tag) => node.tag == tag
      :some_move(label, parts) =>
        node.moves.any(move => move.label == label and parts.all(part => passes[part][move.to]))
      :every_move(label, parts) =>
        node.moves.all(move => move.label != label or parts.any(part => passes[part][move.to]))
    })

    passes.push(row)
  }

  passes[passes.size - 1]
}

// For each two nodes, the fewest moves that tell them apart, or none if no moves do. This starts
// with all the pairs that have the same tag, and keeps dropping those that can't match each other's
// moves.
pub fn parting_depths<Tag: Key + Copy + Owned, Label: Key + Copy + Owned>(
  graph: Graph<Tag, Label>,
) -> List<List<Int?>> {
  var depths: List<List<Int?>> =
    graph.nodes.map(a => graph.nodes.map(b => if a.tag == b.tag { none } else { some(0) }))
  var depth = 0
  loop {
    depth += 1
    var dropped = List<(Int, Int)>()
    for a, first in graph.nodes {
      for b, second in graph.nodes {
        if depths[a][b] is not none { continue }
        if not can_match(first, second, depths) or not can_match(second, first, depths) {
          dropped.push((a, b))
        }
      }
    }

    if dropped.is_empty() { return depths }
    for (a, b) in dropped { depths[a][b] = depth }
  }
}

fn can_match<Tag: Key + Copy + Owned, Label: Key + Copy + Owned>(
  leader: Node<Tag, Label>,
  follower: Node<Tag, Label>,
  depths: [List<Int?>],
) -> Bool {
  leader.moves.all(move => {
    follower.moves.any(reply => reply.label == move.label and depths[move.to][reply.to] is none)
  })
}

// How many moves ahead a test looks.
pub fn depth_of<Tag: Key + Copy + Owned, Label: Key + Copy + Owned>(test: Test<Tag, Label>) -> Int {
  var depths = List<Int>()
  for check in test.checks {
    depths.push(match check {
      :has_tag(_) => 0
      :some_move(_, parts) | :every_move(_, parts) =>
        1 + (parts.map(part => depths[part]).max() else 0)
    })
  }

  depths[depths.size - 1]
}
