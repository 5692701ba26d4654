// Graphs and tests that the other test files share.

import ./graphs { Graph }
import ./logic { Check, Test }

// Few tags, labels and nodes, so that generated nodes often behave alike.
pub type Bit = Int where 0 <= it <= 1
pub type Pick = Int where 0 <= it < 12

pub data Sketch { tags: List<Bit>, edges: List<(Pick, Bit, Pick)> }

// The graph always has a node.
pub fn Sketch.graph(self) -> Graph<Int, Int> {
  var graph = Graph<Int, Int>.new()
  _ = graph.add_node(0)
  for tag in @tags { _ = graph.add_node(tag) }
  size = graph.nodes.size
  for (from, label, to) in @edges { graph.add_edge(from % size, label, to % size) }
  graph
}

pub data CheckSketch { is_some: Bool, label: Bit, parts: List<Pick> }

// Each part is counted back from its check, so that the last check reaches many of the others.
pub fn test_of(sketches: [CheckSketch]) -> Test<Int, Int> {
  var checks: List<Check<Int, Int>> = [:has_tag(0), :has_tag(1)]
  for sketch in sketches {
    parts: List<Size> = sketch.parts.map(back => checks.size - 1 - back % checks.size)
    checks.push(
      if sketch.is_some {
        :some_move(sketch.label, parts)
      } else {
        :every_move(sketch.label, parts)
      }
    )
  }

  Test.of(checks) else panic("each part comes before its check")
}

// Node 0 takes a coin and then offers a choice. Node 3 makes the choice itself as it takes the
// coin.
pub fn drink_machines() -> Graph<Text, Text> {
  Graph<Text, Text>.of(
    ["idle", "paid", "served", "idle", "paid", "paid", "served"],
    [
      (0, "coin", 1),
      (1, "tea", 2),
      (1, "coffee", 2),
      (3, "coin", 4),
      (3, "coin", 5),
      (4, "tea", 6),
      (5, "coffee", 6),
    ],
  )
}

// Each node but the last has a move to the next.
pub fn chain(size: Size) -> Graph<Int, Int> {
  Graph<Int, Int>.of(List.filled(size, 0), List.filled_by(size - 1, node => (node, 0, node + 1)))
}
