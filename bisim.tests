import ./model
import ./samples { Sketch }

test "the drink machines share only the node where they end" {
  minimized = minimize(samples.drink_machines())
  expect minimized.group_of == [0, 1, 2, 3, 4, 5, 2]
  expect minimized.groups() == [[0], [1], [2, 6], [3], [4], [5]]
  expect minimized.graph.nodes[5]
    == Node<Text, Text> { tag: "paid", moves: [Move<Text> { label: "coffee", to: 2 }] }
}

test "a loop is merged with its unrolled copies, and repeated edges become one" {
  graph = Graph<Text, Text>.of(
    ["on", "off", "on", "off"],
    [
      (0, "flip", 1),
      (0, "flip", 1),
      (0, "flip", 3),
      (1, "flip", 2),
      (2, "flip", 3),
      (3, "flip", 0),
    ],
  )
  minimized = minimize(graph)
  expect minimized.group_of == [0, 1, 0, 1]
  expect minimized.graph == Graph<Text, Text>.of(["on", "off"], [(0, "flip", 1), (1, "flip", 0)])
}

test "a group's moves are in the order of its first member's" {
  graph = Graph<Text, Text>.of(
    ["start", "start", "won", "lost", "lost"],
    [(0, "b", 4), (0, "a", 2), (0, "b", 3), (0, "a", 3), (1, "a", 2), (1, "a", 4), (1, "b", 3)],
  )
  expect minimize(graph).graph
    == Graph<Text, Text>.of(["start", "won", "lost"], [(0, "b", 2), (0, "a", 1), (0, "a", 2)])
}

test "a minimal graph comes back unchanged, however its moves are ordered" {
  graph =
    Graph<Text, Text>.of(["c", "b", "a"], [(0, "y", 2), (0, "z", 0), (0, "x", 1), (2, "x", 0)])
  expect minimize(graph).graph == graph
}

test "an empty graph stays empty" {
  minimized = minimize(Graph<Text, Text>.new())
  expect minimized.graph.nodes.is_empty() and minimized.group_of.is_empty()
  expect minimized.groups().is_empty()
}

type Light = red | green
data Signal { name: Text, is_urgent: Bool }

test "tags and labels can be the caller's own types" {
  go = Signal { name: "go", is_urgent: false }
  rush = Signal { name: "go", is_urgent: true }
  graph =
    Graph<Light, Signal>.of([:red, :red, :red, :green], [(0, go, 3), (1, rush, 3), (2, go, 3)])
  expect minimize(graph).group_of == [0, 1, 0, 2]
}

fn expect_right(graph: Graph<Int, Int>) {
  minimized = minimize(graph)
  for a, depths in model.parting_depths(graph) {
    for b, depth in depths {
      expect (minimized.group_of[a] == minimized.group_of[b]) == (depth is none)
    }
  }

  for number, node in graph.nodes {
    group = minimized.graph.nodes[minimized.group_of[number]]
    expect group.tag == node.tag
    expect group.moves.map(move => (move.label, move.to)).sorted()
      == Set.of(node.moves.map(move => (move.label, minimized.group_of[move.to]))).keys().sorted()
  }

  for group, members in minimized.groups() {
    var moves = List<Move<Int>>()
    for move in graph.nodes[members[0]].moves {
      moves.push_unique(Move<Int> { label: move.label, to: minimized.group_of[move.to] })
    }

    expect minimized.graph.nodes[group].moves == moves and members.is_sorted()
  }

  // Nothing more can be merged, in the model's view or by a second pass.
  for a, depths in model.parting_depths(minimized.graph) {
    for b, depth in depths { expect (depth is none) == (a == b) }
  }

  expect minimize(minimized.graph).graph == minimized.graph
  expect minimized.groups().map(members => members[0]).is_sorted()
}

test "a generated graph agrees with the model" (sketch: Sketch) { expect_right(sketch.graph()) }

test "every tiny graph agrees with the model" {
  for number in 0..samples.tiny_count { expect_right(samples.tiny(number)) }
}

test "near copies of a graph agree with the model" {
  for seed in 0..300 { expect_right(samples.near_copies(seed)) }
}
