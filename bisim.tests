import ./model
import ./reader
import ./samples { Sketch }

test "the drink machines share only the node where they end" {
  minimized = minimize(samples.drink_machines())
  expect minimized.group_of == [0, 1, 2, 3, 4, 5, 2]
  expect minimized.groups() == [[0], [1], [2, 6], [3], [4], [5]]
  expect minimized.graph.nodes[5]
    == Node<Text, Text> { tag: "paid", moves: [Move<Text> { label: "coffee", to: 2 }] }
}

test "a loop is merged with its unrolled copies, and repeated edges become one" {
  graph = Graph<Text, Text>.of(
    ["on", "off", "on", "off"],
    [
      (0, "flip", 1),
      (0, "flip", 1),
      (0, "flip", 3),
      (1, "flip", 2),
      (2, "flip", 3),
      (3, "flip", 0),
    ],
  )
  minimized = minimize(graph)
  expect minimized.group_of == [0, 1, 0, 1]
  expect minimized.graph == Graph<Text, Text>.of(["on", "off"], [(0, "flip", 1), (1, "flip", 0)])
}

test "a group's moves are in the order of its first member's" {
  graph = Graph<Text, Text>.of(
    ["start", "start", "won", "lost", "lost"],
    [(0, "b", 4), (0, "a", 2), (0, "b", 3), (0, "a", 3), (1, "a", 2), (1, "a", 4), (1, "b", 3)],
  )
  expect minimize(graph).graph
    == Graph<Text, Text>.of(["start", "won", "lost"], [(0, "b", 2), (0, "a", 1), (0, "a", 2)])
}

test "a minimal graph comes back unchanged, however its moves are ordered" {
  graph =
    Graph<Text, Text>.of(["c", "b", "a"], [(0, "y", 2), (0, "z", 0), (0, "x", 1), (2, "x", 0)])
  expect minimize(graph).graph == graph
}

test "an empty graph stays empty" {
  minimized = minimize(Graph<Text, Text>.new())
  expect minimized.graph.nodes.is_empty() and minimized.group_of.is_empty()
  expect minimized.groups().is_empty()
}

type Light = red | green | blinking(Int)
data Signal { name: Text, is_urgent: Bool }

test "tags and labels can be the caller's own types" {
  go = Signal { name: "go", is_urgent: false }
  rush = Signal { name: "go", is_urgent: true }
  graph =
    Graph<Light, Signal>.of([:red, :red, :red, :green], [(0, go, 3), (1, rush, 3), (2, go, 3)])
  expect minimize(graph).group_of == [0, 1, 0, 2]
}

test "a difference is explained and printed in the caller's own types" {
  rush = Signal { name: "go", is_urgent: true }
  graph =
    Graph<Light, Signal>.of([:red, :red, :blinking(1), :blinking(2)], [(0, rush, 2), (1, rush, 3)])
  test = minimize(graph).distinguish(0, 1) else panic("they blink differently")
  expect test.checks == [Check<Light, Signal>.has_tag(:blinking(1)), :some_move(rush, [0])]
  expect "{test}" == `after some "Signal { name: \"go\", is_urgent: true }" (tag is "blinking(1)")`
  expect test.is_passed_by(graph, 0) and not test.is_passed_by(graph, 1)
}

test "texts and the caller's own types are treated just as numbers are" (sketch: Sketch, seed: u8) {
  graph = each(sketch.graph(), samples.near_copies(seed))
  expect_same_as_numbers<Text, Text>(graph, ["", " "], ["a", "A", "a\0"])
  expect_same_as_numbers<Light, Signal>(
    graph,
    [:blinking(0), :blinking(1)],
    [
      Signal { name: "go", is_urgent: false },
      Signal { name: "go", is_urgent: true },
      Signal { name: "stop", is_urgent: true },
    ],
  )
}

fn expect_same_as_numbers<Tag: Key + Copy + Owned + Shown, Label: Key + Copy + Owned + Shown>(
  numbered: Graph<Int, Int>,
  tags: [Tag],
  labels: [Label],
) {
  graph = samples.with_values(numbered, tags, labels)
  (minimized, expected) = (minimize(graph), minimize(numbered))
  expect minimized.group_of == expected.group_of
  expect minimized.graph == samples.with_values(expected.graph, tags, labels)
  for other, depth in model.parting_depths(graph)[0] {
    found = minimized.distinguish(0, other)
    expect found.map(test => model.depth_of(test)) == depth
    test = found else continue
    passes = model.passing_nodes(test, graph)
    expect passes[0] and not passes[other]
    expect test.is_passed_by(graph, 0) and not test.is_passed_by(graph, other)
    expect reader.read_back("{test}") == reader.meaning_of(test)
  }
}

fn expect_right(graph: Graph<Int, Int>) {
  minimized = minimize(graph)
  for a, depths in model.parting_depths(graph) {
    for b, depth in depths {
      expect (minimized.group_of[a] == minimized.group_of[b]) == (depth is none)
    }
  }

  for number, node in graph.nodes {
    group = minimized.graph.nodes[minimized.group_of[number]]
    expect group.tag == node.tag
    expect group.moves.map(move => (move.label, move.to)).sorted()
      == Set.of(node.moves.map(move => (move.label, minimized.group_of[move.to]))).keys().sorted()
  }

  for group, members in minimized.groups() {
    var moves = List<Move<Int>>()
    for move in graph.nodes[members[0]].moves {
      moves.push_unique(Move<Int> { label: move.label, to: minimized.group_of[move.to] })
    }

    expect minimized.graph.nodes[group].moves == moves and members.is_sorted()
  }

  // Nothing more can be merged, in the model's view or by a second pass.
  for a, depths in model.parting_depths(minimized.graph) {
    for b, depth in depths { expect (depth is none) == (a == b) }
  }

  expect minimize(minimized.graph).graph == minimized.graph
  expect minimized.groups().map(members => members[0]).is_sorted()
}

test "a generated graph agrees with the model" (sketch: Sketch) { expect_right(sketch.graph()) }

test "every tiny graph agrees with the model" {
  for number in 0..samples.tiny_count { expect_right(samples.tiny(number)) }
}

test "near copies of a graph agree with the model" {
  for seed in 0..300 { expect_right(samples.near_copies(seed)) }
}
