import ./samples { Bit, Pick }

test "a graph keeps its nodes and edges in the order that they were added" {
  var graph = Graph<Text, Text>.new()
  shut = graph.add_node("shut")
  open = graph.add_node("open")
  graph.add_edge(shut, "push", open)
  graph.add_edge(shut, "knock", shut)
  expect (shut, open) == (0, 1) and graph.edge_count() == 2
  expect graph.nodes[shut].moves == [Move { label: "push", to: 1 }, Move { label: "knock", to: 0 }]
  expect graph == Graph<Text, Text>.of(["shut", "open"], [(0, "push", 1), (0, "knock", 0)])
}

test "an edge from or to a missing node is refused" {
  var graph = Graph<Text, Text>.of(["only"], [])
  node = each(-1, 1, Int.max_value(), Int.min_value())
  expect graph.add_edge(node, "go", 0) fails UnknownNode { node }
  expect graph.add_edge(0, "go", node) fails UnknownNode { node }
  expect graph.edge_count() == 0
  expect Graph<Text, Text>.of(["only"], [(0, "go", node)]) fails UnknownNode { node }
  expect "{UnknownNode { node }}" == "the graph has no node {node}"
}

test "a graph can be made from whole nodes, unless an edge dangles" {
  graph = Graph<Text, Text>.of(["a", "b"], [(0, "go", 1)])
  expect Graph.of_nodes(graph.nodes) == graph
  expect Graph.of_nodes(copy graph.nodes[..1]) fails UnknownNode { node: 1 }
}

test "a whole graph keeps its edges' order and repeats" (picks: List<(Pick, Bit, Pick)>) {
  edges = picks.map(((from, label, to)) => (Int(from % 3), Int(label), Int(to % 3)))
  graph = Graph<Int, Int>.of([0, 0, 0], edges)
  expect graph.edge_count() == edges.size
  for number, node in graph.nodes {
    expect node.moves.map(move => (number, move.label, Int(move.to)))
      == edges.filter(edge => edge.0 == number)
  }
}
