test "a node's span has the edges that enter it, with their labels numbered" {
  graph = Graph<Int, Text>.of([0, 0, 0], [(0, "b", 2), (1, "a", 0), (2, "b", 2)])
  (found, labels) = index(graph)
  expect labels == ["b", "a"]
  expect [found.span(0), found.span(1), found.span(2)] == [(0, 1), (1, 1), (1, 3)]
  expect found.edges.map(edge => (edge.from, edge.label, edge.to))
    == [(1, 1, 0), (0, 0, 2), (2, 0, 2)]
}
