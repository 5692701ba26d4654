test "the check refuses a wrong tag, a lost move, an added move and a bad mapping" {
  graph = Graph<Int, Int>.of([0, 0, 1], [(0, 5, 2), (1, 5, 2)])
  small = Graph<Int, Int>.of([0, 1], [(0, 5, 1)])
  expect is_mirror(small, graph, [0, 0, 1])
  expect not is_mirror(Graph<Int, Int>.of([0, 0], [(0, 5, 1)]), graph, [0, 0, 1])
  expect not is_mirror(Graph<Int, Int>.of([0, 1], []), graph, [0, 0, 1])
  expect not is_mirror(Graph<Int, Int>.of([0, 1], [(0, 5, 1), (0, 6, 1)]), graph, [0, 0, 1])
  expect not is_mirror(small, graph, [0, 0]) and not is_mirror(small, graph, [0, 0, 2])
}
