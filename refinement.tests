import ./model
import ./samples { Sketch }

fn expect_models_rounds(graph: Graph<Int, Int>) {
  history = refine(graph)
  for a, depths in model.parting_depths(graph) {
    for b, depth in depths { expect history.parting_round(a, b) == depth }
  }
}

test "nodes part in the model's round, in a generated graph" (sketch: Sketch) {
  expect_models_rounds(sketch.graph())
}

test "nodes part in the model's round, in every tiny graph" {
  for number in 0..samples.tiny_count { expect_models_rounds(samples.tiny(number)) }
}

test "nodes part in the model's round, in near copies of a graph" {
  for seed in 0..300 { expect_models_rounds(samples.near_copies(seed)) }
}

test "a node with moves into both sides of a split parts from those with moves into one" {
  // Nodes 3 and 4 part in round 1, which leaves nodes 0, 1 and 2 to be split three ways.
  history = refine(
    Graph<Int, Int>.of([0, 0, 0, 1, 1], [(0, 0, 3), (1, 0, 4), (2, 0, 3), (2, 0, 4), (4, 1, 4)])
  )
  expect [(0, 1), (0, 2), (1, 2)].all(((a, b)) => history.parting_round(a, b) == 2)
}

test "a long chain with a hub takes a round for each node, but not quadratic time" {
  size = 50_000
  var graph = samples.chain(size)
  hubs = [graph.add_node(1), graph.add_node(1)]
  for node in 0..size {
    for hub in hubs { graph.add_edge(hub, 0, node) }
  }

  history = refine(graph)
  expect history.parting_round(0, 1) == size - 1
  expect history.parting_round(hubs[0], hubs[1]) is none
}
