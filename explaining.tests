import random

import ./agreement { expect_pairs_agree }
import ./bisim { UnknownNode, minimize }
import ./model
import ./samples { Sketch }

fn drinks_test(passer: Int, failer: Int) -> Text {
  test = minimize(samples.drink_machines()).distinguish(passer, failer) else return "merged"
  "{test}"
}

expect drinks_test(0, 1) == `tag is "idle"`
expect drinks_test(1, 4) == `can "coffee"`
expect drinks_test(4, 1) == `cannot "coffee"`
expect drinks_test(0, 3) == `after every "coin" (can "coffee")`
expect drinks_test(3, 0) == `after some "coin" (cannot "coffee")`
expect drinks_test(2, 6) == "merged" and drinks_test(3, 3) == "merged"

test "a missing node is refused, and isn't taken to be merged" {
  node = each(-1, 7)
  expect drinks_test(node, 0) fails UnknownNode { node }
  expect drinks_test(0, node) fails UnknownNode { node }
  expect drinks_test(node, node) fails UnknownNode { node }
}

fn expect_right_tests(graph: Graph<Int, Int>) { expect_pairs_agree(minimize(graph), graph, []) }

test "each test is right and as shallow as can be, in a generated graph" (sketch: Sketch) {
  expect_right_tests(sketch.graph())
}

test "each test is right and as shallow as can be, in every tiny graph" {
  for number in 0..samples.tiny_count { expect_right_tests(samples.tiny(number)) }
}

test "each test is right and as shallow as can be, in near copies of a graph" {
  for seed in 0..100 { expect_right_tests(samples.near_copies(seed)) }
}

test "the start of a long chain takes a test as deep as the chain" {
  size = 30_000
  graph = samples.chain(size)
  test = minimize(graph).distinguish(0, 1) else panic("one of them can go further")
  expect test.checks.size == size - 1
  expect test.is_passed_by(graph, 0) and not test.is_passed_by(graph, 1)
}

test "a chain whose steps can be skipped has very many paths, and a test of its own size" {
  size = 400
  var graph = samples.chain(size)
  for node in 0..size - 2 { graph.add_edge(node, 0, node + 2) }
  test = minimize(graph).distinguish(0, 1) else panic("one of them can go further")
  expect test.checks.size < size and "{test}".size < 60 * size
  expect test.is_passed_by(graph, 0) and not test.is_passed_by(graph, 1)
}

test "a node with very many edges gets a test that's quick to build and to run" {
  size = 30_000
  distance = each(0, 2)
  graph = samples.hubs(size, distance)
  minimized = minimize(graph)
  for (passer, failer) in [(0, 1), (1, 0)] {
    test = minimized.distinguish(passer, failer) else panic("one of them lacks a move")
    expect test.checks.size <= (distance + 1) * size and "{test}".size < 60 * test.checks.size
    expect test.is_passed_by(graph, passer) and not test.is_passed_by(graph, failer)
  }
}

// Layers of nodes with random moves into the next layer, and tags only on the last. The first nodes
// differ only at the far end, along more paths than could ever be listed.
fn layers(seed: Int, width: Size, depth: Size) -> Graph<Int, Int> {
  var rng = random.new(seed)
  var graph = samples.blank(width * depth)
  for end in 0..width { _ = graph.add_node(end + 1) }
  for layer in 0..depth {
    // Each node lacks a different move, so no two in a layer are merged.
    var lacked = List.filled_by(width, at => at)
    rng.shuffle(edit lacked)
    for from in 0..width {
      for to in 0..width {
        if to != lacked[from] {
          graph.add_edge(layer * width + from, 0, (layer + 1) * width + to)
        }
      }
    }
  }

  graph
}

test "densely joined layers get a test and a text that grow only with their depth" (seed: u16) {
  (width, depth) = (each(3, 6), 40)
  graph = layers(seed, width, depth)
  test = minimize(graph).distinguish(0, 1) else panic("each lacks a different move")
  expect model.depth_of(test) == depth
  expect test.checks.size <= (depth + 1) * width * (width - 1)
  expect "{test}".size < 60 * test.checks.sum(check => 1 + check.parts().size)
  expect test.is_passed_by(graph, 0) and not test.is_passed_by(graph, 1)
}
