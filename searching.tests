import ./graphs { Graph, UnknownNode }
import ./logic { Check, Test }
import ./model
import ./samples { Bit, CheckSketch, Form, Sketch }

fn passers(take checks: List<Check<Text, Text>>, hiding: [Text]) -> List<Int> {
  test = Test.of(checks, hiding) else panic("each part comes before its check")
  graph = samples.timeouts()
  List.filled_by(graph.nodes.size, node => node).filter(node => test.is_passed_by(graph, node))
}

test "a step can start with silent moves" {
  expect passers([:some_move("ship", [])], ["timeout"]) == [0, 2, 3]
  expect passers([:some_move("ship", [])], []) == [0, 3]
}

test "a check that names a hidden label finds no step" {
  expect passers([:some_move("timeout", [])], ["timeout"]) == []
  expect passers([:every_move("timeout", [])], ["timeout"]) == [0, 1, 2, 3]
}

test "a wait is zero or more silent moves" {
  cancels: List<Check<Text, Text>> = [:some_move("cancel", []), :every_move("cancel", [])]
  expect passers(cancels + [:some_wait([1])], ["timeout"]) == [1, 2, 3]
  expect passers(cancels + [:every_wait([0])], ["timeout"]) == [0]
  expect passers(cancels + [:some_wait([1])], []) == [1, 3]
  expect passers(cancels + [:every_wait([0])], []) == [0, 2]
}

test "a hidden move is a step only if it changes the tag" {
  graph = Graph<Text, Text>.of(["a", "a", "b", "b"], [(0, "log", 1), (1, "auto", 2), (2, "log", 3)])
  test = Test<Text, Text>.of([:some_hidden([])], ["log", "auto"]) else panic("it has a check")
  expect List.filled_by(4, node => test.is_passed_by(graph, node)) == [true, true, false, false]
}

test "a test that hides labels can't be run on a missing node" {
  node = each(-1, 4)
  test = Test<Text, Text>.of([:some_move("ship", [])], ["timeout"]) else panic("it has a check")
  expect test.is_passed_by(samples.timeouts(), node) fails UnknownNode { node }
}

test "with labels hidden, the answers are the model's" (
  sketch: Sketch,
  seed: u8,
  checks: List<(CheckSketch, Form)>,
  hiding: List<Bit>,
) {
  graph = each(sketch.graph(), samples.near_copies(seed))
  test = samples.hiding_test_of<Int>(checks, [0, 1], hiding)
  for node, passes in model.passing_nodes(test, graph) {
    expect test.is_passed_by(graph, node) == passes
  }
}

// Each node of the first chain tries a dead end with loops before it finds the way on.
test "a check that's asked of every node of a silent chain doesn't walk it again for each" {
  size = 10_000
  var graph = Graph<Int, Int>.of(List.filled(2 * size + 1, 0), [(2 * size, 1, 0), (size - 1, 2, 0)])
  for node in 1..size {
    graph.add_edge(node - 1, 0, size)
    graph.add_edge(node - 1, 0, node)
    graph.add_edge(size + node - 1, 0, size + node)
    graph.add_edge(size + node, 0, size + node - 1)
  }

  test = Test<Int, Int>.of([:some_move(2, []), :every_move(2, []), :every_move(1, [0, 1])], [0])
    else panic("each part comes before its check")
  expect test.is_passed_by(graph, 2 * size)
}
