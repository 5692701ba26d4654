import ./model
import ./samples { CheckSketch, Sketch }

fn text_test(take checks: List<Check<Text, Text>>) -> Test<Text, Text> {
  Test.of(checks) else panic("each part comes before its check")
}

fn passers(test: Test<Text, Text>) -> List<Int> {
  graph = samples.drink_machines()
  List.filled_by(graph.nodes.size, node => node).filter(node => test.is_passed_by(graph, node))
}

test "a check with no parts asks about the node's own tag or labels" {
  expect passers(text_test([:has_tag("idle")])) == [0, 3]
  expect passers(text_test([:some_move("tea", [])])) == [1, 4]
  expect passers(text_test([:every_move("tea", [])])) == [0, 2, 3, 5, 6]
}

test "some move has to pass all of the parts, and every move one of them" {
  drinks: List<Check<Text, Text>> = [:some_move("tea", []), :some_move("coffee", [])]
  expect passers(text_test(drinks + [:some_move("coin", [0, 1])])) == [0]
  expect passers(text_test(drinks + [:some_move("coin", [0])])) == [0, 3]
  expect passers(text_test(drinks + [:every_move("coin", [0])])) == [0, 1, 2, 4, 5, 6]
  expect passers(text_test(drinks + [:every_move("coin", [0, 1])])) == [0, 1, 2, 3, 4, 5, 6]
}

test "a test needs a check, and a part has to come before its check" {
  expect Test<Int, Int>.of([]) is none
  expect Test<Int, Int>.of([:some_move(0, [0])]) is none
  expect Test<Int, Int>.of([:has_tag(0), :every_move(0, [0, 2]), :has_tag(1)]) is none
}

test "a test can't be run on a missing node" {
  node = each(-1, 7)
  test = text_test([:has_tag("idle")])
  expect test.is_passed_by(samples.drink_machines(), node) fails UnknownNode { node }
}

test "the answers are the model's" (sketch: Sketch, checks: List<CheckSketch>) {
  graph = sketch.graph()
  test = samples.test_of<Int>(checks, [0, 1])
  for node, passes in model.passing_nodes(test, graph) {
    expect test.is_passed_by(graph, node) == passes
  }
}

test "a deep test with shared parts takes neither a deep stack nor exponential time" {
  depth = 100_000
  var checks: List<Check<Int, Int>> = [:has_tag(0)]
  for at in 0..depth { checks.push(:some_move(0, [at, at])) }
  test = Test.of(checks) else panic("each part comes before its check")
  graph = samples.chain(depth + 1)
  expect test.is_passed_by(graph, 0) and not test.is_passed_by(graph, 1)
}

test "a move can pass by one of several tags, or by another part" {
  leaves: List<Check<Text, Text>> = [
    :has_tag("idle"),
    :has_tag("broken"),
    :has_tag("served"),
    :some_move("tea", []),
  ]
  expect passers(text_test(leaves + [:every_move("coin", [0, 1, 2])])) == [1, 2, 4, 5, 6]
  expect passers(text_test(leaves + [:every_move("coin", [0, 3, 1, 2])])) == [0, 1, 2, 4, 5, 6]
  expect passers(text_test(leaves + [:every_move("tea", [0, 1, 2])])) == [0, 1, 2, 3, 4, 5, 6]
  expect passers(text_test(leaves + [:some_move("tea", [0, 1, 2])])) == []
}

test "very many tags are quick to run, in any order and beside a part that very many moves need" {
  size = 30_000
  var graph = Graph<Int, Int>.of([0], [])
  for number in reverse 0..size {
    graph.add_edge(0, 0, graph.add_node(number))
    graph.add_edge(0, 0, graph.add_node(-1))
  }

  var checks = List.filled_by(size, tag => Check<Int, Int>.has_tag(tag))
  checks.push(:every_move(0, []))
  checks.push(:every_move(0, List<Size>.filled_by(size + 1, part => part)))
  test = Test.of(checks) else panic("each part comes before its check")
  expect test.is_passed_by(graph, 0)
  stray = graph.add_node(-1)
  graph.add_edge(stray, 0, stray)
  graph.add_edge(0, 0, stray)
  expect not test.is_passed_by(graph, 0)
}

test "an answer about a tag or a label isn't kept, unless the node has many moves" {
  move_count = each(few_moves, few_moves + 1)
  graph =
    Graph<Int, Int>.of([0, 1], [(0, 0, 1)] + List.filled_by(move_count, label => (1, label, 1)))
  leaf = each<Check<Int, Int>>(:has_tag(1), :some_move(1, []), :every_move(-1, []))
  test = Test.of([leaf, :some_move(0, [0])]) else panic("each part comes before its check")
  var trial = Trial { check: 1, node: 0 }, ruled_out = Answers()
  is_quick = leaf is :has_tag(_) or move_count == few_moves
  expect test.advance(graph, Answers(), edit ruled_out, edit trial)
    == if is_quick { :answered(true) } else { :needs(0, 1) }
  expect test.is_passed_by(graph, 0)
}
