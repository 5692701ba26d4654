import ./agreement { expect_pairs_agree }
import ./bisim { Graph, minimize }
import ./model
import ./samples { Bit, CheckSketch, Form, Sketch }
import ./test/shapes { add_skippable_steps, skippable_chain, untagged }

// The lines of the test for two nodes, once it's been run on them both.
fn explanation(graph: Graph<Text, Text>, hiding: [Text], passer: Int, failer: Int) -> List<Text> {
  test = minimize(graph, hiding).distinguish(passer, failer) else return []
  expect test.is_passed_by(graph, passer) and not test.is_passed_by(graph, failer)
  "{test}".lines().map(line => Text(line))
}

test "logging isn't seen if it's hidden, and an empty list hides nothing" {
  graph = untagged(7, [(0, "pay", 1), (1, "ship", 2), (3, "pay", 4), (4, "log", 5), (5, "ship", 6)])
  minimized = minimize(graph, hiding: ["log"])
  expect minimized.group_of == [0, 1, 2, 0, 1, 1, 2]
  expect minimized.graph == untagged(3, [(0, "pay", 1), (1, "ship", 2)])
  expect minimized.distinguish(0, 3) is none
  expect minimize(graph, hiding: []).group_of == [0, 1, 2, 3, 4, 1, 2]
  expect explanation(graph, [], 0, 3) == [`after some "pay" (can "ship")`]
}

test "silently losing a choice is seen" {
  graph = samples.timeouts()
  minimized = minimize(graph, hiding: ["timeout"])
  expect minimized.group_of == [0, 1, 2, 3] and minimized.graph == graph
  expect explanation(graph, ["timeout"], 2, 0)
    == [`after some wait (cannot "cancel")`, `hiding: "timeout"`]
}

test "a hidden move that changes the tag is seen, but its label isn't" {
  hiding: List<Text> = ["sync", "auto", "sync"]
  var graph = Graph<Text, Text>.of(
    ["new", "approved", "sent", "new"],
    [(0, "auto", 1), (1, "auto", 2), (3, "sync", 1)],
  )
  minimized = minimize(graph, hiding)
  expect minimized.group_of == [0, 1, 2, 0] and minimized.hidden == ["sync", "auto"]
  expect minimized.graph
    == Graph<Text, Text>.of(["new", "approved", "sent"], [(0, "auto", 1), (1, "auto", 2)])
  graph.add_edge(3, "auto", 2)
  expect minimize(graph, hiding).group_of == [0, 1, 2, 3]
  expect explanation(graph, hiding, 3, 0)
    == [`after some hidden (tag is "sent")`, `hiding: "sync", "auto"`]
}

test "a silent loop is never seen" {
  graph =
    untagged(5, [(0, "retry", 1), (1, "retry", 0), (1, "send", 2), (3, "send", 2), (4, "retry", 4)])
  minimized = minimize(graph, hiding: ["retry"])
  expect minimized.group_of == [0, 0, 1, 0, 1]
  expect minimized.graph == untagged(2, [(0, "send", 1)])
}

test "a group has the moves of all its members, in their order" {
  graph =
    untagged(5, [(0, "a", 1), (1, "log", 2), (1, "b", 3), (2, "c", 3), (4, "a", 2), (4, "a", 1)])
  minimized = minimize(graph, hiding: ["log"])
  expect minimized.group_of == [0, 1, 2, 3, 0]
  expect minimized.graph
    == untagged(4, [(0, "a", 1), (0, "a", 2), (1, "log", 2), (1, "b", 3), (2, "c", 3)])
  expect minimize(minimized.graph, hiding: ["log"]).graph == minimized.graph
}

test "a label that no edge has only adds a line to the text" {
  graph = samples.drink_machines()
  expect minimize(graph, hiding: ["log"]).graph == minimize(graph).graph
  expect explanation(graph, ["log"], 0, 3) == explanation(graph, [], 0, 3) + [`hiding: "log"`]
}

test "an empty graph stays empty when a label is hidden" {
  minimized = minimize(untagged(0), hiding: ["log"])
  expect minimized.graph.nodes.is_empty() and minimized.group_of.is_empty()
}

fn expect_right<Tag: Key + Copy + Owned + Shown, Label: Key + Copy + Owned + Shown>(
  graph: Graph<Tag, Label>,
  hiding: [Label],
) {
  minimized = minimize(graph, hiding)
  expect minimized.groups().map(members => members[0]).is_sorted()
  expect minimized.graph == model.folded(graph, hiding, minimized.groups())
  expect minimize(minimized.graph, hiding).graph == minimized.graph
  expect_pairs_agree(minimized, graph, hiding)
}

test "with labels hidden, a generated graph agrees with the model" (sketch: Sketch, other: Bit) {
  expect_right<Int, Int>(sketch.graph(), [other, 0])
}

test "with its label hidden, every tiny graph agrees with the model" {
  for number in 0..samples.tiny_count { expect_right<Int, Int>(samples.tiny(number), [0]) }
}

test "a workflow with many silent runs agrees with the model" (seed: u16) {
  graph = samples.silent_runs(seed, 14)
  expect_right<Text, Text>(samples.with_values(graph, ["a", "b"], ["w", "x", "y", "z"]), ["w", "x"])
}

test "a test that hides the same labels gives a node and its group the same answer" (
  seed: u16,
  checks: List<(CheckSketch, Form)>,
) {
  graph = samples.silent_runs(seed, 14)
  minimized = minimize(graph, hiding: [0])
  test = samples.hiding_test_of<Int>(checks, [0, 1], [0])
  for node, group in minimized.group_of {
    expect test.is_passed_by(graph, node) == test.is_passed_by(minimized.graph, group)
  }
}

test "a chain of skippable steps is explained by plain nesting" {
  expect explanation(skippable_chain(6), ["log"], 0, 1) == [
    `after some "a" (after some "a" (after some "a" (after some "a" (can "a"))))`,
    `hiding: "log"`,
  ]
  expect explanation(skippable_chain(6), ["log"], 1, 0) == [
    `after every "a" (after every "a" (after every "a" (after every "a" (cannot "a"))))`,
    `hiding: "log"`,
  ]
}

// A step has a label from 2 to 4, and is skipped by label 0 or 1.
type Link = (Bit, Bit, Bit)

test "any two nodes of a skippable chain get a test with one check for each level" (
  links: [Link; 12],
  has_last_move: Bool,
  seed: u16,
) {
  var chain = samples.blank(links.size + 1)
  steps = links.map(((first, second, skip)) => (2 + first + second, Int(skip)))
  add_skippable_steps<Int>(edit chain, 0, steps)
  if has_last_move { chain.add_edge(links.size, 5, links.size) }
  graph = samples.shuffled(seed, chain)
  minimized = minimize(graph, hiding: [0, 1])
  for a, depths in model.parting_depths(model.as_seen(graph, [0, 1])) {
    for b, depth in depths {
      test = minimized.distinguish(a, b) else continue
      expect test.checks.size == depth and test.checks.all(check => check.parts().size <= 1)
      expect "{test}".size <= 20 * (test.checks.size + 1)
      expect test.is_passed_by(graph, a) and not test.is_passed_by(graph, b)
    }
  }
}
