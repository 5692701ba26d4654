// Renames the labels of large results, and prints how long that takes beside minimizing. It panics
// on a wrong answer, or if renaming takes much longer.

import bisim { Minimized, minimize }

import ./shapes { Workflow, chain, chain_and_optional_steps, fading_choices, untagged }

type Result = Minimized<Text, Text>

const size = 200_000

// A table for the labels "e0", "e1" and so on.
fn names_by(name_at: fn(Int) -> Text) -> Map<Text, Text> {
  Map.of_pairs(List.filled_by(size, number => ("e{number}", name_at(number))))
}

fn measure(name: Str, graph: Workflow, hiding: [Text], names: Map<Text, Text>) -> Result {
  start = Clock.monotonic()
  minimized = minimize(graph, hiding)
  middle = Clock.monotonic()
  renamed = minimized.renamed(names)
  (minimizing, renaming) = (middle - start, Clock.monotonic() - middle)
  Console.print("{name}: minimize {minimizing.ms()} ms, rename {renaming.ms()} ms")
  if renaming > minimizing * 3 + 2s { panic("{name} is slow to rename") }
  renamed
}

fn expect_chain_of_do(renamed: Result) {
  if renamed.group_of != List<Size>.filled_by(size + 1, node => node) {
    panic("a chain's nodes all differ")
  }

  if renamed.graph != chain(size + 1, _ => "do") { panic("the chain has the wrong edges") }
  test = renamed.distinguish(size - 1, size) else panic("the last two nodes have no test")
  if "{test}" != `can "do"` { panic("the last two nodes have the wrong test") }
}

fn main() {
  (own_names, one_name) = (names_by(number => "job {number}"), names_by(_ => "do"))
  expect_chain_of_do(measure("chain", chain(size + 1, _ => "e1"), [], Map.of_pairs([("e1", "do")])))

  numbered = chain(size + 1, node => "e{node}")
  expect_chain_of_do(measure("many labels given one name", numbered, [], one_name))
  if measure("many labels", numbered, [], own_names).graph
      != chain(size + 1, node => "job {node}") {
    panic("the labels have the wrong names")
  }

  if measure("many hidden labels", untagged(1), own_names.keys(), own_names).hidden
      != own_names.values() {
    panic("the hidden labels have the wrong names")
  }

  fading = fading_choices(1000)
  if measure("fading choices", fading, ["log"], own_names).graph.nodes.size != 1001 {
    panic("each node has a job that the later ones lack")
  }

  shared_name = Map<Text, Text>.of_pairs([("e0", "e999")])
  if measure("two choices given one name", fading, ["log"], shared_name).group_of[..3]
      != [0, 0, 1] {
    panic("node 0 no longer has a job that node 1 lacks")
  }

  // Only the two ends are merged, as they were before.
  optional = chain_and_optional_steps(1_000_000, 100)
  steps = measure("optional steps", optional, ["log"], names_by(_ => "step"))
  if steps.group_of != List<Size>.filled_by(1_000_100, node => node) + [999_999] {
    panic("giving the optional steps one name changed the groups")
  }
}
