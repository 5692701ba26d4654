import ./model
import ./samples { Sketch }

fn expect_blocks_are_groups(block_of: [Size], graph: Graph<Int, Int>, hidden: [Int]) {
  for a, depths in model.parting_depths(model.as_seen(graph, hidden)) {
    for b, depth in depths { expect (block_of[a] == block_of[b]) == (depth is none) }
  }
}

test "few blocks are split without a pause, until they're just the nodes that behave alike" (
  sketch: Sketch,
  seed: u16,
) {
  graph = each(sketch.graph(), samples.silent_runs(seed, 14), samples.stages(seed, 14))
  hidden: List<Int> = each([0], [0, 1])
  var splitter = Splitter<Int, Int>.new(graph, Hiding<Int>.of(hidden))
  block_of = splitter.advance(Allowance.of(0)) else panic("it paused")
  expect_blocks_are_groups(block_of, graph, hidden)
}

test "with many labels the splitting pauses, and then carries on to the same blocks" (seed: u16) {
  var graph = samples.silent_runs(seed, 14)
  for label in 0..=few_actions { graph.add_edge(label % 2, label + 4, label) }
  var splitter = Splitter<Int, Int>.new(graph, Hiding<Int>.of([0, 1]))
  expect splitter.advance(Allowance.of(0)) is none
  for work in 1..1000 {
    block_of = splitter.advance(Allowance.of(work)) else continue
    expect_blocks_are_groups(block_of, graph, [0, 1])
    return
  }

  panic("it never finished")
}

test "a long chain comes apart in linear time" {
  size = 2000
  var splitter = Splitter<Int, Int>.new(samples.chain(size), Hiding<Int>.of([1]))
  expect splitter.advance(Allowance.of(10 * size)).map(block_of => Set.of(block_of).size) == size
}
