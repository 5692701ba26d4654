// Minimizes large graphs that come down to few groups when "log" is hidden, and prints how long
// each takes. It panics on a wrong answer, and fails if one takes over 30 s or a gigabyte.

import random
import tasks { Limits }

import bisim { minimize }

import ./shapes { Workflow, interleaved_chains, link, pipeline, timer, untagged }

const gigabyte = 1_000_000_000

// Node 101a + b has a jobs in the first queue, and b in the second.
fn two_queues() -> Workflow {
  var graph = untagged(101 * 101)
  for node in 0..101 * 101 {
    link(edit graph, node, "in", node + 101)
    if node % 101 < 100 { link(edit graph, node, "log", node - 100) }
    if node % 101 > 0 {
      for label in ["out", "log"] { link(edit graph, node, label, node - 1) }
    }
  }

  graph
}

const stage_count = 48
const layer_count = 4166

// Each stage leads to the next by any of five labels, or silently. A node is a copy of a stage that
// has some of those moves, and silent ones to copies in lower layers. The lowest has them all. Two
// nodes with a move between them are seldom near each other in memory.
fn copied_stages(seed: Int, reach: Int) -> Workflow {
  var graph = untagged(stage_count * layer_count), rng = random.new(seed)
  var layers = List.filled_by(layer_count, layer => layer)
  rng.shuffle(edit layers)
  for height, layer in layers {
    for stage in 0..stage_count {
      from = layer * stage_count + stage
      for _ in 0..min(height, 2) {
        lower = layers[rng.between(max(height - reach, 0), height - 1)]
        graph.add_edge(from, "log", lower * stage_count + stage)
      }

      for label in ["a", "b", "c", "d", "e", "log"] {
        if stage + 1 < stage_count and (height == 0 or rng.chance(0.35)) {
          graph.add_edge(from, label, rng.below(layer_count) * stage_count + stage + 1)
        }
      }
    }
  }

  graph
}

fn measure(name: Str, graph: Workflow, group_of: fn(Int) -> Int) {
  start = Clock.monotonic()
  limits = Limits { cpu: :total(30s), memory: gigabyte }
  found = tasks.isolated(limits: limits, () => minimize(graph, hiding: ["log"]).group_of)
  Console.print("{name}: {graph.nodes.size} nodes, {(Clock.monotonic() - start).ms()} ms")
  for node in 0..graph.nodes.size {
    if found[node] != group_of(node) { panic("{name} has node {node} in the wrong group") }
  }
}

fn main() {
  measure("pipeline", pipeline(16), node => u32(node).count_ones())
  measure("two queues", two_queues(), node => node / 101 + node % 101)
  measure("timer", timer(86_400, 3600), node => node / 3600)
  for is_long_move_first in [true, false] {
    graph = interleaved_chains(200_000, is_long_move_first)
    measure("interleaved chains", graph, node => min(node, 2 - node % 2))
  }

  for seed, reach in [2, layer_count] {
    measure("copied stages", copied_stages(seed, reach), node => node % stage_count)
  }
}
