// Graphs and tests that the other test files share.

import random

import ./graphs { Graph, Move, Node }
import ./logic { Check, Test }

// Few tags, labels and nodes, so that generated nodes often behave alike.
pub type Bit = Int where 0 <= it <= 1
pub type Pick = Int where 0 <= it < 12

pub data Sketch { tags: List<Bit>, edges: List<(Pick, Bit, Pick)> }

// The graph always has a node.
pub fn Sketch.graph(self) -> Graph<Int, Int> {
  var graph = Graph<Int, Int>.new()
  _ = graph.add_node(0)
  for tag in @tags { _ = graph.add_node(tag) }
  size = graph.nodes.size
  for (from, label, to) in @edges { graph.add_edge(from % size, label, to % size) }
  graph
}

// The same graph, with each tag and label replaced by the one at that position.
pub fn with_values<Tag: Key + Copy + Owned, Label: Key + Copy + Owned>(
  graph: Graph<Int, Int>,
  tags: [Tag],
  labels: [Label],
) -> Graph<Tag, Label> {
  Graph.of_nodes(graph.nodes.map(node => Node<Tag, Label> {
    tag: tags[node.tag],
    moves: node.moves.map(move => Move<Label> { label: labels[move.label], to: move.to }),
  }))
}

pub data CheckSketch { is_some: Bool, label: Bit, parts: List<Pick> }

// Each part is counted back from its check, so that the last check reaches many of the others. Two
// names serve as both the tags and the labels.
pub fn test_of<T: Key + Copy + Owned>(sketches: [CheckSketch], names: [T]) -> Test<T, T> {
  var checks: List<Check<T, T>> = [:has_tag(names[0]), :has_tag(names[1])]
  for sketch in sketches {
    parts: List<Size> = sketch.parts.map(back => checks.size - 1 - back % checks.size)
    checks.push(
      if sketch.is_some {
        :some_move(names[sketch.label], parts)
      } else {
        :every_move(names[sketch.label], parts)
      }
    )
  }

  Test.of(checks) else panic("each part comes before its check")
}

// Node 0 takes a coin and then offers a choice. Node 3 makes the choice itself as it takes the
// coin.
pub fn drink_machines() -> Graph<Text, Text> {
  Graph<Text, Text>.of(
    ["idle", "paid", "served", "idle", "paid", "paid", "served"],
    [
      (0, "coin", 1),
      (1, "tea", 2),
      (1, "coffee", 2),
      (3, "coin", 4),
      (3, "coin", 5),
      (4, "tea", 6),
      (5, "coffee", 6),
    ],
  )
}

pub type Form = as_it_is | of_waits | of_hidden_steps

// The same, with some of the checks made to ask about waits or hidden steps.
pub fn hiding_test_of<T: Key + Copy + Owned>(
  sketches: [(CheckSketch, Form)],
  names: [T],
  hiding: [Bit],
) -> Test<T, T> {
  var checks = copy test_of(sketches.map(sketch => sketch.0), names).checks
  for at, (sketch, form) in sketches {
    parts = copy checks[at + 2].parts()
    checks[at + 2] = match form {
      :as_it_is => continue
      :of_waits => if sketch.is_some { :some_wait(parts) } else { :every_wait(parts) }
      :of_hidden_steps => if sketch.is_some { :some_hidden(parts) } else { :every_hidden(parts) }
    }
  }

  Test.of(checks, hiding.map(at => names[at])) else panic("each part comes before its check")
}

// Nodes 0 and 2 can both ship or cancel, but node 2 has to time out first, and then can't cancel.
pub fn timeouts() -> Graph<Text, Text> {
  Graph<Text, Text>.of(
    ["s", "s", "s", "s"],
    [(0, "ship", 1), (0, "cancel", 1), (2, "cancel", 1), (2, "timeout", 3), (3, "ship", 1)],
  )
}

// Nodes that all have the tag 0, and no moves yet.
pub fn blank(size: Size) -> Graph<Int, Int> { Graph<Int, Int>.of(List.filled(size, 0), []) }

// Each node but the last has a move to the next.
pub fn chain(size: Size) -> Graph<Int, Int> {
  Graph<Int, Int>.of(List.filled(size, 0), List.filled_by(size - 1, node => (node, 0, node + 1)))
}

// Every graph of three nodes with one label and up to two tags has a number below this.
pub const tiny_count = 1 << 11

pub fn tiny(number: Size) -> Graph<Int, Int> {
  var graph = Graph<Int, Int>.of([0, (number >> 9) & 1, (number >> 10) & 1], [])
  for bit in 0..9 {
    if ((number >> bit) & 1) == 1 { graph.add_edge(bit / 3, 0, bit % 3) }
  }

  graph
}

// Three copies of a random graph, whose edges lead into any copy, and then a few stray edges. So
// many nodes behave alike, and others take many moves to tell apart, which is rare in a random
// graph.
pub fn near_copies(seed: Int) -> Graph<Int, Int> {
  var rng = random.new(seed)
  size = rng.between(2, 12)
  label_count = rng.between(1, 3)
  tags = List.filled_by(size, _ => Int(rng.chance(0.2)))
  var graph = Graph<Int, Int>.of(tags.repeat(3), [])
  for _ in 0..rng.between(size, 3 * size) {
    (from, label, to) = (rng.below(size), rng.below(label_count), rng.below(size))
    for layer in 0..3 {
      for _ in 0..rng.between(1, 2) {
        graph.add_edge(from + layer * size, label, to + rng.below(3) * size)
      }
    }
  }

  for _ in 0..rng.below(3) { graph.add_edge(rng.below(3 * size), 0, rng.below(3 * size)) }
  graph
}

// A workflow whose labels 0 and 1 are meant to be hidden. They mostly lead a little way on, so they
// make long runs and a few loops. The other moves go to few places, so many nodes behave alike.
pub fn silent_runs(seed: Int, size: Size) -> Graph<Int, Int> {
  var rng = random.new(seed)
  var graph = Graph<Int, Int>.of(List.filled_by(size, _ => Int(rng.chance(0.05))), [])
  places = List.filled_by(rng.between(1, 4), _ => rng.below(size))
  for from in 0..size {
    for _ in 0..Int(rng.chance(0.8)) + Int(rng.chance(0.3)) {
      to = if rng.chance(0.1) { from - rng.below(3) } else { from + rng.between(1, 2) }
      if graph.has(to) { graph.add_edge(from, rng.below(2), to) }
    }

    if rng.chance(0.4) {
      graph.add_edge(from, rng.between(2, 3), places[rng.below(places.size)])
    }
  }

  shuffled(seed, graph)
}

// A few stages, each with a move to the next and often a silent one too, and some stray moves.
// Labels 0 and 1 are meant to be hidden. Many of the stages take several steps to tell apart.
pub fn stages(seed: Int, size: Size) -> Graph<Int, Int> {
  var rng = random.new(seed)
  var graph = Graph<Int, Int>.of(List.filled_by(size, _ => Int(rng.chance(0.05))), [])
  label_count = rng.between(1, 3)
  for from in 0..size - 1 {
    graph.add_edge(from, 2 + rng.below(label_count), from + 1)
    if rng.chance(0.8) { graph.add_edge(from, rng.below(2), from + 1) }
    if rng.chance(0.1) {
      graph.add_edge(from, rng.below(2 + label_count), rng.below(size))
    }
  }

  graph
}

// Layers of copies of a graph's nodes, which behave as the originals do with label 0 hidden. A copy
// has all of its original's moves, or else some of them and silent ones to copies in lower layers.
// Its moves lead into any layer that's within reach.
pub fn inflated(seed: Int, graph: Graph<Int, Int>, layer_count: Size) -> Graph<Int, Int> {
  var rng = random.new(seed)
  (size, reach) = (graph.nodes.size, rng.choice([2, 10, layer_count]) else panic("it has three"))
  whole_share = rng.choice([0.0, 0.1, 1.0]) else panic("it has three")
  Graph.of_nodes(List.filled_by(size * layer_count, number => {
    (node, layer) = (graph.nodes[number % size], number / size)
    (lowest, highest) = (max(layer - reach, 0), min(layer + reach, layer_count - 1))
    is_whole = layer == 0 or rng.chance(whole_share)
    var moves = List<Move<Int>>()
    for move in node.moves {
      if not is_whole and rng.chance(0.5) { continue }
      for _ in 0..rng.between(1, 2) {
        moves.push(Move { label: move.label, to: move.to + size * rng.between(lowest, highest) })
      }
    }

    if layer > 0 {
      for _ in 0..rng.between(Int(not is_whole), 2) {
        moves.push(Move { label: 0, to: number % size + size * rng.between(lowest, layer - 1) })
      }
    }

    rng.shuffle(edit moves)
    Node { tag: node.tag, moves }
  }))
}

// Node 0 has a move to each of many spokes, and node 1 has one to all but the middle spoke. The
// spokes differ only by a tag that's this many moves further on.
pub fn hubs(spoke_count: Size, distance: Size) -> Graph<Int, Int> {
  var graph = Graph<Int, Int>.of([0, 0], [])
  for number in 0..spoke_count {
    var spoke = graph.add_node(number + 1)
    for _ in 0..distance {
      before = graph.add_node(0)
      graph.add_edge(before, 1, spoke)
      spoke = before
    }

    graph.add_edge(0, 0, spoke)
    if number != spoke_count / 2 { graph.add_edge(1, 0, spoke) }
  }

  graph
}

// Node 0 can set a timer to any count below this size, and node 1 to any but the middle one. A
// timer ticks down until it's at zero.
pub fn timers(size: Size) -> Graph<Int, Int> {
  var graph = Graph<Int, Int>.of([0, 0], [])
  for count in 0..size {
    timer = graph.add_node(0)
    if count > 0 { graph.add_edge(timer, 1, timer - 1) }
    graph.add_edge(0, 0, timer)
    if count != size / 2 { graph.add_edge(1, 0, timer) }
  }

  graph
}

// Two versions of a workflow whose steps each lead to a few of the next ten. They start at nodes 0
// and 1, and only the second has a move from its last step.
pub fn versions(seed: Int, size: Size) -> Graph<Int, Int> {
  var graph = blank(2 * size), rng = random.new(seed)
  for from in 0..size - 1 {
    for _ in 0..3 {
      to = min(from + rng.between(1, 10), size - 1)
      for version in 0..2 { graph.add_edge(2 * from + version, 0, 2 * to + version) }
    }
  }

  graph.add_edge(2 * size - 1, 1, 2 * size - 1)
  graph
}

// The same graph with each node's moves in a random order, and its nodes too, apart from 0 and 1.
pub fn shuffled(seed: Int, graph: Graph<Int, Int>) -> Graph<Int, Int> {
  var numbers = List<Size>.filled_by(graph.nodes.size, node => node), rng = random.new(seed)
  rng.shuffle(edit numbers[2..])
  var nodes = copy graph.nodes
  for number, node in graph.nodes {
    var moves = node.moves.map(move => Move<Int> { label: move.label, to: numbers[move.to] })
    rng.shuffle(edit moves)
    nodes[numbers[number]] = Node<Int, Int> { tag: node.tag, moves }
  }

  Graph.of_nodes(nodes)
}

// Layers in which each node has this many moves to random nodes of the next. Only the last has
// tags.
pub fn random_layers(seed: Int, width: Size, depth: Size, move_count: Size) -> Graph<Int, Int> {
  var graph = blank(width * depth), rng = random.new(seed)
  for end in 0..width { _ = graph.add_node(end + 1) }
  for from in 0..width * depth {
    for _ in 0..move_count {
      graph.add_edge(from, 0, (from / width + 1) * width + rng.below(width))
    }
  }

  graph
}

// Node 1 can hand over to a specialist in any one job. Node 0 can too, or to node 2, which does
// them all. The specialists are the last nodes, and a job differs from the others two moves on.
pub fn specialists(job_count: Size) -> Graph<Int, Int> {
  var graph = Graph<Int, Int>.of([0, 0, 0], [(0, 0, 2)]), jobs = List<Size>()
  for number in 0..job_count {
    (job, started, done) = (graph.add_node(0), graph.add_node(0), graph.add_node(number + 1))
    graph.add_edge(job, 0, started)
    graph.add_edge(started, 0, done)
    graph.add_edge(2, 0, job)
    jobs.push(job)
  }

  for job in jobs {
    specialist = graph.add_node(0)
    graph.add_edge(specialist, 0, job)
    for from in 0..2 { graph.add_edge(from, 0, specialist) }
  }

  graph
}
