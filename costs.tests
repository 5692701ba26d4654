// Limits on time and memory. A test counts CPU time in steps, so these don't depend on the machine.

import random
import sim
import tasks { Limits }

import ./bisim { Check, Graph, Test, minimize }
import ./samples { blank }
import ./test/shapes {
  chain_and_optional_steps, interleaved_chains, pipeline, skippable_chain, timer,
}

// Tells groups 0 and 1 apart both ways, and runs each test on a node of each.
fn expect_runs_within(graph: Graph<Int, Int>, limits_for: fn(Test<Int, Int>) -> Limits) {
  minimized = minimize(graph)
  other = minimized.group_of.find(1) else panic("there are two groups")
  for (passer, failer) in [(0, other), (other, 0)] {
    test = minimized.distinguish(passer, failer) else panic("they're in different groups")
    limits = limits_for(test)
    expect tasks.isolated(limits: limits, () => test.is_passed_by(graph, passer))
    expect not tasks.isolated(limits: limits, () => test.is_passed_by(graph, failer))
  }
}

test "a test about a thousand timers runs in two megabytes" {
  expect_runs_within(samples.timers(1000), _ => Limits { memory: 2 << 20 })
}

type Shape = timers | hubs | versions

// Each of these graphs has a test that asks many of its checks of many of its nodes.
test "a run takes at most a byte for each check and node" (seed: u16) {
  graph = samples.shuffled(seed, match each(Shape.all) {
    :timers => samples.timers(300)
    :hubs => samples.hubs(200, 1)
    :versions => samples.versions(seed, 800)
  })

  expect_runs_within(graph, test => Limits {
    memory: (64 << 10) + test.checks.size * graph.nodes.size,
  })
}

test "a test about a few densely joined layers is quick to run" {
  expect_runs_within(samples.random_layers(0, 80, 6, 40), _ => Limits { cpu: :total(400ms) })
}

type Width = Int where 30 <= it <= 60

// A check is only asked of one layer. It can look at each of that layer's edges, and ask each of
// its parts about each node of the next, but it mustn't multiply the two.
test "a run's time doesn't multiply a check's parts by the edges" (seed: u16, width: Width) {
  move_count = each(width / 2, 2 * width)
  expect_runs_within(samples.random_layers(seed, width, 5, move_count), test => {
    work = test.checks.sum(check => width * move_count + check.parts().size * width)
    Limits { cpu: :total(2ms + 1us * (work / 50)) }
  })
}

fn expect_builds_within(graph: Graph<Int, Int>, limits: Limits) {
  minimized = minimize(graph)
  for (passer, failer) in [(0, 1), (1, 0)] {
    test = tasks.isolated(limits: limits, () => minimized.distinguish(passer, failer))
      else panic("nodes 0 and 1 differ")
    expect test.is_passed_by(graph, passer) and not test.is_passed_by(graph, failer)
  }
}

test "a node with very many edges is quickly told from very many others" {
  expect_builds_within(samples.specialists(2000), Limits { cpu: :total(100ms) })
}

// What sets a specialist apart from node 2, in an earlier round than its job does.
type Quirk = own_label | own_tag | own_label_further_on

test "a wide node is told from narrow ones in linear time, however they differ" (
  quirks: [Quirk?; 3],
  has_many_labels: Bool,
  seed: u16,
) {
  job_count = 500
  var graph = samples.specialists(job_count), rng = random.new(seed)
  for specialist in graph.nodes.size - job_count..graph.nodes.size {
    if has_many_labels { graph.add_edge(2, -specialist, 2) }
    quirk = quirks[rng.below(3)] else continue
    extra = graph.add_node(if quirk == :own_tag { -specialist } else { 0 })
    graph.add_edge(specialist, if quirk == :own_label { specialist } else { 0 }, extra)
    if quirk == :own_label_further_on { graph.add_edge(extra, specialist, extra) }
  }

  limits = Limits { cpu: :total(2us * graph.edge_count()) }
  expect_builds_within(samples.shuffled(seed, graph), limits)
}

// Where the labels are numbers, these are the hidden ones.
const hidden_numbers: List<Int> = [0, 1]

// The limit is in proportion to the graph.
fn expect_hides_quickly<T: Key + Copy + Owned>(graph: Graph<T, T>, hiding: [T], group_count: Size) {
  limits = Limits { cpu: :total(20us * (graph.nodes.size + graph.edge_count())) }
  minimized = tasks.isolated(limits: limits, () => minimize(graph, hiding))
  expect minimized.graph.nodes.size == group_count
}

const run_size = 3000

test "a silent ring is quickly merged, though each node has a move of its own" (seed: u8) {
  var graph = blank(run_size + 1)
  for node in 0..run_size {
    graph.add_edge(node, node % 2, (node + 1) % run_size)
    graph.add_edge(node, node + 2, run_size)
  }

  expect_hides_quickly(samples.shuffled(seed, graph), hidden_numbers, 2)
}

test "many copies of a node can lead to one that silently makes a wide choice" {
  var graph = blank(2)
  for job in 0..run_size {
    (caller, worker) = (graph.add_node(0), graph.add_node(0))
    graph.add_edge(caller, 2, 0)
    graph.add_edge(0, 0, worker)
    graph.add_edge(worker, job + 3, 1)
  }

  expect_hides_quickly(graph, hidden_numbers, run_size + 3)
}

test "many different steps can end at a wide node" {
  var graph = blank(1)
  for job in 0..run_size {
    (logger, worker) = (graph.add_node(0), graph.add_node(0))
    graph.add_edge(0, job + 2, logger)
    graph.add_edge(logger, 0, worker)
    graph.add_edge(worker, job + 2, 0)
  }

  expect_hides_quickly(graph, hidden_numbers, run_size + 1)
}

// What the nodes of a silent chain can do besides going on. None of it keeps them apart.
type Extra = cancel | own_end | poll | restart | retry | skip | own_job | either_choice

test "a silent chain is quickly merged, whatever else its nodes can do" (
  extras: [Extra?; 3],
  seed: u16,
) {
  // Node `choice` can silently turn into either of the two after it.
  (last, end, choice) = (run_size - 1, run_size, run_size + 1)
  var graph = blank(run_size + 4), rng = random.new(seed)
  for option in 1..=2 {
    graph.add_edge(choice, 0, choice + option)
    graph.add_edge(choice + option, option + 1, end)
  }

  for (label, to) in [(2, end), (3, last), (4, choice)] { graph.add_edge(last, label, to) }
  for node in 0..last {
    graph.add_edge(node, 0, node + 1)
    match (extras[rng.below(3)] else continue) {
      :cancel => graph.add_edge(node, 2, end)
      :own_end => graph.add_edge(node, 2, graph.add_node(0))
      :poll => graph.add_edge(node, 3, node)
      :restart => graph.add_edge(node, 3, 0)
      :retry => graph.add_edge(node + 1, 1, node)
      :skip => graph.add_edge(node, 1, rng.between(node, last))
      :own_job => for from in [node, last] { graph.add_edge(from, node + 5, graph.add_node(0)) }
      :either_choice => graph.add_edge(node, 4, choice + rng.between(1, 2))
    }
  }

  expect_hides_quickly(samples.shuffled(seed, graph), hidden_numbers, 5)
}

// The chain's nodes look the same until the counts that they can set a timer to are told apart.
test "a silent chain that loses a few choices on the way is quickly merged" (seed: u8) {
  timer_count = 10
  var graph = blank(run_size + timer_count)
  for count in 1..timer_count { graph.add_edge(run_size + count, 3, run_size + count - 1) }
  for node in 0..run_size {
    if node > 0 { graph.add_edge(node - 1, 0, node) }
    graph.add_edge(node, 2, run_size + node * timer_count / run_size)
  }

  expect_hides_quickly(samples.shuffled(seed, graph), hidden_numbers, 2 * timer_count)
}

// Each step of the old version can silently move to the new, and only the old has a last move. So
// each of those silent moves loses a choice only because the next one does.
test "a long run of doubtful silent moves doesn't slow down a silent chain" (seed: u8) {
  var graph = blank(3 * run_size)
  for step in 0..run_size {
    (older, newer, link) = (3 * step, 3 * step + 1, 3 * step + 2)
    graph.add_edge(older, 0, newer)
    graph.add_edge(link, 3, link)
    if step + 1 == run_size {
      graph.add_edge(older, 4, 2)
    } else {
      for from in [older, newer] { graph.add_edge(from, 2, from + 3) }
      graph.add_edge(link, 0, link + 3)
    }
  }

  expect_hides_quickly(samples.shuffled(seed, graph), hidden_numbers, 2 * run_size + 1)
}

test "a workflow is quickly merged when each of its nodes is drawn out into a silent chain" (
  seed: u16,
) {
  (original, length) = (samples.silent_runs(seed, 12), 400)
  var graph = Graph<Int, Int>.of(original.nodes.map(node => node.tag).repeat(length), [])
  var rng = random.new(seed)
  for from in 0..graph.nodes.size {
    is_last = from < 12
    if not is_last { graph.add_edge(from, 0, from - 12) }
    for move in original.nodes[from % 12].moves {
      if is_last or rng.chance(0.3) {
        graph.add_edge(from, move.label, move.to + 12 * rng.below(length))
      }
    }
  }

  expect_hides_quickly(graph, hidden_numbers, minimize(original, hidden_numbers).graph.nodes.size)
}

test "a pipeline that can silently drop a job is quickly merged" {
  slot_count = each(3, 10)
  graph = pipeline(slot_count)
  expect_hides_quickly<Text>(graph, ["log"], slot_count + 1)
  expect minimize(graph, hiding: ["log"]).group_of[..8] == [0, 1, 1, 2, 1, 2, 2, 3]
}

test "a timer that ticks silently and can skip ahead is quickly merged" {
  expect_hides_quickly<Text>(timer(run_size, skip: run_size / 20), ["log"], 20)
}

test "a timer is quickly merged though its last node has many labels" {
  var graph = timer(8000, skip: 400)
  for number in 0..20 { graph.add_edge(7999, "x{number}", 7999) }
  minimized = tasks.isolated(limits: Limits { cpu: :total(2s) }, () => minimize(graph, ["log"]))
  expect minimized.graph.nodes.size == 20
  expect minimized.group_of == List<Size>.filled_by(8000, node => node / 400)
}

test "two silent chains are quickly merged, whichever of a node's edges comes first" {
  graph = interleaved_chains(run_size, is_long_move_first: each(true, false))
  expect_hides_quickly<Text>(graph, ["log"], 3)
}

// The graph is minimized within limits that go by its size, and each copy joins its original.
fn expect_copies_join_quickly(graph: Graph<Int, Int>, expected: [Size]) {
  size = graph.nodes.size + graph.edge_count()
  limits = Limits { cpu: :total(20us * size), memory: 1000 * size }
  expect tasks.isolated(limits: limits, () => minimize(graph, hidden_numbers).group_of) == expected
}

test "any graph that comes down to few groups is merged in linear time and memory" (seed: u16) {
  original = samples.stages(seed, 16)
  layer_count = 200
  expect_copies_join_quickly(
    samples.inflated(seed, original, layer_count),
    minimize(original, hidden_numbers).group_of.repeat(layer_count),
  )
}

test "a graph with few groups is quickly merged beside a chain whose nodes all differ" (seed: u16) {
  original = samples.stages(seed, 16)
  var graph = samples.inflated(seed, original, 200)
  for link in 0..run_size {
    node = graph.add_node(2)
    if link > 0 { graph.add_edge(node - 1, 2, node) }
  }

  expect_hides_quickly(
    graph,
    hidden_numbers,
    minimize(original, hidden_numbers).graph.nodes.size + run_size,
  )
}

// The first guess misses that the chain loses a choice, and splitting reads it once for each count.
test "a silent chain is quickly merged though its end can set a timer to very many counts" {
  var graph = samples.chain(run_size)
  for count in 0..run_size {
    countdown = graph.add_node(0)
    if count > 0 { graph.add_edge(countdown, 3, countdown - 1) }
    graph.add_edge(run_size - 1, 4, countdown)
  }

  for node in 0..run_size { graph.add_edge(node, 2, run_size + 2 * node / run_size) }
  expect_hides_quickly(graph, hidden_numbers, run_size + 2)
}

// Each tick can be silently skipped, so a step can end at any count that's left.
test "a test about a silent chain whose nodes all differ is quick to run" {
  size = 150
  graph = skippable_chain(size)
  minimized = minimize(graph, hiding: ["log"])
  limits = Limits { cpu: :total(3us * size * size) }
  for (passer, failer) in [(0, 1), (1, 0)] {
    test = minimized.distinguish(passer, failer) else panic("one of them can go further")
    expect tasks.isolated(limits: limits, () => test.is_passed_by(graph, passer))
    expect not tasks.isolated(limits: limits, () => test.is_passed_by(graph, failer))

    // A caller's own test can say the same with every shorter check as a part.
    wide = Test<Text, Text>.of(
      List.filled_by(test.checks.size, at => {
        parts = List<Size>.filled_by(at, part => part)
        if passer == 0 { Check<Text, Text>.some_move("a", parts) } else { :every_move("a", parts) }
      }),
      hiding: ["log"],
    ) else panic("each part comes before its check")
    expect tasks.isolated(limits: limits, () => wide.is_passed_by(graph, passer))
    expect not tasks.isolated(limits: limits, () => wide.is_passed_by(graph, failer))
  }
}

test "a wide node is quickly told from many narrow ones when labels are hidden" {
  graph = samples.specialists(2000)
  minimized = minimize(graph, hiding: [1])
  for (passer, failer) in [(0, 1), (1, 0)] {
    limits = Limits { cpu: :total(100ms) }
    expect tasks.isolated(limits: limits, () => minimized.distinguish(passer, failer)) is not none
  }
}

// Renaming has to finish in the least time that minimizing does, to within a quarter.
fn expect_renames_as_quickly<T: Key + Copy + Owned>(
  graph: Graph<T, T>,
  hiding: [T],
  names: Map<T, T>,
) {
  sim.allow_panics(1000)
  var time = 100us
  loop {
    limits = Limits { cpu: :total(time) }
    minimized = tasks.isolated(limits: limits, () => minimize(graph, hiding)) catch _ {
      time += time / 4
      continue
    }

    expect tasks.isolated(limits: limits, () => minimized.renamed(names)) succeeds
    return
  }
}

test "giving a row of optional steps one name takes no longer than minimizing did" {
  names = Map<Text, Text>.of_pairs(List.filled_by(9, step => ("e{step}", "step")))
  expect_renames_as_quickly<Text>(chain_and_optional_steps(run_size - 10, 9), ["log"], names)
}

test "renaming takes no longer than minimizing did, whichever labels come to share a name" (
  seed: u16,
) {
  // Each seen move gets a label of its own, and is then given its old one back.
  shape = each(samples.stages(seed, 30), samples.silent_runs(seed, 30))
  var graph = Graph<Int, Int>.of(shape.nodes.map(node => node.tag), []), names = Map<Int, Int>()
  for from, node in shape.nodes {
    for move in node.moves {
      label = if hidden_numbers.has(move.label) { move.label } else { 10 + names.size }
      names[label] = move.label
      graph.add_edge(from, label, move.to)
    }
  }

  for _ in 0..300 {
    node = graph.add_node(0)
    graph.add_edge(node, 9, node - 1)
  }

  expect_renames_as_quickly(graph, hidden_numbers, names)
}
