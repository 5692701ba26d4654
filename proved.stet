// The package's promises that take several calls to state. This file is only here for its proofs,
// and the package's users can't import it.

import ./bisim { Minimized, merges_just_the_alike, minimize }
import ./folding { mirror_keeps_actions, mirrors_hiding }
import ./graphs { Graph, Move }
import ./likeness { are_alike, are_alike_hiding, are_bisimilar, behave_alike }
import ./likeness_laws { hiding_mirror_keeps_likeness }
import ./logic { Check, Test, holds_hiding, looks_within }
import ./numbering { is_numbered_in_order }
import ./quotient { images_in_order, mirror_keeps_likeness, mirrors }
import ./renaming { clashes, is_renaming }
import ./steps { are_same_labels, same_labels_lead_alike }

// Merging loses nothing that could be observed: a test that hides the same labels gives a node and
// its group the same answer. If the merging hides nothing, any test at all does.
pub fn group_answers_as_node<Tag: Key + Copy + Owned, Label: Key + Copy + Owned>(
  graph: Graph<Tag, Label>,
  hiding: [Label],
  test: Test<Tag, Label>,
  node: Size,
) -> Bool {
  require graph.has(node)

  claim succeeds and if hiding.is_empty() or are_same_labels(hiding, test.hidden()) { result }

  minimized = minimize(graph, hiding)
  proof if hiding.is_empty() {
    mirror_keeps_actions(minimized.graph, graph, test.hidden(), minimized.group_of)
    mirror_keeps_answers(minimized.graph, graph, test.hidden(), minimized.group_of, test)
  } else if are_same_labels(hiding, test.hidden()) {
    mirror_keeps_answers(minimized.graph, graph, minimized.hidden, minimized.group_of, test)
  }

  test.is_passed_by(graph, node) == test.is_passed_by(minimized.graph, minimized.group_of[node])
}

// Two nodes are either merged, or get a test that the first passes and the second fails when it's
// run on the original graph.
pub fn are_merged_or_explained<Tag: Key + Copy + Owned, Label: Key + Copy + Owned>(
  graph: Graph<Tag, Label>,
  hiding: [Label],
  a: Size,
  b: Size,
) -> Bool {
  require graph.has(a), graph.has(b)

  claim succeeds and result

  minimized = minimize(graph, hiding)
  test = minimized.distinguish(a, b) else return minimized.group_of[a] == minimized.group_of[b]
  proof mirror_keeps_answers(minimized.graph, graph, minimized.hidden, minimized.group_of, test)
  test.is_passed_by(graph, a) and not test.is_passed_by(graph, b)
}

// An explanation looks as few moves ahead as any test could: if a rival that hides the same labels
// tells the two nodes apart within some depth, the explanation is within that depth too.
pub fn is_as_shallow_as_rival<Tag: Key + Copy + Owned, Label: Key + Copy + Owned>(
  graph: Graph<Tag, Label>,
  hiding: [Label],
  a: Size,
  b: Size,
  rival: Test<Tag, Label>,
  depth: Size,
) -> ProofOnly<Bool> {
  require graph.has(a), graph.has(b)

  claim succeeds
    and if are_same_labels(hiding, rival.hidden())
        and rival.is_within(depth)
        and rival.is_true_of(graph, a) != rival.is_true_of(graph, b) {
          result
        }

  minimized = minimize(graph, hiding)
  proof hiding_mirror_keeps_likeness(
    minimized.graph, graph, minimized.hidden, minimized.group_of, depth,
  )
  proof if are_same_labels(hiding, rival.hidden()) {
    alike_nodes_answer_alike(graph, minimized.hidden, rival, depth)
  }

  test = minimized.distinguish(a, b) else return proof_only(false)
  proof_only(test.is_within(depth))
}

// No two groups could be merged: any other way of shrinking the graph that keeps each node's tag
// and moves has to keep apart the nodes that this one does.
pub fn merges_as_much_as<Tag: Key + Copy + Owned, Label: Key + Copy + Owned>(
  graph: Graph<Tag, Label>,
  rival: Graph<Tag, Label>,
  rival_group_of: [Size],
  a: Size,
  b: Size,
) -> Bool {
  require graph.has(a), graph.has(b)

  claim if mirrors(rival, graph, rival_group_of) and rival_group_of[a] == rival_group_of[b] {
    result
  }

  prove every depth in 0..Int.max_value() {
    if mirrors(rival, graph, rival_group_of) and rival_group_of[a] == rival_group_of[b] {
      are_alike(graph, depth, a, b)
    }
  } by {
    mirror_keeps_likeness(rival, graph, rival_group_of, depth)
    is_alike_to_itself(rival, depth)
  }

  minimized = minimize(graph)
  minimized.group_of[a] == minimized.group_of[b]
}

// A graph with nothing to merge and no repeated edges comes back unchanged.
pub fn comes_back_unchanged<Tag: Key + Copy + Owned, Label: Key + Copy + Owned>(
  graph: Graph<Tag, Label>,
) -> Bool {
  claim if is_minimal(graph) { result }

  minimized = minimize(graph)
  proof if is_minimal(graph) {
    lone_nodes_keep_numbers(minimized.group_of, graph.nodes.size)
  }

  prove if is_minimal(graph) {
    every node in graph.nodes {
      images_in_order(node.moves, minimized.group_of) == node.moves
    }
  } by {
    prove every node in graph.nodes {
      images_in_order(node.moves, minimized.group_of) == node.moves
    } by {
      moves_are_own_images(node.moves, minimized.group_of)
    }
  }

  minimized.graph == graph
}

// A renamed result is for the renamed graph. It merges just the nodes that behave alike there, and
// gives any others a test that tells them apart there, and looks as few moves ahead as it could.
// `minimize` and `renamed` both return results that mirror their graphs, so this covers any number
// of renamings.
pub fn renaming_merges_or_explains<Tag: Key + Copy + Owned, Label: Key + Copy + Owned>(
  graph: Graph<Tag, Label>,
  earlier: Minimized<Tag, Label>,
  names: Map<Label, Label>,
  renamed: Graph<Tag, Label>,
  a: Size,
  b: Size,
  rival: Test<Tag, Label>,
  depth: Size,
) -> ProofOnly<Bool> {
  require graph.has(a), graph.has(b)

  claim if mirrors_hiding(earlier.graph, graph, earlier.hidden, earlier.group_of)
      and is_renaming(renamed, graph, names)
      and every label in earlier.hidden {
        not clashes(label, names, earlier.graph, earlier.hidden)
      } {
    succeeds and result
  }

  minimized = earlier.renamed(names)
  (small, hidden, group_of) = (minimized.graph, minimized.hidden, minimized.group_of)
  spec is_mirror = mirrors_hiding(small, renamed, hidden, group_of)
  proof if is_mirror { merges_just_the_alike(minimized, renamed) }
  test = minimized.distinguish(a, b) else return proof_only(behave_alike(renamed, hidden, a, b))
  proof if is_mirror {
    mirror_keeps_answers(small, renamed, hidden, group_of, test)
    hiding_mirror_keeps_likeness(small, renamed, hidden, group_of, depth)
  }

  proof if are_same_labels(hidden, rival.hidden()) {
    alike_nodes_answer_alike(renamed, hidden, rival, depth)
  }

  tells_apart = test.is_passed_by(renamed, a) and not test.is_passed_by(renamed, b)
  spec would_rival_serve = are_same_labels(hidden, rival.hidden())
    and rival.is_within(depth)
    and rival.is_true_of(renamed, a) != rival.is_true_of(renamed, b)
  proof_only(
    tells_apart
      and not behave_alike(renamed, hidden, a, b)
      and (not would_rival_serve or test.is_within(depth))
  )
}

// A generic function is only proved for the types that it's given, so each of the next three gives
// one kind to every promise and to every call that a user can make.
pub fn with_texts(graph: Graph<Text, Text>, test: Test<Text, Text>) { use_everything(graph, test) }

pub fn with_numbers(graph: Graph<Int, Int>, test: Test<Int, Int>) { use_everything(graph, test) }

pub fn with_own_types(graph: Graph<Light, Signal>, test: Test<Light, Signal>) {
  use_everything(graph, test)
}

pub type Light = red | green | blinking(Int)
pub data Signal { name: Text, is_urgent: Bool }

fn use_everything<Tag: Key + Copy + Owned + Shown, Label: Key + Copy + Owned + Shown>(
  graph: Graph<Tag, Label>,
  test: Test<Tag, Label>,
) {
  _ = Graph<Tag, Label>.of([], [])
  _ = minimize(graph).groups()
  _ = "{test}"
  _ = comes_back_unchanged(graph)
  for node in 0..graph.nodes.size {
    _ = group_answers_as_node(graph, test.hidden(), test, node)
    _ = are_merged_or_explained(graph, test.hidden(), 0, node)
    _ = is_as_shallow_as_rival(graph, test.hidden(), 0, node, test, 0)
    _ = merges_as_much_as(graph, graph, [], 0, node)
    _ = renaming_merges_or_explains(graph, minimize(graph), Map(), graph, 0, node, test, 0)
  }
}

spec fn is_minimal<Tag: Key + Copy + Owned, Label: Key + Copy + Owned>(
  graph: Graph<Tag, Label>,
) -> Bool {
  every a, node in graph.nodes {
    node.moves.all_distinct(move => move)
      and every b in 0..graph.nodes.size { a == b or not are_bisimilar(graph, a, b) }
  }
}

proof fn lone_nodes_keep_numbers(group_of: [Size], count: Int) {
  require is_numbered_in_order(group_of),
    group_of.all_distinct(group => group),
    0 <= count <= group_of.size

  claim every node in 0..count { group_of[node] == node }

  if count > 0 { lone_nodes_keep_numbers(group_of, count - 1) }
}

proof fn moves_are_own_images<Label: Key + Copy + Owned>(moves: [Move<Label>], group_of: [Size]) {
  require moves.all_distinct(move => move), every move in moves { group_of.get(move.to) == move.to }

  claim images_in_order(moves, group_of) == moves

  if moves.size > 0 { moves_are_own_images(moves[..moves.size - 1], group_of) }
}

proof fn is_alike_to_itself<Tag: Key + Copy + Owned, Label: Key + Copy + Owned>(
  graph: Graph<Tag, Label>,
  depth: Int,
) {
  require depth >= 0

  claim every node in 0..graph.nodes.size { are_alike(graph, depth, node, node) }

  if depth > 0 { is_alike_to_itself(graph, depth - 1) }
}

proof fn alike_nodes_answer_alike<Tag: Key + Copy + Owned, Label: Key + Copy + Owned>(
  graph: Graph<Tag, Label>,
  hidden: [Label],
  test: Test<Tag, Label>,
  depth: Size,
) {
  require are_same_labels(hidden, test.hidden())
  decreases depth

  claim every at in 0..test.checks.size {
    every a in 0..graph.nodes.size {
      every b in 0..graph.nodes.size {
        if looks_within(test.checks, at, depth) and are_alike_hiding(graph, hidden, depth, a, b) {
          holds_hiding(test.checks, at, graph, test.hidden(), a)
            == holds_hiding(test.checks, at, graph, test.hidden(), b)
        }
      }
    }
  }

  same_labels_lead_alike(graph, hidden, test.hidden())
  if depth > 0 { alike_nodes_answer_alike(graph, hidden, test, depth - 1) }
}

proof fn mirror_keeps_answers<Tag: Key + Copy + Owned, Label: Key + Copy + Owned>(
  small: Graph<Tag, Label>,
  graph: Graph<Tag, Label>,
  hidden: [Label],
  group_of: [Size],
  test: Test<Tag, Label>,
) {
  require mirrors_hiding(small, graph, hidden, group_of), are_same_labels(hidden, test.hidden())

  claim every node, group in group_of {
    test.is_true_of(small, group) == test.is_true_of(graph, node)
  }

  same_labels_lead_alike(graph, hidden, test.hidden())
  same_labels_lead_alike(small, hidden, test.hidden())
  mirror_keeps_checks(small, graph, test.hidden(), group_of, test.checks, test.checks.size - 1)
}

proof fn mirror_keeps_checks<Tag: Key + Copy + Owned, Label: Key + Copy + Owned>(
  small: Graph<Tag, Label>,
  graph: Graph<Tag, Label>,
  hidden: [Label],
  group_of: [Size],
  checks: [Check<Tag, Label>],
  last: Int,
) {
  require mirrors_hiding(small, graph, hidden, group_of), last < checks.size
  decreases last + 1

  claim every at in 0..=last {
    every node, group in group_of {
      holds_hiding(checks, at, small, hidden, group)
        == holds_hiding(checks, at, graph, hidden, node)
    }
  }

  if last >= 0 {
    mirror_keeps_checks(small, graph, hidden, group_of, checks, last - 1)
  }
}
