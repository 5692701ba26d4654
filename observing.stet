// Finds the nodes that behave alike when labels are hidden, a relation called weak bisimulation.
//
// It's the same as bisimulation in the graph that has a move for each wait and step, so that graph
// is merged and explained like any other. That graph can be quadratic in the length of a silent
// run, so the nodes of a run that behave alike are folded together first.

import ./anchoring { Anchors }
import ./explaining { Pair }
import ./folding
import ./graphs { Graph, Move }
import ./history { History }
import ./interning { intern }
import ./logic { Check, Test }
import ./loops { silent_loops }
import ./quotient { Quotient }
import ./refinement
import ./saturation { saturate }
import ./steps { Action, Hiding }

// Groups the nodes that behave alike. The graph that's returned has each group's waits and steps.
pub fn observe<Tag: Key + Copy + Owned, Label: Key + Copy + Owned>(
  graph: Graph<Tag, Label>,
  hiding: Hiding<Label>,
) -> Quotient<Tag, Action<Label>> {
  loops = silent_loops(graph, hiding)

  // The first guess goes by tags, and each later one by the groups that the one before it gave. One
  // mistake can hide another, and so on down a whole workflow, so each guess is more cautious too.
  var tags = Set<Tag>()
  var color_of = graph.nodes.map(node => intern(edit tags, node.tag)), caution = 0
  while caution < graph.nodes.size {
    anchors = anchoring.choose(graph, hiding, loops, color_of, caution)
    seen = observe_anchors(graph, hiding, anchors)
    if has_dropped_moves(seen, graph, hiding, anchors.is_kept) { return seen }
    color_of = seen.group_of
    caution = 2 * caution + 1
  }

  observe_anchors(graph, hiding, Anchors.all(graph.nodes.size))
}

// The anchors were right if each group can still make the moves of its members that weren't kept.
fn has_dropped_moves<Tag: Key + Copy + Owned, Label: Key + Copy + Owned>(
  seen: Quotient<Tag, Action<Label>>,
  graph: Graph<Tag, Label>,
  hiding: Hiding<Label>,
  is_kept: [Bool],
) -> Bool {
  var offers = Map<Size, Set<Move<Action<Label>>>>()
  for from, node in graph.nodes {
    if is_kept[from] { continue }
    group = seen.group_of[from]
    if not offers.has(group) { offers[group] = Set.of(seen.graph.nodes[group].moves) }
    for move in node.moves {
      image = Move { label: hiding.action_of(graph, from, move), to: seen.group_of[move.to] }
      if not offers[group].has(image) { return false }
    }
  }

  true
}

// Does that job for just the anchors, and puts each node in its anchor's group.
fn observe_anchors<Tag: Key + Copy + Owned, Label: Key + Copy + Owned>(
  graph: Graph<Tag, Label>,
  hiding: Hiding<Label>,
  anchors: Anchors,
) -> Quotient<Tag, Action<Label>> {
  (home_of, first_members) = quotient.group_blocks(anchors.anchor_of, graph.nodes.size)
  tags = first_members.map(member => graph.nodes[member].tag)
  folded = folding.fold(graph, hiding, home_of, tags, anchors.is_kept)

  // Copies of a node would each get a copy of its steps, so they're merged first.
  small = quotient.merge(folded, refinement.refine(folded))
  actions = saturate(small.graph, hiding)
  seen = quotient.merge(actions, refinement.refine(actions))
  group_of = home_of.map(home => seen.group_of[small.group_of[home]])
  Quotient { graph: seen.graph, group_of, history: seen.history }
}

// Returns a test that hides these labels, and tells apart two groups that `observe` made.
pub fn explain<Tag: Key + Copy + Owned, Label: Key + Copy + Owned>(
  actions: Graph<Tag, Action<Label>>,
  history: History,
  hidden: [Label],
  pair: Pair,
) -> Test<Tag, Label> {
  test = explaining.explain(actions, history, pair)
  Test.of(test.checks.map(check => reworded(check)), hidden) else panic("the parts are the same")
}

fn reworded<Tag: Key + Copy + Owned, Label: Key + Copy + Owned>(
  check: Check<Tag, Action<Label>>,
) -> Check<Tag, Label> {
  match check {
    :has_tag(tag) => :has_tag(tag)
    :some_move(action, parts) => match action {
      :wait => :some_wait(parts)
      :hidden => :some_hidden(parts)
      :labeled(label) => :some_move(label, parts)
    }
    :every_move(action, parts) => match action {
      :wait => :every_wait(parts)
      :hidden => :every_hidden(parts)
      :labeled(label) => :every_move(label, parts)
    }
    else => panic("an explanation has only plain checks")
  }
}
