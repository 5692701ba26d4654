// Finds the nodes that behave alike when labels are hidden, a relation called weak bisimulation.
//
// It's the same as bisimulation in the graph that has a move for each wait and step, so that graph
// is merged and explained like any other. That graph can be quadratic in the length of a silent
// run, so nodes that behave alike are folded together first. There are two ways to find those.
// Guessing at anchors suits most graphs, and splitting suits any that has few groups. They take
// turns, so a graph is only slow if it's slow for both.

part proofs/observing

import ./allowances { Allowance, Work }
import ./anchoring { Anchors }
import ./folding { Kept, can_fold, keeps_tags }
import ./graphs { Graph, Move }
import ./interning { intern }
import ./loops { silent_loops }
import ./observations { Observation, has_distinct_groups, lists_actions }
import ./reducing { Reduction, lists_dropped_moves, lists_moves_of, reduce, reduce_blocks }
import ./saturation { saturate, saturate_within }
import ./splitting { Splitter }
import ./steps {
  Action, Hiding, actions_take_in_waits, leads, moves_lead, seen_as, waits_keep_tags,
}

// How many nodes and moves the first guess may read as it lists actions, for each in the graph.
const first_share = 4

// The splitter can read about this many in the time that a guess takes over one.
const splitter_speed = 8

// Groups the nodes that behave alike. The graph that's returned has each group's waits and steps.
pub fn observe<Tag: Key + Copy + Owned, Label: Key + Copy + Owned>(
  graph: Graph<Tag, Label>,
  hiding: Hiding<Label>,
) -> Observation<Tag, Label> {
  claim terminates
  claim never panics
  claim has_distinct_groups(result)
    and lists_actions(result.graph, graph, hiding.labels, result.group_of)

  loops = silent_loops(graph, hiding)

  // The first guess goes by tags, and each later one by the groups that the one before it gave. One
  // mistake can hide another, and so on down a whole workflow, so each guess is more cautious too.
  var tags = Set<Tag>()
  var color_of = graph.nodes.map(node => intern(edit tags, node.tag)), caution = 0

  // A guess that runs out of its allowance is tried again with twice as much.
  size = size_of(graph)
  var allowance: Work = size.saturating_mul(first_share), cut_short: Anchors? = none
  var paused: Splitter<Tag, Label>? = none
  while caution < graph.nodes.size and allowance < Int.max_value() {
    invariant if cut_short is some(anchors) { anchors.are_reached(graph, hiding.labels) }
    invariant if paused is some(splitter) { splitter.is_for(graph, hiding) }
    decreases (graph.nodes.size - caution, Int.max_value() - allowance)

    // The splitter's turn is about as long as the guess took, if that was wrong or was cut short.
    var spent = size
    anchors = cut_short.take() else anchoring.choose(graph, hiding, loops, color_of, caution)
    proof anchors_stand_in(graph, hiding.labels, anchors)
    kept = Kept.marked(anchors.is_kept)
    reduced = reduce_blocks(graph, hiding, anchors.anchor_of, kept)
    if saturate_within(reduced.graph, hiding, Allowance.of(allowance + 1)) is some(actions) {
      seen = reduced.observe(actions, proof_only(graph), proof_only(hiding), proof_only(kept))
      if has_dropped_moves(seen, graph, hiding, kept) { return seen }
      color_of = seen.group_of
      caution = 2 * caution + 1
    } else {
      cut_short = anchors
      spent = allowance
      allowance = allowance.saturating_mul(2)
    }

    var splitter = paused.take() else Splitter<Tag, Label>.new(graph, hiding)
    if splitter.advance(Allowance.of(spent.saturating_mul(splitter_speed))) is some(block_of) {
      return observe_in_full(reduce_blocks(graph, hiding, block_of, kept: :all), graph, hiding)
    }

    paused = splitter
  }

  observe_in_full(reduce(graph, hiding), graph, hiding)
}

// Groups the nodes by a reduction that kept all of their moves, however long that takes.
fn observe_in_full<Tag: Key + Copy + Owned, Label: Key + Copy + Owned>(
  reduced: Reduction<Tag, Label>,
  graph: Graph<Tag, Label>,
  hiding: Hiding<Label>,
) -> Observation<Tag, Label> {
  proved require reduced.stands_for(graph, hiding.labels, :all)

  claim terminates
  claim never panics
  claim has_distinct_groups(result)
  claim lists_actions(result.graph, graph, hiding.labels, result.group_of)

  actions = saturate(reduced.graph, hiding)
  reduced.observe(actions, proof_only(graph), proof_only(hiding), proof_only(Kept.all))
}

// How many nodes and moves the graph has.
fn size_of<Tag: Key + Copy + Owned, Label: Key + Copy + Owned>(graph: Graph<Tag, Label>) -> Work {
  claim never panics
  claim result >= graph.nodes.size

  var size: Work = graph.nodes.size
  for node in graph.nodes { size = size.saturating_add(node.moves.size) }
  size
}

// The anchors were right if each group can still make the moves of its members that weren't kept.
fn has_dropped_moves<Tag: Key + Copy + Owned, Label: Key + Copy + Owned>(
  seen: Observation<Tag, Label>,
  graph: Graph<Tag, Label>,
  hiding: Hiding<Label>,
  kept: Kept,
) -> Bool {
  proved require keeps_tags(seen.graph, graph, seen.group_of)

  claim never panics
  claim if result {
    lists_dropped_moves(seen.graph, graph, hiding.labels, seen.group_of, kept)
  }

  var offers = Map<Size, Set<Move<Action<Label>>>>()
  for from, node in graph.nodes {
    invariant every group, moves in offers {
      every move in moves { seen.graph.has_move(group, move.label, move.to) }
    }

    invariant every done in 0..from {
      kept.has(done) or lists_moves_of(seen.graph, graph, hiding.labels, seen.group_of, done)
    }

    if kept.has(from) { continue }
    group = seen.group_of[from]
    if not offers.has(group) { offers[group] = Set.of(seen.graph.nodes[group].moves) }
    offered = offers[group]
    prove every move in offered { seen.graph.has_move(group, move.label, move.to) }
    for at, move in node.moves {
      invariant every done in node.moves[..at] {
        seen.graph.has_move(
          group,
          seen_as(graph, hiding.labels, from, done),
          seen.group_of[done.to],
        )
      }

      image = Move { label: hiding.action_of(graph, from, move), to: seen.group_of[move.to] }
      if not offered.has(image) { return false }
    }
  }

  true
}
