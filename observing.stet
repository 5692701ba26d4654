// Finds the nodes that behave alike when labels are hidden, a relation called weak bisimulation.
//
// It's the same as bisimulation in the graph that has a move for each wait and step, so that graph
// is merged and explained like any other. That graph can be quadratic in the length of a silent
// run, so nodes that behave alike are folded together first. There are two ways to find those.
// Guessing at anchors suits most graphs, and splitting suits any that has few groups. They take
// turns, so a graph is only slow if it's slow for both.

part proofs/observing

import ./anchoring { Anchors }
import ./folding {
  Kept, can_fold, can_match_kept, invents_no_action, invents_no_move, keeps_moves, keeps_tags,
  kept_moves_lead, leads_into, mirror_keeps_actions, mirrors_hiding, moves_invent_no_action,
  moves_keep_actions,
}
import ./graphs { Graph, Move }
import ./history
import ./interning { intern }
import ./likeness { are_alike, are_alike_hiding, behave_alike }
import ./likeness_laws { hiding_mirror_keeps_likeness, saturation_keeps_likeness }
import ./loops { silent_loops }
import ./numbering { is_numbering, join_mappings, numberings_join }
import ./quotient { Quotient, blocks_are_bisimilar }
import ./refinement
import ./saturation { is_saturation, saturate }
import ./splitting { Splitter }
import ./steps {
  Action, Hiding, Work, actions_take_in_waits, leads, moves_lead, seen_as, waits,
  waits_can_be_empty, waits_keep_tags, waits_stay_in,
}

// How many nodes and moves the first guess may read as it lists actions, for each in the graph.
const first_share = 4

// The splitter can read about this many in the time that a guess takes over one.
const splitter_speed = 8

// Groups the nodes that behave alike. The graph that's returned has each group's waits and steps.
pub fn observe<Tag: Key + Copy + Owned, Label: Key + Copy + Owned>(
  graph: Graph<Tag, Label>,
  hiding: Hiding<Label>,
) -> Quotient<Tag, Action<Label>> {
  claim terminates
  claim never panics
  claim has_distinct_groups(result)
    and lists_actions(result.graph, graph, hiding.labels, result.group_of)

  loops = silent_loops(graph, hiding)

  // The first guess goes by tags, and each later one by the groups that the one before it gave. One
  // mistake can hide another, and so on down a whole workflow, so each guess is more cautious too.
  var tags = Set<Tag>()
  var color_of = graph.nodes.map(node => intern(edit tags, node.tag)), caution = 0

  // A guess that runs out of its allowance is tried again with twice as much.
  size = size_of(graph)
  var allowance: Work = size.saturating_mul(first_share), cut_short: Anchors? = none
  var paused: Splitter<Tag, Label>? = none
  while caution < graph.nodes.size and allowance < Int.max_value() {
    invariant if cut_short is some(anchors) { anchors.are_reached(graph, hiding.labels) }
    invariant if paused is some(splitter) { splitter.is_for(graph, hiding) }
    decreases (graph.nodes.size - caution, Int.max_value() - allowance)

    // The splitter's turn is about as long as the guess took, if that was wrong or was cut short.
    var spent = size
    anchors = cut_short.take() else anchoring.choose(graph, hiding, loops, color_of, caution)
    proof anchors_stand_in(graph, hiding.labels, anchors)
    if observe_blocks(graph, hiding, anchors.anchor_of, :marked(anchors.is_kept), allowance)
        is some(seen) {
      if has_dropped_moves(seen, graph, hiding, :marked(anchors.is_kept)) { return seen }
      color_of = seen.group_of
      caution = 2 * caution + 1
    } else {
      cut_short = anchors
      spent = allowance
      allowance = allowance.saturating_mul(2)
    }

    var splitter = paused.take() else Splitter<Tag, Label>.new(graph, hiding)
    if splitter.advance(spent.saturating_mul(splitter_speed)) is some(block_of) {
      return observe_blocks(graph, hiding, block_of, :all, none) else panic("it has no limit")
    }

    paused = splitter
  }

  observe_all(graph, hiding, none) else panic("it has no limit")
}

// How many nodes and moves the graph has.
fn size_of<Tag: Key + Copy + Owned, Label: Key + Copy + Owned>(graph: Graph<Tag, Label>) -> Work {
  claim never panics
  claim result >= graph.nodes.size

  var size: Work = graph.nodes.size
  for node in graph.nodes { size = size.saturating_add(node.moves.size) }
  size
}

// The anchors were right if each group can still make the moves of its members that weren't kept.
fn has_dropped_moves<Tag: Key + Copy + Owned, Label: Key + Copy + Owned>(
  seen: Quotient<Tag, Action<Label>>,
  graph: Graph<Tag, Label>,
  hiding: Hiding<Label>,
  kept: Kept,
) -> Bool {
  proved require keeps_tags(seen.graph, graph, seen.group_of)

  claim never panics
  claim if result {
    lists_dropped_moves(seen.graph, graph, hiding.labels, seen.group_of, kept)
  }

  var offers = Map<Size, Set<Move<Action<Label>>>>()
  for from, node in graph.nodes {
    invariant every group, moves in offers {
      every move in moves { seen.graph.has_move(group, move.label, move.to) }
    }

    invariant every done in 0..from {
      kept.has(done) or lists_moves_of(seen.graph, graph, hiding.labels, seen.group_of, done)
    }

    if kept.has(from) { continue }
    group = seen.group_of[from]
    if not offers.has(group) { offers[group] = Set.of(seen.graph.nodes[group].moves) }
    offered = offers[group]
    prove every move in offered { seen.graph.has_move(group, move.label, move.to) }
    for at, move in node.moves {
      invariant every done in node.moves[..at] {
        seen.graph.has_move(
          group,
          seen_as(graph, hiding.labels, from, done),
          seen.group_of[done.to],
        )
      }

      image = Move { label: hiding.action_of(graph, from, move), to: seen.group_of[move.to] }
      if not offered.has(image) { return false }
    }
  }

  true
}

// Does that job with each block folded into one node, which has the moves of its kept members.
fn observe_blocks<Tag: Key + Copy + Owned, Label: Key + Copy + Owned>(
  graph: Graph<Tag, Label>,
  hiding: Hiding<Label>,
  block_of: [Size],
  kept: Kept,
  allowance: Work?,
) -> Quotient<Tag, Action<Label>>? {
  proved require can_fold(graph, hiding.labels, block_of, kept)

  claim terminates
  claim never panics
  claim result is not none or allowance is not none
  claim if result is some(seen) {
    has_distinct_groups(seen) and keeps_tags(seen.graph, graph, seen.group_of)
  }

  claim if result is some(seen)
      and lists_dropped_moves(seen.graph, graph, hiding.labels, seen.group_of, kept) {
    lists_actions(seen.graph, graph, hiding.labels, seen.group_of)
  }

  (home_of, first_members) = quotient.group_blocks(block_of, graph.nodes.size)
  tags = first_members.map(member => graph.nodes[member].tag)
  folded = folding.fold(graph, hiding, home_of, tags, kept)
  proof moves_invent_no_action(folded, graph, hiding.labels, home_of, kept)
  seen = try observe_all(folded, hiding, allowance)
  group_of = join_mappings(home_of, seen.group_of)
  proof numberings_join(home_of, seen.group_of, group_of, seen.graph.nodes.size)
  proof if lists_dropped_moves(seen.graph, graph, hiding.labels, group_of, kept) {
    dropping_is_safe(seen, folded, graph, hiding.labels, home_of, group_of, kept)
  }

  Quotient { graph: seen.graph, group_of, history: seen.history }
}

// Returns none if listing the actions would take more than the allowance.
fn observe_all<Tag: Key + Copy + Owned, Label: Key + Copy + Owned>(
  graph: Graph<Tag, Label>,
  hiding: Hiding<Label>,
  allowance: Work?,
) -> Quotient<Tag, Action<Label>>? {
  claim terminates
  claim never panics
  claim if result is some(seen) {
    has_distinct_groups(seen) and lists_actions(seen.graph, graph, hiding.labels, seen.group_of)
  } else {
    allowance is not none
  }

  // Copies of a node would each get a copy of its steps, so they're merged first.
  small = quotient.merge(graph, refinement.refine(graph))
  actions = try saturate(small.graph, hiding, allowance)
  seen = merge_actions<Tag, Label>(actions, proof_only(small.graph), proof_only(hiding))
  group_of = join_mappings(small.group_of, seen.group_of)
  proof numberings_join(small.group_of, seen.group_of, group_of, seen.graph.nodes.size)
  proof mirror_keeps_actions(small.graph, graph, hiding.labels, small.group_of)
  proof mirrors_keep_lists(seen, small, graph, hiding.labels, group_of)
  Quotient { graph: seen.graph, group_of, history: seen.history }
}

// Does the same for a graph whose waits and steps are already listed.
pub fn merge_actions<Tag: Key + Copy + Owned, Label: Key + Copy + Owned>(
  actions: Graph<Tag, Action<Label>>,
  graph: ProofOnly<Graph<Tag, Label>>,
  hiding: ProofOnly<Hiding<Label>>,
) -> Quotient<Tag, Action<Label>> {
  proved require is_saturation(actions, graph, hiding.labels)

  claim terminates
  claim never panics
  claim has_distinct_groups(result)
    and lists_actions(result.graph, graph, hiding.labels, result.group_of)

  quotient.merge(actions, refinement.refine(actions))
}

// The groups are numbered in order, and the history tells each from all the others.
pub spec fn has_distinct_groups<Tag: Key + Copy + Owned, Label: Key + Copy + Owned>(
  seen: Quotient<Tag, Action<Label>>,
) -> Bool {
  is_numbering(seen.group_of, seen.graph.nodes.size)
    and seen.history.describes(seen.graph)
    and seen.history.block_of.all_distinct(block => block)
}

// Each node's group has its tag, and has a move just where the node has an action into a group.
pub spec fn lists_actions<Tag: Key + Copy + Owned, Label: Key + Copy + Owned>(
  actions: Graph<Tag, Action<Label>>,
  graph: Graph<Tag, Label>,
  hidden: [Label],
  group_of: [Size],
) -> Bool {
  keeps_tags(actions, graph, group_of)
    and (every from, group in group_of {
      every move in actions.nodes[group].moves {
        leads_into(graph, hidden, group_of, from, move.label, move.to)
      }
    })
    and every action: Action<Label> {
      every from, group in group_of {
        every to, target in group_of {
          if leads(graph, hidden, from, action, to) { actions.has_move(group, action, target) }
        }
      }
    }
}
