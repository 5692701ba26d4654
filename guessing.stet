// Groups the nodes by a guess at their anchors, and then checks whether the guess was right.

part proofs/guessing

import ./allowances { Allowance, Work }
import ./anchoring { Anchors }
import ./folding { Kept, can_fold, keeps_tags }
import ./graphs { Graph, Move }
import ./interning { intern }
import ./loops { is_silent_loop, silent_loops }
import ./observations { Observation, has_distinct_groups, lists_actions }
import ./reducing { lists_dropped_moves, lists_moves_of, reduce_blocks }
import ./saturation { saturate_within }
import ./steps {
  Action, Hiding, actions_take_in_waits, leads, moves_lead, seen_as, waits_keep_tags,
}

// What one guess leaves for the next.
pub type Guesser {
  loops: List<List<Size>>,
  // How many nodes and moves the graph has.
  graph_size: Work,

  // The first guess goes by tags, and each later one by the groups that the last wrong one gave.
  color_of: List<Size>,
  // One mistake can hide another, and so on down a whole workflow, so this grows with each.
  pub readonly caution: Size = 0,

  // The most that a guess may read as it lists actions. If it needs more, its anchors are kept in
  // `cut_short` and are tried again with twice as much.
  pub readonly work_limit: Work,
  cut_short: Anchors? = none,
}

pub type Outcome<Tag: Key + Copy + Owned, Label: Key + Copy + Owned> =
  | right(Observation<Tag, Label>)
  // The guess was wrong or was cut short, after about this much work.
  | wasted(Work)

// The first guess's limit, for each node and move in the graph.
const first_share = 4

pub fn Guesser.new<Tag: Key + Copy + Owned, Label: Key + Copy + Owned>(
  graph: Graph<Tag, Label>,
  hiding: Hiding<Label>,
) -> Guesser {
  claim terminates
  claim never panics
  claim result.is_for(graph, hiding.labels)

  var tags = Set<Tag>()
  graph_size = size_of(graph)
  Guesser {
    loops: silent_loops(graph, hiding),
    graph_size,
    color_of: graph.nodes.map(node => intern(edit tags, node.tag)),
    work_limit: graph_size.saturating_mul(first_share),
  }
}

// It stops when its caution covers every node, or its limit can't grow.
pub fn Guesser.can_guess(self) -> Bool {
  @caution < @color_of.size and @work_limit < Int.max_value()
}

pub fn Guesser.guess<Tag: Key + Copy + Owned, Label: Key + Copy + Owned>(
  edit self,
  graph: Graph<Tag, Label>,
  hiding: Hiding<Label>,
) -> Outcome<Tag, Label> {
  proved require @is_for(graph, hiding.labels), @can_guess()

  claim terminates
  claim never panics
  claim @is_for(graph, hiding.labels)
  claim if result is :right(seen) {
    has_distinct_groups(seen) and lists_actions(seen.graph, graph, hiding.labels, seen.group_of)
  } else {
    @caution > old @caution or (@caution == old @caution and @work_limit > old @work_limit)
  }

  anchors = @cut_short.take() else anchoring.choose(graph, hiding, @loops, @color_of, @caution)
  proof anchors_stand_in(graph, hiding.labels, anchors)
  kept = Kept.marked(anchors.is_kept)
  reduced = reduce_blocks(graph, hiding, anchors.anchor_of, kept)

  // A guess may reach its limit, so it takes one more to use up the allowance.
  actions = saturate_within(reduced.graph, hiding, Allowance.of(@work_limit + 1)) else {
    spent = @work_limit
    @work_limit = spent.saturating_mul(2)
    @cut_short = anchors
    return :wasted(spent)
  }

  seen = reduced.observe(actions, proof_only(graph), proof_only(hiding), proof_only(kept))
  if has_dropped_moves(seen, graph, hiding, kept) { return :right(seen) }
  @color_of = seen.group_of
  @caution = 2 * @caution + 1
  :wasted(@graph_size)
}

fn size_of<Tag: Key + Copy + Owned, Label: Key + Copy + Owned>(graph: Graph<Tag, Label>) -> Work {
  claim never panics
  claim result >= graph.nodes.size

  var size: Work = graph.nodes.size
  for node in graph.nodes { size = size.saturating_add(node.moves.size) }
  size
}

// The anchors were right if each group can still make the moves of its members that weren't kept.
fn has_dropped_moves<Tag: Key + Copy + Owned, Label: Key + Copy + Owned>(
  seen: Observation<Tag, Label>,
  graph: Graph<Tag, Label>,
  hiding: Hiding<Label>,
  kept: Kept,
) -> Bool {
  proved require keeps_tags(seen.graph, graph, seen.group_of)

  claim never panics
  claim if result {
    lists_dropped_moves(seen.graph, graph, hiding.labels, seen.group_of, kept)
  }

  var offers = Map<Size, Set<Move<Action<Label>>>>()
  for from, node in graph.nodes {
    invariant every group, moves in offers {
      every move in moves { seen.graph.has_move(group, move.label, move.to) }
    }

    if kept.has(from) { continue }
    group = seen.group_of[from]
    if not offers.has(group) { offers[group] = Set.of(seen.graph.nodes[group].moves) }
    offered = offers[group]
    prove every move in offered { seen.graph.has_move(group, move.label, move.to) }
    for at, move in node.moves {
      invariant every done in node.moves[..at] {
        seen.graph.has_move(
          group,
          seen_as(graph, hiding.labels, from, done),
          seen.group_of[done.to],
        )
      }

      image = Move { label: hiding.action_of(graph, from, move), to: seen.group_of[move.to] }
      if not offered.has(image) { return false }
    }
  }

  true
}

pub spec fn Guesser.is_for<Tag: Key + Copy + Owned, Label: Key + Copy + Owned>(
  self,
  graph: Graph<Tag, Label>,
  hidden: [Label],
) -> Bool {
  @color_of.size == graph.nodes.size
    and @work_limit >= graph.nodes.size
    and (every members in @loops { is_silent_loop(graph, hidden, members) })
    and if @cut_short is some(anchors) { anchors.are_reached(graph, hidden) }
}
