// Makes a graph smaller before its waits and steps are listed, since there can be quadratically
// many, and then carries the groups that they give back to the whole graph.

part proofs/reducing

import ./folding {
  Kept, can_fold, fold, invents_no_action, keeps_moves, keeps_tags, kept_moves_lead,
  mirror_keeps_actions, mirrors_hiding, moves_invent_no_action,
}
import ./graphs { Graph }
import ./numbering { is_numbering, join_mappings, numberings_join }
import ./observations { Observation, has_distinct_groups, lists_actions, merge_actions }
import ./quotient { Quotient, group_blocks, merge }
import ./refinement { refine }
import ./saturation { is_saturation }
import ./steps {
  Action, Hiding, actions_take_in_waits, leads, moves_lead, seen_as, waits, waits_can_be_empty,
  waits_stay_in,
}

// A smaller graph, and the node there that stands in for each of the whole graph's.
pub data Reduction<Tag: Key + Copy + Owned, Label: Key + Copy + Owned> {
  graph: Graph<Tag, Label>,
  home_of: List<Size>,
}

// Merges the nodes that are alike move for move, which would each get a copy of the same steps.
pub fn reduce<Tag: Key + Copy + Owned, Label: Key + Copy + Owned>(
  graph: Graph<Tag, Label>,
  hiding: Hiding<Label>,
) -> Reduction<Tag, Label> {
  claim terminates
  claim never panics
  claim result.stands_for(graph, hiding.labels, :all)
  claim mirrors_hiding(result.graph, graph, hiding.labels, result.home_of)

  merged = merge(graph, refine(graph))
  proof mirror_keeps_actions(merged.graph, graph, hiding.labels, merged.group_of)
  proof moves_lead(graph, hiding.labels)
  Reduction { graph: merged.graph, home_of: merged.group_of }
}

// Folds each block into one node that has its kept members' moves, and reduces the graph of those.
pub fn reduce_blocks<Tag: Key + Copy + Owned, Label: Key + Copy + Owned>(
  graph: Graph<Tag, Label>,
  hiding: Hiding<Label>,
  block_of: [Size],
  kept: Kept,
) -> Reduction<Tag, Label> {
  proved require can_fold(graph, hiding.labels, block_of, kept)

  claim terminates
  claim never panics
  claim result.stands_for(graph, hiding.labels, kept)

  (folded_of, first_members) = group_blocks(block_of, graph.nodes.size)
  tags = first_members.map(member => graph.nodes[member].tag)
  folded = fold(graph, hiding, folded_of, tags, kept)
  proof moves_invent_no_action(folded, graph, hiding.labels, folded_of, kept)
  reduced = reduce(folded, hiding)
  home_of = join_mappings(folded_of, reduced.home_of)
  proof numberings_join(folded_of, reduced.home_of, home_of, reduced.graph.nodes.size)
  proof reductions_join(reduced, folded, graph, hiding.labels, folded_of, home_of, kept)
  Reduction { graph: reduced.graph, home_of }
}

// Groups the whole graph's nodes, given the smaller graph's waits and steps. The groups are right
// if they can also make the moves that weren't kept.
pub fn Reduction.observe(
  self,
  actions: Graph<Tag, Action<Label>>,
  whole: ProofOnly<Graph<Tag, Label>>,
  hiding: ProofOnly<Hiding<Label>>,
  kept: ProofOnly<Kept>,
) -> Observation<Tag, Label> {
  proved require @stands_for(whole, hiding.labels, kept),
    is_saturation(actions, @graph, hiding.labels)

  claim terminates
  claim never panics
  claim has_distinct_groups(result) and keeps_tags(result.graph, whole, result.group_of)
  claim if lists_dropped_moves(result.graph, whole, hiding.labels, result.group_of, kept) {
    lists_actions(result.graph, whole, hiding.labels, result.group_of)
  }

  seen = merge_actions<Tag, Label>(actions, proof_only(@graph), hiding)
  group_of = join_mappings(@home_of, seen.group_of)
  proof numberings_join(@home_of, seen.group_of, group_of, seen.graph.nodes.size)
  proof if lists_dropped_moves(seen.graph, whole, hiding.labels, group_of, kept) {
    dropping_is_safe(seen, self, whole, hiding.labels, group_of, kept)
  }

  Quotient { graph: seen.graph, group_of, history: seen.history }
}

// The smaller graph does nothing that the whole one can't, and can match its kept nodes' moves.
pub spec fn Reduction.stands_for(
  self,
  whole: Graph<Tag, Label>,
  hidden: [Label],
  kept: Kept,
) -> Bool {
  is_numbering(@home_of, @graph.nodes.size)
    and keeps_tags(@graph, whole, @home_of)
    and invents_no_action(@graph, whole, hidden, @home_of)
    and every from, node in whole.nodes {
      if kept.has(from) {
        every move in node.moves {
          leads(
            @graph,
            hidden,
            @home_of[from],
            seen_as(whole, hidden, from, move),
            @home_of[move.to],
          )
        }
      }
    }
}

// Each node that isn't kept has its moves listed by its group.
pub spec fn lists_dropped_moves<Tag: Key + Copy + Owned, Label: Key + Copy + Owned>(
  actions: Graph<Tag, Action<Label>>,
  graph: Graph<Tag, Label>,
  hidden: [Label],
  group_of: [Size],
  kept: Kept,
) -> Bool {
  every from in 0..graph.nodes.size {
    kept.has(from) or lists_moves_of(actions, graph, hidden, group_of, from)
  }
}

pub spec fn lists_moves_of<Tag: Key + Copy + Owned, Label: Key + Copy + Owned>(
  actions: Graph<Tag, Action<Label>>,
  graph: Graph<Tag, Label>,
  hidden: [Label],
  group_of: [Size],
  from: Int,
) -> Bool {
  group_of.size == graph.nodes.size
    and graph.nodes.get(from) is some(node)
    and every move in node.moves {
      actions.has_move(group_of[from], seen_as(graph, hidden, from, move), group_of[move.to])
    }
}
