// What someone outside can observe of a graph whose labels are partly hidden.

part proofs/observations

import ./folding {
  can_match_kept, invents_no_move, keeps_moves, keeps_tags, leads_into, mirrors_hiding,
  moves_invent_no_action, moves_keep_actions,
}
import ./graphs { Graph }
import ./likeness { are_alike, are_alike_hiding, behave_alike }
import ./likeness_laws { hiding_mirror_keeps_likeness, saturation_keeps_likeness }
import ./numbering { is_numbering }
import ./quotient { Quotient, blocks_are_bisimilar, merge }
import ./refinement { refine }
import ./saturation { is_saturation }
import ./steps { Action, Hiding, leads, moves_lead }

// Groups of nodes, whose graph has a move for each of their waits and steps.
pub type Observation<Tag: Key + Copy + Owned, Label: Key + Copy + Owned> =
  Quotient<Tag, Action<Label>>

// Groups the nodes of a graph that behave alike, given the list of its waits and steps.
pub fn merge_actions<Tag: Key + Copy + Owned, Label: Key + Copy + Owned>(
  actions: Graph<Tag, Action<Label>>,
  graph: ProofOnly<Graph<Tag, Label>>,
  hiding: ProofOnly<Hiding<Label>>,
) -> Observation<Tag, Label> {
  proved require is_saturation(actions, graph, hiding.labels)

  claim terminates
  claim never panics
  claim has_distinct_groups(result)
    and lists_actions(result.graph, graph, hiding.labels, result.group_of)

  merge(actions, refine(actions))
}

// The groups are numbered in order, and the history tells each from all the others.
pub spec fn has_distinct_groups<Tag: Key + Copy + Owned, Label: Key + Copy + Owned>(
  seen: Observation<Tag, Label>,
) -> Bool {
  is_numbering(seen.group_of, seen.graph.nodes.size)
    and seen.history.describes(seen.graph)
    and seen.history.block_of.all_distinct(block => block)
}

// Each node's group has its tag, and has a move just where the node has an action into a group.
pub spec fn lists_actions<Tag: Key + Copy + Owned, Label: Key + Copy + Owned>(
  actions: Graph<Tag, Action<Label>>,
  graph: Graph<Tag, Label>,
  hidden: [Label],
  group_of: [Size],
) -> Bool {
  keeps_tags(actions, graph, group_of)
    and (every from, group in group_of {
      every move in actions.nodes[group].moves {
        leads_into(graph, hidden, group_of, from, move.label, move.to)
      }
    })
    and every action: Action<Label> {
      every from, group in group_of {
        every to, target in group_of {
          if leads(graph, hidden, from, action, to) { actions.has_move(group, action, target) }
        }
      }
    }
}
