// Why the groups of an observation can be made into the smaller graph.

part of observations

// A graph that has just its members' moves behaves as the observed groups do.
pub proof fn folding_mirrors<Tag: Key + Copy + Owned, Label: Key + Copy + Owned>(
  small: Graph<Tag, Label>,
  seen: Observation<Tag, Label>,
  graph: Graph<Tag, Label>,
  hidden: [Label],
) {
  require lists_actions(seen.graph, graph, hidden, seen.group_of)
  require every group in 0..seen.graph.nodes.size { seen.group_of.has(group) }
  require small.nodes.size == seen.graph.nodes.size, keeps_tags(small, graph, seen.group_of)
  require invents_no_move(small.nodes, graph, seen.group_of, :all)
  require every from, node in graph.nodes {
    keeps_moves(small.nodes, hidden, seen.group_of, from, node.moves)
  }

  claim mirrors_hiding(small, graph, hidden, seen.group_of)
    and is_saturation(seen.graph, small, hidden)

  prove can_match_kept(graph, hidden, seen.group_of, :all) by { moves_lead(graph, hidden) }

  moves_keep_actions(small, graph, hidden, seen.group_of)
  moves_invent_no_action(small, graph, hidden, seen.group_of, :all)
}

pub proof fn groups_behave_alike<Tag: Key + Copy + Owned, Label: Key + Copy + Owned>(
  small: Graph<Tag, Label>,
  seen: Observation<Tag, Label>,
  graph: Graph<Tag, Label>,
  hidden: [Label],
) {
  require has_distinct_groups(seen), mirrors_hiding(small, graph, hidden, seen.group_of)
  require is_saturation(seen.graph, small, hidden)

  claim every a, first in seen.group_of {
    every b, second in seen.group_of { (first == second) == behave_alike(graph, hidden, a, b) }
  }

  prove every depth in 0..Int.max_value() {
    every a, first in seen.group_of {
      every b, second in seen.group_of {
        are_alike(seen.graph, depth, first, second) == are_alike_hiding(graph, hidden, depth, a, b)
      }
    }
  } by {
    saturation_keeps_likeness(seen.graph, small, hidden, depth)
    hiding_mirror_keeps_likeness(small, graph, hidden, seen.group_of, depth)
  }

  blocks_are_bisimilar(seen.graph, seen.history)
}
