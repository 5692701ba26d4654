// Why merging and explaining the graph of waits and steps does the same for the graph itself.

part of observing

spec fn lists_moves_of<Tag: Key + Copy + Owned, Label: Key + Copy + Owned>(
  actions: Graph<Tag, Action<Label>>,
  graph: Graph<Tag, Label>,
  hidden: [Label],
  group_of: [Size],
  from: Int,
) -> Bool {
  group_of.size == graph.nodes.size
    and graph.nodes.get(from) is some(node)
    and every move in node.moves {
      actions.has_move(group_of[from], seen_as(graph, hidden, from, move), group_of[move.to])
    }
}

spec fn lists_dropped_moves<Tag: Key + Copy + Owned, Label: Key + Copy + Owned>(
  actions: Graph<Tag, Action<Label>>,
  graph: Graph<Tag, Label>,
  hidden: [Label],
  group_of: [Size],
  kept: Kept,
) -> Bool {
  every from in 0..graph.nodes.size {
    kept.has(from) or lists_moves_of(actions, graph, hidden, group_of, from)
  }
}

proof fn anchors_stand_in<Tag: Key + Copy + Owned, Label: Key + Copy + Owned>(
  graph: Graph<Tag, Label>,
  hidden: [Label],
  anchors: Anchors,
) {
  require anchors.are_reached(graph, hidden)

  claim can_fold(graph, hidden, anchors.anchor_of, :marked(anchors.is_kept))

  prove every node, anchor in anchors.anchor_of { graph.has_same_tag(node, anchor) } by {
    waits_keep_tags(graph, hidden, node)
  }

  prove every from, anchor in anchors.anchor_of {
    every kept, node in graph.nodes {
      if anchors.is_kept[kept] and anchors.anchor_of[kept] == anchor {
        every move in node.moves {
          leads(graph, hidden, from, seen_as(graph, hidden, kept, move), move.to)
        }
      }
    }
  } by {
    prove every move in node.moves {
      leads(graph, hidden, from, seen_as(graph, hidden, kept, move), move.to)
    } by {
      moves_lead(graph, hidden)
      actions_take_in_waits(graph, hidden, seen_as(graph, hidden, kept, move))
    }
  }
}

proof fn mirrors_keep_lists<Tag: Key + Copy + Owned, Label: Key + Copy + Owned>(
  seen: Quotient<Tag, Action<Label>>,
  small: Quotient<Tag, Label>,
  graph: Graph<Tag, Label>,
  hidden: [Label],
  group_of: [Size],
) {
  require mirrors_hiding(small.graph, graph, hidden, small.group_of)
  require lists_actions(seen.graph, small.graph, hidden, seen.group_of)
  require group_of.size == graph.nodes.size
  require every node, group in small.group_of { group_of[node] == seen.group_of[group] }

  claim lists_actions(seen.graph, graph, hidden, group_of)
}

// Two actions in a row are listed as one if either is a wait, and so is an empty wait.
spec fn is_closed<Tag: Key + Copy + Owned, Label: Key + Copy + Owned>(
  actions: Graph<Tag, Action<Label>>,
) -> Bool {
  every from, node in actions.nodes {
    actions.has_move(from, :wait, from) and every first in node.moves {
      every second in actions.nodes[first.to].moves {
        (first.label is not :wait or actions.has_move(from, second.label, second.to))
          and (second.label is not :wait or actions.has_move(from, first.label, second.to))
      }
    }
  }
}

proof fn lists_are_closed<Tag: Key + Copy + Owned, Label: Key + Copy + Owned>(
  actions: Graph<Tag, Action<Label>>,
  graph: Graph<Tag, Label>,
  hidden: [Label],
  group_of: [Size],
) {
  require lists_actions(actions, graph, hidden, group_of)
  require every group in 0..actions.nodes.size { group_of.has(group) }

  claim is_closed(actions)

  prove every from, group in group_of { actions.has_move(group, :wait, group) } by {
    waits_can_be_empty(graph, hidden)
    prove leads(graph, hidden, from, :wait, from)
  }

  prove every group in group_of {
    every first in actions.nodes[group].moves {
      every second in actions.nodes[first.to].moves {
        (first.label is not :wait or actions.has_move(group, second.label, second.to))
          and (second.label is not :wait or actions.has_move(group, first.label, second.to))
      }
    }
  } by {
    actions_take_in_waits(graph, hidden, first.label)
    actions_take_in_waits(graph, hidden, second.label)
  }
}

proof fn closed_lists_have_waits<Tag: Key + Copy + Owned, Label: Key + Copy + Owned>(
  actions: Graph<Tag, Action<Label>>,
  graph: Graph<Tag, Label>,
  hidden: [Label],
  group_of: [Size],
  group: Int,
  action: Action<Label>,
) {
  require is_closed(actions), keeps_tags(actions, graph, group_of)
  require every from in 0..graph.nodes.size {
    lists_moves_of(actions, graph, hidden, group_of, from)
  }

  claim every from, source in group_of {
    every to, target in group_of {
      if actions.has_move(group, action, source) and waits(graph, hidden, from, to) {
        actions.has_move(group, action, target)
      }
    }
  }

  waits_stay_in(
    graph,
    hidden,
    node => group_of.get(node) is some(target) and actions.has_move(group, action, target),
  )
}

proof fn closed_lists_have_actions<Tag: Key + Copy + Owned, Label: Key + Copy + Owned>(
  actions: Graph<Tag, Action<Label>>,
  graph: Graph<Tag, Label>,
  hidden: [Label],
  group_of: [Size],
  from: Int,
  action: Action<Label>,
) {
  require is_closed(actions), keeps_tags(actions, graph, group_of), 0 <= from < graph.nodes.size
  require every node in 0..graph.nodes.size {
    lists_moves_of(actions, graph, hidden, group_of, node)
  }

  claim every to, target in group_of {
    if leads(graph, hidden, from, action, to) { actions.has_move(group_of[from], action, target) }
  }

  closed_lists_have_waits(actions, graph, hidden, group_of, group_of[from], :wait)

  closed_lists_have_waits(actions, graph, hidden, group_of, group_of[from], action)
}

// The folded graph does nothing that the whole one can't. If its groups also have each of the whole
// one's moves, they have all of its waits and steps.
proof fn dropping_is_safe<Tag: Key + Copy + Owned, Label: Key + Copy + Owned>(
  seen: Quotient<Tag, Action<Label>>,
  folded: Graph<Tag, Label>,
  graph: Graph<Tag, Label>,
  hidden: [Label],
  home_of: [Size],
  group_of: [Size],
  kept: Kept,
) {
  require lists_actions(seen.graph, folded, hidden, seen.group_of)
  require every group in 0..seen.graph.nodes.size { seen.group_of.has(group) }
  require keeps_tags(folded, graph, home_of), invents_no_action(folded, graph, hidden, home_of)
  require group_of.size == home_of.size,
    every node, home in home_of { group_of[node] == seen.group_of[home] }
  require every from, node in graph.nodes {
    if kept.has(from) { keeps_moves(folded.nodes, hidden, home_of, from, node.moves) }
  }

  require lists_dropped_moves(seen.graph, graph, hidden, group_of, kept)

  claim lists_actions(seen.graph, graph, hidden, group_of)

  prove every from in 0..graph.nodes.size {
    lists_moves_of(seen.graph, graph, hidden, group_of, from)
  } by {
    if kept.has(from) { kept_moves_lead(folded, graph, hidden, home_of, from) }
  }

  prove every action: Action<Label> {
    every from, group in group_of {
      every to, target in group_of {
        if leads(graph, hidden, from, action, to) { seen.graph.has_move(group, action, target) }
      }
    }
  } by {
    lists_are_closed(seen.graph, folded, hidden, seen.group_of)
    closed_lists_have_actions(seen.graph, graph, hidden, group_of, from, action)
  }
}

// A graph that has just its members' moves behaves as the groups that `observe` made do.
pub proof fn folding_mirrors<Tag: Key + Copy + Owned, Label: Key + Copy + Owned>(
  small: Graph<Tag, Label>,
  seen: Quotient<Tag, Action<Label>>,
  graph: Graph<Tag, Label>,
  hidden: [Label],
) {
  require lists_actions(seen.graph, graph, hidden, seen.group_of)
  require every group in 0..seen.graph.nodes.size { seen.group_of.has(group) }
  require small.nodes.size == seen.graph.nodes.size, keeps_tags(small, graph, seen.group_of)
  require invents_no_move(small.nodes, graph, seen.group_of, :all)
  require every from, node in graph.nodes {
    keeps_moves(small.nodes, hidden, seen.group_of, from, node.moves)
  }

  claim mirrors_hiding(small, graph, hidden, seen.group_of)
    and is_saturation(seen.graph, small, hidden)

  prove can_match_kept(graph, hidden, seen.group_of, :all) by { moves_lead(graph, hidden) }

  moves_keep_actions(small, graph, hidden, seen.group_of)
  moves_invent_no_action(small, graph, hidden, seen.group_of, :all)
}

pub proof fn groups_behave_alike<Tag: Key + Copy + Owned, Label: Key + Copy + Owned>(
  small: Graph<Tag, Label>,
  seen: Quotient<Tag, Action<Label>>,
  graph: Graph<Tag, Label>,
  hidden: [Label],
) {
  require has_distinct_groups(seen), mirrors_hiding(small, graph, hidden, seen.group_of)
  require is_saturation(seen.graph, small, hidden)

  claim every a, first in seen.group_of {
    every b, second in seen.group_of { (first == second) == behave_alike(graph, hidden, a, b) }
  }

  prove every depth in 0..Int.max_value() {
    every a, first in seen.group_of {
      every b, second in seen.group_of {
        are_alike(seen.graph, depth, first, second) == are_alike_hiding(graph, hidden, depth, a, b)
      }
    }
  } by {
    saturation_keeps_likeness(seen.graph, small, hidden, depth)
    hiding_mirror_keeps_likeness(small, graph, hidden, seen.group_of, depth)
  }

  blocks_are_bisimilar(seen.graph, seen.history)
}
