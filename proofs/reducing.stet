// Why the groups of a reduced graph are those of the whole one.

part of reducing

// What stands in for a folded graph stands in for the whole one too.
proof fn reductions_join<Tag: Key + Copy + Owned, Label: Key + Copy + Owned>(
  reduced: Reduction<Tag, Label>,
  folded: Graph<Tag, Label>,
  graph: Graph<Tag, Label>,
  hidden: [Label],
  folded_of: [Size],
  home_of: [Size],
  kept: Kept,
) {
  require mirrors_hiding(reduced.graph, folded, hidden, reduced.home_of)
  require keeps_tags(folded, graph, folded_of), invents_no_action(folded, graph, hidden, folded_of)
  require is_numbering(home_of, reduced.graph.nodes.size), home_of.size == folded_of.size
  require every node, middle in folded_of { home_of[node] == reduced.home_of[middle] }
  require every from, node in graph.nodes {
    if kept.has(from) {
      keeps_moves(folded.nodes, hidden, folded_of, from, node.moves)
    }
  }

  claim keeps_tags(reduced.graph, graph, home_of)
  claim invents_no_action(reduced.graph, graph, hidden, home_of)
  claim every from, node in graph.nodes {
    if kept.has(from) {
      every move in node.moves {
        leads(
          reduced.graph,
          hidden,
          home_of[from],
          seen_as(graph, hidden, from, move),
          home_of[move.to],
        )
      }
    }
  } by {
    if kept.has(from) { kept_moves_lead(folded, graph, hidden, folded_of, from) }
  }
}

// Two actions in a row are listed as one if either is a wait, and so is an empty wait.
spec fn is_closed<Tag: Key + Copy + Owned, Label: Key + Copy + Owned>(
  actions: Graph<Tag, Action<Label>>,
) -> Bool {
  every from, node in actions.nodes {
    actions.has_move(from, :wait, from) and every first in node.moves {
      every second in actions.nodes[first.to].moves {
        (first.label is not :wait or actions.has_move(from, second.label, second.to))
          and (second.label is not :wait or actions.has_move(from, first.label, second.to))
      }
    }
  }
}

proof fn lists_are_closed<Tag: Key + Copy + Owned, Label: Key + Copy + Owned>(
  actions: Graph<Tag, Action<Label>>,
  graph: Graph<Tag, Label>,
  hidden: [Label],
  group_of: [Size],
) {
  require lists_actions(actions, graph, hidden, group_of)
  require every group in 0..actions.nodes.size { group_of.has(group) }

  claim is_closed(actions)

  prove every from, group in group_of { actions.has_move(group, :wait, group) } by {
    waits_can_be_empty(graph, hidden)
    prove leads(graph, hidden, from, :wait, from)
  }

  prove every group in group_of {
    every first in actions.nodes[group].moves {
      every second in actions.nodes[first.to].moves {
        (first.label is not :wait or actions.has_move(group, second.label, second.to))
          and (second.label is not :wait or actions.has_move(group, first.label, second.to))
      }
    }
  } by {
    actions_take_in_waits(graph, hidden, first.label)
    actions_take_in_waits(graph, hidden, second.label)
  }
}

proof fn closed_lists_have_waits<Tag: Key + Copy + Owned, Label: Key + Copy + Owned>(
  actions: Graph<Tag, Action<Label>>,
  graph: Graph<Tag, Label>,
  hidden: [Label],
  group_of: [Size],
  group: Int,
  action: Action<Label>,
) {
  require is_closed(actions), keeps_tags(actions, graph, group_of)
  require every from in 0..graph.nodes.size {
    lists_moves_of(actions, graph, hidden, group_of, from)
  }

  claim every from, source in group_of {
    every to, target in group_of {
      if actions.has_move(group, action, source) and waits(graph, hidden, from, to) {
        actions.has_move(group, action, target)
      }
    }
  }

  waits_stay_in(
    graph,
    hidden,
    node => group_of.get(node) is some(target) and actions.has_move(group, action, target),
  )
}

proof fn closed_lists_have_actions<Tag: Key + Copy + Owned, Label: Key + Copy + Owned>(
  actions: Graph<Tag, Action<Label>>,
  graph: Graph<Tag, Label>,
  hidden: [Label],
  group_of: [Size],
  from: Int,
  action: Action<Label>,
) {
  require is_closed(actions), keeps_tags(actions, graph, group_of), 0 <= from < graph.nodes.size
  require every node in 0..graph.nodes.size {
    lists_moves_of(actions, graph, hidden, group_of, node)
  }

  claim every to, target in group_of {
    if leads(graph, hidden, from, action, to) { actions.has_move(group_of[from], action, target) }
  }

  closed_lists_have_waits(actions, graph, hidden, group_of, group_of[from], :wait)

  closed_lists_have_waits(actions, graph, hidden, group_of, group_of[from], action)
}

// The smaller graph does nothing that the whole one can't. If its groups also have each of the
// whole one's moves, they have all of its waits and steps.
proof fn dropping_is_safe<Tag: Key + Copy + Owned, Label: Key + Copy + Owned>(
  seen: Observation<Tag, Label>,
  reduced: Reduction<Tag, Label>,
  graph: Graph<Tag, Label>,
  hidden: [Label],
  group_of: [Size],
  kept: Kept,
) {
  require reduced.stands_for(graph, hidden, kept)
  require lists_actions(seen.graph, reduced.graph, hidden, seen.group_of)
  require every group in 0..seen.graph.nodes.size { seen.group_of.has(group) }
  require group_of.size == reduced.home_of.size,
    every node, home in reduced.home_of { group_of[node] == seen.group_of[home] }
  require lists_dropped_moves(seen.graph, graph, hidden, group_of, kept)

  claim lists_actions(seen.graph, graph, hidden, group_of)

  prove every action: Action<Label> {
    every from, group in group_of {
      every to, target in group_of {
        if leads(graph, hidden, from, action, to) { seen.graph.has_move(group, action, target) }
      }
    }
  } by {
    lists_are_closed(seen.graph, reduced.graph, hidden, seen.group_of)
    closed_lists_have_actions(seen.graph, graph, hidden, group_of, from, action)
  }
}
