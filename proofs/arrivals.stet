// What the lists of arrivals hold, and why following them backward finds real waits and steps.

part of arrivals

// Each of these is a move into the node.
spec fn arrive_at<Tag: Key + Copy + Owned, Label: Key + Copy + Owned>(
  silent: [Size],
  seen: [Arrival],
  actions: [Action<Label>],
  graph: Graph<Tag, Label>,
  hidden: [Label],
  to: Int,
) -> Bool {
  (every from in silent {
    from < graph.nodes.size and leads(graph, hidden, from, :wait, to)
  })
    and every arrival in seen {
      arrival.from < graph.nodes.size
        and arrival.action < actions.size
        and leads(graph, hidden, arrival.from, actions[arrival.action], to)
    }
}

spec fn is_listed<Label: Key + Copy + Owned>(
  silent: [Size],
  seen: [Arrival],
  actions: [Action<Label>],
  from: Int,
  action: Action<Label>,
) -> Bool {
  if action is :wait {
    return any source in silent { source == from }
  }

  any arrival in seen {
    arrival.from == from and actions.get(arrival.action) == action
  }
}

spec fn are_arrivals<Tag: Key + Copy + Owned, Label: Key + Copy + Owned>(
  silent: [List<Size>],
  seen: [List<Arrival>],
  actions: [Action<Label>],
  graph: Graph<Tag, Label>,
  hidden: [Label],
) -> Bool {
  silent.size == graph.nodes.size
    and seen.size == graph.nodes.size
    and not actions.has(:wait)
    and every to in 0..graph.nodes.size {
      arrive_at(silent[to], seen[to], actions, graph, hidden, to)
    }
}

spec fn has_arrival<Tag: Key + Copy + Owned, Label: Key + Copy + Owned>(
  silent: [List<Size>],
  seen: [List<Arrival>],
  actions: [Action<Label>],
  graph: Graph<Tag, Label>,
  hidden: [Label],
  from: Int,
  move: Move<Label>,
) -> Bool {
  move.to < silent.size
    and move.to < seen.size
    and is_listed(silent[move.to], seen[move.to], actions, from, seen_as(graph, hidden, from, move))
}

// The nodes are all different, and are just those that have a mark.
spec fn are_marked(nodes: [Size], marks: [Bool]) -> Bool {
  nodes.all_distinct(node => node)
    and (every node in nodes { node < marks.size and marks[node] })
    and every node, mark in marks {
      not mark or any other in nodes { other == node }
    }
}

spec fn has_movers(sources: Map<Size, List<Size>>, arrivals: [Arrival]) -> Bool {
  every arrival in arrivals {
    sources.get(arrival.action) is some(movers) and movers.has(arrival.from)
  }
}

// Two actions in a row make one, if either of them is a wait.
pub proof fn leading_joins<Tag: Key + Copy + Owned, Label: Key + Copy + Owned>(
  graph: Graph<Tag, Label>,
  hidden: [Label],
  starts: [Size],
  first: Action<Label>,
  middles: [Size],
  second: Action<Label>,
  ends: [Size],
) {
  require all_lead_into(starts, graph, hidden, first, middles)
  require all_lead_into(middles, graph, hidden, second, ends)

  claim if first is :wait { all_lead_into(starts, graph, hidden, second, ends) }
  claim if second is :wait { all_lead_into(starts, graph, hidden, first, ends) }

  actions_take_in_waits(graph, hidden, first)
}
