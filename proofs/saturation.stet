// Why the lists of waits and steps are complete.

part of saturation

// These are the graph's first nodes, each with a move for each of its waits and steps.
spec fn are_saturated<Tag: Key + Copy + Owned, Label: Key + Copy + Owned>(
  nodes: [Node<Tag, Action<Label>>],
  graph: Graph<Tag, Label>,
  hidden: [Label],
) -> Bool {
  nodes.size <= graph.nodes.size and every from, node in nodes {
    node.tag == graph.nodes[from].tag and are_actions_of(node.moves, graph, hidden, from)
  }
}

spec fn lists_silent_moves<Tag: Key + Copy + Owned, Label: Key + Copy + Owned>(
  silent: [List<Size>],
  graph: Graph<Tag, Label>,
  hidden: [Label],
) -> Bool {
  silent.size == graph.nodes.size
    and every from, targets in silent { are_silent_targets(targets, graph, hidden, from) }
}

spec fn are_silent_targets<Tag: Key + Copy + Owned, Label: Key + Copy + Owned>(
  targets: [Size],
  graph: Graph<Tag, Label>,
  hidden: [Label],
  from: Int,
) -> Bool {
  node = graph.nodes.get(from) else return false
  (every to in targets {
    any move in node.moves {
      move.to == to and seen_as(graph, hidden, from, move) is :wait
    }
  })
    and every move in node.moves {
      seen_as(graph, hidden, from, move) is not :wait or targets.has(move.to)
    }
}

// Each of these is where a wait and then one move of that action lead.
spec fn are_after_moves<Tag: Key + Copy + Owned, Label: Key + Copy + Owned>(
  starts: Map<Action<Label>, List<Size>>,
  graph: Graph<Tag, Label>,
  hidden: [Label],
  from: Int,
) -> Bool {
  every action, targets in starts {
    every to in targets {
      any middle, node in graph.nodes {
        waits(graph, hidden, from, middle) and any move in node.moves {
          move.to == to and seen_as(graph, hidden, middle, move) == action
        }
      }
    }
  }
}

spec fn has_moves<Tag: Key + Copy + Owned, Label: Key + Copy + Owned>(
  starts: Map<Action<Label>, List<Size>>,
  graph: Graph<Tag, Label>,
  hidden: [Label],
  middle: Int,
  moves: [Move<Label>],
) -> Bool {
  every move in moves {
    seen_as(graph, hidden, middle, move) is :wait
      or (starts.get(seen_as(graph, hidden, middle, move)) is some(targets)
        and targets.has(move.to))
  }
}

spec fn are_after_waits<Tag: Key + Copy + Owned, Label: Key + Copy + Owned>(
  nodes: [Size],
  graph: Graph<Tag, Label>,
  hidden: [Label],
  starts: [Size],
) -> Bool {
  every node in nodes {
    node < graph.nodes.size and any start in starts { waits(graph, hidden, start, node) }
  }
}

proof fn silent_moves_extend_waits<Tag: Key + Copy + Owned, Label: Key + Copy + Owned>(
  targets: [Size],
  graph: Graph<Tag, Label>,
  hidden: [Label],
  starts: [Size],
  node: Size,
) {
  require are_silent_targets(targets, graph, hidden, node),
    every start in starts { start < graph.nodes.size }
  require any start in starts { waits(graph, hidden, start, node) }

  claim are_after_waits(targets, graph, hidden, starts)

  prove every to in targets { waits(graph, hidden, node, to) } by { moves_lead(graph, hidden) }

  waits_join(graph, hidden)
}

proof fn closed_sets_have_waits<Tag: Key + Copy + Owned, Label: Key + Copy + Owned>(
  nodes: [Size],
  silent: [List<Size>],
  graph: Graph<Tag, Label>,
  hidden: [Label],
) {
  require lists_silent_moves(silent, graph, hidden)
  require every node in nodes {
    node < silent.size and every to in silent[node] { nodes.has(to) }
  }

  claim every from in nodes {
    every to in 0..graph.nodes.size {
      if waits(graph, hidden, from, to) { nodes.has(to) }
    }
  }

  waits_stay_in(graph, hidden, node => any other in nodes { other == node })
}
