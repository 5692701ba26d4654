// Lists each node's waits and steps, as the moves of a new graph.

import ./graphs { Graph, Move, Node }
import ./steps { Action, Hiding }

pub fn saturate<Tag: Key + Copy + Owned, Label: Key + Copy + Owned>(
  graph: Graph<Tag, Label>,
  hiding: Hiding<Label>,
) -> Graph<Tag, Action<Label>> {
  // Many steps can end at one wide node, so its silent moves are only picked out once.
  silent = List.filled_by(graph.nodes.size, from => silent_targets(graph, hiding, from))
  nodes = List.filled_by(graph.nodes.size, from => Node {
    tag: graph.nodes[from].tag,
    moves: actions_from(graph, hiding, silent, from),
  })

  Graph.of_nodes(nodes) catch _ { panic("every action ends at a node") }
}

fn silent_targets<Tag: Key + Copy + Owned, Label: Key + Copy + Owned>(
  graph: Graph<Tag, Label>,
  hiding: Hiding<Label>,
  from: Size,
) -> List<Size> {
  graph.nodes[from].moves.filter(move => hiding.is_silent(graph, from, move)).map(move => move.to)
}

fn actions_from<Tag: Key + Copy + Owned, Label: Key + Copy + Owned>(
  graph: Graph<Tag, Label>,
  hiding: Hiding<Label>,
  silent: [List<Size>],
  from: Size,
) -> List<Move<Action<Label>>> {
  // Where each action is just before its last wait.
  var starts = Map<Action<Label>, List<Size>>()
  for middle in after_waiting(silent, [from]) {
    for move in graph.nodes[middle].moves {
      action = hiding.action_of(graph, middle, move)
      if action is not :wait { starts.get_or_insert(action, []).push(move.to) }
    }
  }

  starts[:wait] = [from]
  var moves = List<Move<Action<Label>>>()
  for action, nodes in starts {
    for to in after_waiting(silent, nodes) { moves.push(Move { label: action, to }) }
  }

  moves
}

// The nodes that a wait can lead to from any of these.
fn after_waiting(silent: [List<Size>], starts: [Size]) -> List<Size> {
  var found = Set.of(starts), done = 0
  while done < found.size {
    node = found.key_at(done)
    found.extend(silent[node])
    done += 1
  }

  found.into_list()
}
