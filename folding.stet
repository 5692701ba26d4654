// Builds the smaller graph when labels are hidden. A group's members needn't have the same moves
// then, so it takes those of them all.

import ./graphs { Graph, Move, Node }
import ./steps { Action, Hiding }

// Makes a group for each tag, with the moves of the members that are kept. A move is left out if
// it's silent and stays in its group, or if it looks the same from outside as an earlier one.
pub fn fold<Tag: Key + Copy + Owned, Label: Key + Copy + Owned>(
  graph: Graph<Tag, Label>,
  hiding: Hiding<Label>,
  group_of: [Size],
  tags: [Tag],
  is_kept: [Bool],
) -> Graph<Tag, Label> {
  var groups = tags.map(tag => Node<Tag, Label> { tag, moves: [] })
  var found = Set<(Size, Move<Action<Label>>)>()
  for from, node in graph.nodes {
    if not is_kept[from] { continue }
    for move in node.moves {
      (group, to) = (group_of[from], group_of[move.to])
      action = hiding.action_of(graph, from, move)
      if action is :wait and to == group { continue }
      if found.put((group, Move { label: action, to })) {
        groups[group].moves.push(Move { label: move.label, to })
      }
    }
  }

  Graph.of_nodes(groups) catch _ { panic("every group has a tag") }
}
