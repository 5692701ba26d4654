// Builds the smaller graph when labels are hidden. A group's members needn't have the same moves
// then, so it takes those of them all.

part proofs/folding

import ./graphs { Graph, Move, Node }
import ./quotient { is_image, mirrors }
import ./steps {
  Action, Hiding, actions_take_in_waits, leads, moves_lead, seen_as, waits, waits_stay_in,
}

// The nodes whose moves a fold keeps: all of them, or just those that have a mark.
pub type Kept = all | marked([Bool])

pub fn Kept.has(self, node: Int) -> Bool {
  match self {
    :all => true
    :marked(marks) => marks.get(node) == true
  }
}

// Makes a group for each tag, with the moves of the members that are kept. A move is left out if
// it's silent and stays in its group, or if it looks the same from outside as an earlier one.
pub fn fold<Tag: Key + Copy + Owned, Label: Key + Copy + Owned>(
  graph: Graph<Tag, Label>,
  hiding: Hiding<Label>,
  group_of: [Size],
  tags: [Tag],
  kept: Kept,
) -> Graph<Tag, Label> {
  proved require group_of.size == graph.nodes.size
  proved require every node, group in group_of { tags.get(group) == graph.nodes[node].tag }

  claim terminates
  claim never panics
  claim result.nodes.size == tags.size and keeps_tags(result, graph, group_of)
  claim every number, group in result.nodes {
    group.tag == tags[number] and has_no_spare_moves(group.moves, hiding.labels, number)
  }

  claim invents_no_move(result.nodes, graph, group_of, kept)
  claim every from, node in graph.nodes {
    if kept.has(from) {
      keeps_moves(result.nodes, hiding.labels, group_of, from, node.moves)
    }
  }

  var groups = tags.map(tag => Node<Tag, Label> { tag, moves: [] })
  var found = Set<(Size, Move<Action<Label>>)>()
  for from, node in graph.nodes {
    invariant is_indexed_by(groups, found, hiding.labels, tags)
    invariant invents_no_move(groups, graph, group_of, kept)
    invariant every done in 0..from {
      if kept.has(done) {
        keeps_moves(groups, hiding.labels, group_of, done, graph.nodes[done].moves)
      }
    }

    if not kept.has(from) { continue }
    for at, move in node.moves {
      invariant is_indexed_by(groups, found, hiding.labels, tags)
      invariant invents_no_move(groups, graph, group_of, kept)
      invariant every done in 0..from {
        if kept.has(done) {
          keeps_moves(groups, hiding.labels, group_of, done, graph.nodes[done].moves)
        }
      }

      invariant keeps_moves(groups, hiding.labels, group_of, from, node.moves[..at])

      (group, to) = (group_of[from], group_of[move.to])
      action = hiding.action_of(graph, from, move)
      if action is :wait and to == group { continue }
      if found.put((group, Move { label: action, to })) {
        groups[group].moves.push(Move { label: move.label, to })
      }
    }
  }

  Graph.of_nodes(groups) catch _ { panic("every group has a tag") }
}

// The members of each block have one tag, and can match the moves of those that are kept.
pub spec fn can_fold<Tag: Key + Copy + Owned, Label: Key + Copy + Owned>(
  graph: Graph<Tag, Label>,
  hidden: [Label],
  block_of: [Size],
  kept: Kept,
) -> Bool {
  can_match_kept(graph, hidden, block_of, kept) and every a, first in block_of {
    first < graph.nodes.size
      and every b, second in block_of { first != second or graph.has_same_tag(a, b) }
  }
}

// Each node's group has its tag, and has a wait or a step just where the node has one into a group.
pub spec fn mirrors_hiding<Tag: Key + Copy + Owned, Label: Key + Copy + Owned>(
  small: Graph<Tag, Label>,
  graph: Graph<Tag, Label>,
  hidden: [Label],
  group_of: [Size],
) -> Bool {
  keeps_tags(small, graph, group_of)
    and keeps_actions(small, graph, hidden, group_of)
    and invents_no_action(small, graph, hidden, group_of)
}

// Each group has its members' moves and no others, without repeats or silent ones that stay inside.
pub spec fn is_folded<Tag: Key + Copy + Owned, Label: Key + Copy + Owned>(
  small: Graph<Tag, Label>,
  graph: Graph<Tag, Label>,
  hidden: [Label],
  group_of: [Size],
) -> Bool {
  (every from, node in graph.nodes { keeps_moves(small.nodes, hidden, group_of, from, node.moves) })
    and every number, group in small.nodes {
      has_no_spare_moves(group.moves, hidden, number) and every image in group.moves {
        any from, node in graph.nodes {
          group_of.get(from) == number
            and any move in node.moves { is_image(image, move, group_of) }
        }
      }
    }
}

pub spec fn keeps_tags<Tag: Key + Copy + Owned, Label: Key + Copy + Owned, Other: Key + Copy + Owned>(
  small: Graph<Tag, Other>,
  graph: Graph<Tag, Label>,
  group_of: [Size],
) -> Bool {
  group_of.size == graph.nodes.size and every node, group in group_of {
    group < small.nodes.size and small.nodes[group].tag == graph.nodes[node].tag
  }
}

pub spec fn keeps_actions<Tag: Key + Copy + Owned, Label: Key + Copy + Owned>(
  small: Graph<Tag, Label>,
  graph: Graph<Tag, Label>,
  hidden: [Label],
  group_of: [Size],
) -> Bool {
  every action: Action<Label> {
    every from, group in group_of {
      every to, target in group_of {
        if leads(graph, hidden, from, action, to) { leads(small, hidden, group, action, target) }
      }
    }
  }
}

pub spec fn invents_no_action<Tag: Key + Copy + Owned, Label: Key + Copy + Owned>(
  small: Graph<Tag, Label>,
  graph: Graph<Tag, Label>,
  hidden: [Label],
  group_of: [Size],
) -> Bool {
  every action: Action<Label> {
    every from, group in group_of {
      every target in 0..small.nodes.size {
        if leads(small, hidden, group, action, target) {
          leads_into(graph, hidden, group_of, from, action, target)
        }
      }
    }
  }
}

// The action leads from the node to some member of the group.
pub spec fn leads_into<Tag: Key + Copy + Owned, Label: Key + Copy + Owned>(
  graph: Graph<Tag, Label>,
  hidden: [Label],
  group_of: [Size],
  from: Int,
  action: Action<Label>,
  group: Int,
) -> Bool {
  any to, target in group_of { target == group and leads(graph, hidden, from, action, to) }
}

// Each of a group's moves is a move of one of its members that's kept.
pub spec fn invents_no_move<Tag: Key + Copy + Owned, Label: Key + Copy + Owned>(
  groups: [Node<Tag, Label>],
  graph: Graph<Tag, Label>,
  group_of: [Size],
  kept: Kept,
) -> Bool {
  every number, group in groups {
    every image in group.moves {
      any from, node in graph.nodes {
        kept.has(from)
          and group_of.get(from) == number
          and any move in node.moves { is_image(image, move, group_of) }
      }
    }
  }
}

// The node's group has each of these moves, unless it's hidden and stays in the group.
pub spec fn keeps_moves<Tag: Key + Copy + Owned, Label: Key + Copy + Owned>(
  groups: [Node<Tag, Label>],
  hidden: [Label],
  group_of: [Size],
  from: Int,
  moves: [Move<Label>],
) -> Bool {
  number = group_of.get(from) else return false
  group = groups.get(number) else return false
  every move in moves {
    (hidden.has(move.label) and group_of.get(move.to) == number) or any image in group.moves {
      group_of.get(move.to) == image.to and look_alike(hidden, image.label, move.label)
    }
  }
}

// No move is a hidden one that stays in the group, or a repeat.
pub spec fn has_no_spare_moves<Label: Key + Copy + Owned>(
  moves: [Move<Label>],
  hidden: [Label],
  group: Int,
) -> Bool {
  every at, move in moves {
    not (hidden.has(move.label) and move.to == group) and every earlier in 0..at {
      moves[earlier].to != move.to or not look_alike(hidden, moves[earlier].label, move.label)
    }
  }
}

pub spec fn look_alike<Label: Key + Copy + Owned>(
  hidden: [Label],
  first: Label,
  second: Label,
) -> Bool {
  first == second or (hidden.has(first) and hidden.has(second))
}
