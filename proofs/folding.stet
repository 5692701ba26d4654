// Why a graph that can match each single move of another can match all of its waits and steps.

part of folding

// The set has a key for each of the groups' moves, and no others.
spec fn is_indexed_by<Tag: Key + Copy + Owned, Label: Key + Copy + Owned>(
  groups: [Node<Tag, Label>],
  found: Set<(Size, Move<Action<Label>>)>,
  hidden: [Label],
  tags: [Tag],
) -> Bool {
  groups.size == tags.size
    and (every number, group in groups {
      group.tag == tags[number]
        and has_no_spare_moves(group.moves, hidden, number)
        and every move in group.moves {
          move.to < tags.size and found.has((number, key_of(hidden, tags, number, move)))
        }
    })
    and every key in found {
      key.0 < groups.size
        and any move in groups[key.0].moves { key_of(hidden, tags, key.0, move) == key.1 }
    }
}

spec fn key_of<Tag: Key + Copy + Owned, Label: Key + Copy + Owned>(
  hidden: [Label],
  tags: [Tag],
  group: Int,
  move: Move<Label>,
) -> Move<Action<Label>> {
  if not hidden.has(move.label) { return Move { label: :labeled(move.label), to: move.to } }
  Move { label: if tags.get(group) == tags.get(move.to) { :wait } else { :hidden }, to: move.to }
}

spec fn can_reply<Tag: Key + Copy + Owned, Label: Key + Copy + Owned>(
  follower: Graph<Tag, Label>,
  hidden: [Label],
  are_linked: fn(Int, Int) -> Bool,
  from: Int,
  action: Action<Label>,
  to: Int,
) -> Bool {
  any reply in 0..follower.nodes.size {
    are_linked(to, reply) and leads(follower, hidden, from, action, reply)
  }
}

spec fn follows_moves<Tag: Key + Copy + Owned, Label: Key + Copy + Owned>(
  leader: Graph<Tag, Label>,
  follower: Graph<Tag, Label>,
  hidden: [Label],
  are_linked: fn(Int, Int) -> Bool,
) -> Bool {
  every a, node in leader.nodes {
    every b in 0..follower.nodes.size {
      if are_linked(a, b) {
        every move in node.moves {
          can_reply(follower, hidden, are_linked, b, seen_as(leader, hidden, a, move), move.to)
        }
      }
    }
  }
}

proof fn follows_waits<Tag: Key + Copy + Owned, Label: Key + Copy + Owned>(
  leader: Graph<Tag, Label>,
  follower: Graph<Tag, Label>,
  hidden: [Label],
  are_linked: fn(Int, Int) -> Bool,
  b: Int,
  action: Action<Label>,
) {
  require follows_moves(leader, follower, hidden, are_linked), 0 <= b < follower.nodes.size

  claim every from in 0..leader.nodes.size {
    every to in 0..leader.nodes.size {
      if can_reply(follower, hidden, are_linked, b, action, from)
          and waits(leader, hidden, from, to) {
        can_reply(follower, hidden, are_linked, b, action, to)
      }
    }
  }

  actions_take_in_waits(follower, hidden, action)
  waits_stay_in(leader, hidden, to => can_reply(follower, hidden, are_linked, b, action, to))
}

proof fn follows_action<Tag: Key + Copy + Owned, Label: Key + Copy + Owned>(
  leader: Graph<Tag, Label>,
  follower: Graph<Tag, Label>,
  hidden: [Label],
  are_linked: fn(Int, Int) -> Bool,
  a: Int,
  b: Int,
  action: Action<Label>,
) {
  require follows_moves(leader, follower, hidden, are_linked)
  require 0 <= a < leader.nodes.size, 0 <= b < follower.nodes.size, are_linked(a, b)

  claim every to in 0..leader.nodes.size {
    if leads(leader, hidden, a, action, to) {
      can_reply(follower, hidden, are_linked, b, action, to)
    }
  }

  prove every middle in 0..leader.nodes.size {
    if waits(leader, hidden, a, middle) {
      can_reply(follower, hidden, are_linked, b, :wait, middle)
    }
  } by {
    follows_waits(leader, follower, hidden, are_linked, b, :wait)
  }

  prove every middle, node in leader.nodes {
    every move in node.moves {
      if waits(leader, hidden, a, middle) and seen_as(leader, hidden, middle, move) == action {
        can_reply(follower, hidden, are_linked, b, action, move.to)
      }
    }
  } by {
    actions_take_in_waits(follower, hidden, action)
  }

  follows_waits(leader, follower, hidden, are_linked, b, action)
}

pub proof fn kept_moves_lead<Tag: Key + Copy + Owned, Label: Key + Copy + Owned>(
  small: Graph<Tag, Label>,
  graph: Graph<Tag, Label>,
  hidden: [Label],
  group_of: [Size],
  from: Int,
) {
  require keeps_tags(small, graph, group_of), 0 <= from < graph.nodes.size
  require keeps_moves(small.nodes, hidden, group_of, from, graph.nodes[from].moves)

  claim every move in graph.nodes[from].moves {
    leads(small, hidden, group_of[from], seen_as(graph, hidden, from, move), group_of[move.to])
  }

  moves_lead(small, hidden)
}

pub proof fn moves_keep_actions<Tag: Key + Copy + Owned, Label: Key + Copy + Owned>(
  small: Graph<Tag, Label>,
  graph: Graph<Tag, Label>,
  hidden: [Label],
  group_of: [Size],
) {
  require keeps_tags(small, graph, group_of)
  require every from, node in graph.nodes {
    keeps_moves(small.nodes, hidden, group_of, from, node.moves)
  }

  claim keeps_actions(small, graph, hidden, group_of)

  prove every from, node in graph.nodes {
    every move in node.moves {
      leads(small, hidden, group_of[from], seen_as(graph, hidden, from, move), group_of[move.to])
    }
  } by {
    kept_moves_lead(small, graph, hidden, group_of, from)
  }

  leading_moves_keep_actions(small, graph, hidden, group_of)
}

pub proof fn leading_moves_keep_actions<Tag: Key + Copy + Owned, Label: Key + Copy + Owned>(
  small: Graph<Tag, Label>,
  graph: Graph<Tag, Label>,
  hidden: [Label],
  group_of: [Size],
) {
  require keeps_tags(small, graph, group_of)
  require every from, node in graph.nodes {
    every move in node.moves {
      leads(small, hidden, group_of[from], seen_as(graph, hidden, from, move), group_of[move.to])
    }
  }

  claim keeps_actions(small, graph, hidden, group_of)

  prove every action: Action<Label> {
    every from, group in group_of {
      every to, target in group_of {
        if leads(graph, hidden, from, action, to) { leads(small, hidden, group, action, target) }
      }
    }
  } by {
    follows_action(graph, small, hidden, (a, b) => group_of.get(a) == b, from, group, action)
  }
}

// Each node can match the moves of its group's members that are kept.
pub spec fn can_match_kept<Tag: Key + Copy + Owned, Label: Key + Copy + Owned>(
  graph: Graph<Tag, Label>,
  hidden: [Label],
  group_of: [Size],
  kept: Kept,
) -> Bool {
  group_of.size == graph.nodes.size and every from, group in group_of {
    every member, node in graph.nodes {
      if kept.has(member) and group_of[member] == group {
        every move in node.moves {
          leads_into(
            graph,
            hidden,
            group_of,
            from,
            seen_as(graph, hidden, member, move),
            group_of[move.to],
          )
        }
      }
    }
  }
}

pub proof fn moves_invent_no_action<Tag: Key + Copy + Owned, Label: Key + Copy + Owned>(
  small: Graph<Tag, Label>,
  graph: Graph<Tag, Label>,
  hidden: [Label],
  group_of: [Size],
  kept: Kept,
) {
  require keeps_tags(small, graph, group_of), invents_no_move(small.nodes, graph, group_of, kept)
  require can_match_kept(graph, hidden, group_of, kept)

  claim invents_no_action(small, graph, hidden, group_of)

  images_invent_no_action(small, graph, hidden, group_of)
}

pub proof fn images_invent_no_action<Tag: Key + Copy + Owned, Label: Key + Copy + Owned>(
  small: Graph<Tag, Label>,
  graph: Graph<Tag, Label>,
  hidden: [Label],
  group_of: [Size],
) {
  require keeps_tags(small, graph, group_of)
  require every from, group in group_of {
    every image in small.nodes[group].moves {
      leads_into(graph, hidden, group_of, from, seen_as(small, hidden, group, image), image.to)
    }
  }

  claim invents_no_action(small, graph, hidden, group_of)

  prove every action: Action<Label> {
    every from, group in group_of {
      every target in 0..small.nodes.size {
        if leads(small, hidden, group, action, target) {
          leads_into(graph, hidden, group_of, from, action, target)
        }
      }
    }
  } by {
    follows_action(small, graph, hidden, (a, b) => group_of.get(b) == a, group, from, action)
  }
}

// Merging by single moves is safe whichever labels are hidden.
pub proof fn mirror_keeps_actions<Tag: Key + Copy + Owned, Label: Key + Copy + Owned>(
  small: Graph<Tag, Label>,
  graph: Graph<Tag, Label>,
  hidden: [Label],
  group_of: [Size],
) {
  require mirrors(small, graph, group_of)

  claim mirrors_hiding(small, graph, hidden, group_of)

  moves_keep_actions(small, graph, hidden, group_of)
  prove every from, group in group_of {
    every image in small.nodes[group].moves {
      leads_into(graph, hidden, group_of, from, seen_as(small, hidden, group, image), image.to)
    }
  } by {
    moves_lead(graph, hidden)
  }

  images_invent_no_action(small, graph, hidden, group_of)
}
