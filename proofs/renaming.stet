// Why a result's history still holds if its labels stay apart, and why its groups still behave as
// their members do even if they don't.

part of renaming

spec fn keeps_moves_apart<Tag: Key + Copy + Owned, Label: Key + Copy + Owned>(
  graph: Graph<Tag, Label>,
  name_of: fn(Label) -> Label,
) -> Bool {
  every first in graph.nodes {
    every second in graph.nodes {
      every move in first.moves {
        every reply in second.moves {
          move.label == reply.label or name_of(move.label) != name_of(reply.label)
        }
      }
    }
  }
}

proof fn relabeling_keeps_likeness<Tag: Key + Copy + Owned, Label: Key + Copy + Owned>(
  renamed: Graph<Tag, Label>,
  graph: Graph<Tag, Label>,
  name_of: fn(Label) -> Label,
  depth: Int,
) {
  require is_relabeling(renamed, graph, name_of), keeps_moves_apart(graph, name_of), depth >= 0
  decreases depth

  claim every a in 0..graph.nodes.size {
    every b in 0..graph.nodes.size {
      are_alike(renamed, depth, a, b) == are_alike(graph, depth, a, b)
    }
  }

  if depth > 0 {
    relabeling_keeps_likeness(renamed, graph, name_of, depth - 1)
  }
}

proof fn relabeling_keeps_history<Tag: Key + Copy + Owned, Label: Key + Copy + Owned>(
  renamed: Graph<Tag, Label>,
  graph: Graph<Tag, Label>,
  name_of: fn(Label) -> Label,
  history: History,
) {
  require is_relabeling(renamed, graph, name_of),
    keeps_moves_apart(graph, name_of),
    history.describes(graph)

  claim history.describes(renamed)

  prove every round in 0..Int.max_value() {
    every a in 0..graph.nodes.size {
      every b in 0..graph.nodes.size {
        are_alike(renamed, round, a, b) == are_alike(graph, round, a, b)
      }
    }
  } by {
    relabeling_keeps_likeness(renamed, graph, name_of, round)
  }
}

pub proof fn renaming_keeps_history<Tag: Key + Copy + Owned, Label: Key + Copy + Owned>(
  renamed: Graph<Tag, Label>,
  graph: Graph<Tag, Label>,
  hidden: [Label],
  names: Map<Label, Label>,
  history: History,
) {
  require is_renaming(renamed, graph, names),
    is_one_to_one(names, graph, hidden),
    history.describes(graph)

  claim history.describes(renamed)

  relabeling_keeps_history(renamed, graph, label => name_after(names, label), history)
}

// If silent moves stay silent, so do waits.
proof fn silence_keeps_waits<Tag: Key + Copy + Owned, Label: Key + Copy + Owned>(
  graph: Graph<Tag, Label>,
  hidden: [Label],
  other: Graph<Tag, Label>,
  other_hidden: [Label],
) {
  require other.nodes.size == graph.nodes.size
  require every from, node in graph.nodes {
    every move in node.moves {
      if seen_as(graph, hidden, from, move) is :wait {
        leads(other, other_hidden, from, :wait, move.to)
      }
    }
  }

  claim every from in 0..graph.nodes.size {
    every to in 0..graph.nodes.size {
      if waits(graph, hidden, from, to) { waits(other, other_hidden, from, to) }
    }
  }

  actions_take_in_waits(other, other_hidden, :wait)
  prove every from in 0..graph.nodes.size {
    every to in 0..graph.nodes.size {
      if waits(graph, hidden, from, to) { waits(other, other_hidden, from, to) }
    }
  } by {
    waits_stay_in(graph, hidden, node => waits(other, other_hidden, from, node))
  }
}

// A step whose label comes to be hidden is seen as a hidden move between its two ends would be.
spec fn seen_after<Tag: Key + Copy + Owned, Label: Key + Copy + Owned>(
  renamed: Graph<Tag, Label>,
  new_hidden: [Label],
  names: Map<Label, Label>,
  from: Int,
  action: Action<Label>,
  to: Size,
) -> Action<Label> {
  :labeled(label) = action else return action
  seen_as(renamed, new_hidden, from, Move { label: name_after(names, label), to })
}

proof fn renamed_moves_lead<Tag: Key + Copy + Owned, Label: Key + Copy + Owned>(
  renamed: Graph<Tag, Label>,
  new_hidden: [Label],
  graph: Graph<Tag, Label>,
  hidden: [Label],
  names: Map<Label, Label>,
) {
  require is_renaming(renamed, graph, names), are_new_names(new_hidden, hidden, names)

  claim every from, node in graph.nodes {
    every move in node.moves {
      leads(
        renamed,
        new_hidden,
        from,
        seen_after(renamed, new_hidden, names, from, seen_as(graph, hidden, from, move), move.to),
        move.to,
      )
    }
  }

  moves_lead(renamed, new_hidden)
}

proof fn renaming_keeps_actions<Tag: Key + Copy + Owned, Label: Key + Copy + Owned>(
  renamed: Graph<Tag, Label>,
  new_hidden: [Label],
  graph: Graph<Tag, Label>,
  hidden: [Label],
  names: Map<Label, Label>,
  from: Size,
  action: Action<Label>,
  to: Size,
) {
  require is_renaming(renamed, graph, names), are_new_names(new_hidden, hidden, names)
  require from < graph.nodes.size, to < graph.nodes.size

  claim if leads(graph, hidden, from, action, to) {
    leads(renamed, new_hidden, from, seen_after(renamed, new_hidden, names, from, action, to), to)
  }

  renamed_moves_lead(renamed, new_hidden, graph, hidden, names)
  silence_keeps_waits(graph, hidden, renamed, new_hidden)
  seen = seen_after(renamed, new_hidden, names, from, action, to)
  prove every middle, node in graph.nodes {
    every move in node.moves {
      if waits(graph, hidden, from, middle)
          and seen_as(graph, hidden, middle, move) == action
          and waits(graph, hidden, move.to, to) {
        leads(renamed, new_hidden, from, seen, to)
      }
    }
  } by {
    waits_keep_tags(graph, hidden, from)
    waits_keep_tags(graph, hidden, move.to)
    actions_take_in_waits(renamed, new_hidden, seen)
  }
}

// Each move is seen as it was before, but for its label's name.
spec fn is_seen_alike<Tag: Key + Copy + Owned, Label: Key + Copy + Owned>(
  renamed: Graph<Tag, Label>,
  new_hidden: [Label],
  graph: Graph<Tag, Label>,
  hidden: [Label],
  names: Map<Label, Label>,
) -> Bool {
  is_renaming(renamed, graph, names) and every from, node in graph.nodes {
    every at, move in node.moves {
      seen_as(renamed, new_hidden, from, renamed.nodes[from].moves[at])
        == action_after(names, seen_as(graph, hidden, from, move))
    }
  }
}

proof fn actions_are_renamed<Tag: Key + Copy + Owned, Label: Key + Copy + Owned>(
  renamed: Graph<Tag, Label>,
  new_hidden: [Label],
  graph: Graph<Tag, Label>,
  hidden: [Label],
  names: Map<Label, Label>,
) {
  require is_seen_alike(renamed, new_hidden, graph, hidden, names)

  claim every action: Action<Label> {
    every from in 0..graph.nodes.size {
      every to in 0..graph.nodes.size {
        if leads(graph, hidden, from, action, to) {
          leads(renamed, new_hidden, from, action_after(names, action), to)
        }
      }
    }
  }

  claim every action: Action<Label> {
    every from in 0..graph.nodes.size {
      every to in 0..graph.nodes.size {
        if leads(renamed, new_hidden, from, action, to) {
          any before: Action<Label> {
            action_after(names, before) == action and leads(graph, hidden, from, before, to)
          }
        }
      }
    }
  }

  moves_lead(graph, hidden)
  silence_keeps_waits(graph, hidden, renamed, new_hidden)
  silence_keeps_waits(renamed, new_hidden, graph, hidden)
}

pub proof fn renaming_keeps_saturation<Tag: Key + Copy + Owned, Label: Key + Copy + Owned>(
  new_actions: Graph<Tag, Action<Label>>,
  renamed: Graph<Tag, Label>,
  new_hidden: [Label],
  actions: Graph<Tag, Action<Label>>,
  graph: Graph<Tag, Label>,
  hidden: [Label],
  names: Map<Label, Label>,
) {
  require is_renaming(renamed, graph, names), are_new_names(new_hidden, hidden, names)
  require every label in hidden { not clashes(label, names, graph, hidden) }
  require is_action_renaming(new_actions, actions, names)
  require is_saturation(actions, graph, hidden)

  claim is_saturation(new_actions, renamed, new_hidden)

  actions_are_renamed(renamed, new_hidden, graph, hidden, names)
}

pub proof fn renaming_keeps_action_history<Tag: Key + Copy + Owned, Label: Key + Copy + Owned>(
  new_actions: Graph<Tag, Action<Label>>,
  actions: Graph<Tag, Action<Label>>,
  graph: Graph<Tag, Label>,
  hidden: [Label],
  names: Map<Label, Label>,
  history: History,
) {
  require is_one_to_one(names, graph, hidden)
  require is_action_renaming(new_actions, actions, names)
  require is_saturation(actions, graph, hidden), history.describes(actions)

  claim history.describes(new_actions)

  // Each step's label is on some edge, so the steps' labels stay apart too.
  prove every node in actions.nodes {
    every move in node.moves {
      if move.label is :labeled(label) { is_in_use(label, graph, hidden) }
    }
  }

  relabeling_keeps_history(new_actions, actions, action => action_after(names, action), history)
}

// This holds even if labels come to share a name, or to be hidden.
pub proof fn renaming_keeps_mirror<Tag: Key + Copy + Owned, Label: Key + Copy + Owned>(
  new_small: Graph<Tag, Label>,
  renamed: Graph<Tag, Label>,
  new_hidden: [Label],
  small: Graph<Tag, Label>,
  graph: Graph<Tag, Label>,
  hidden: [Label],
  group_of: [Size],
  names: Map<Label, Label>,
) {
  require mirrors_hiding(small, graph, hidden, group_of), are_new_names(new_hidden, hidden, names)
  require is_renaming(new_small, small, names), is_renaming(renamed, graph, names)

  claim mirrors_hiding(new_small, renamed, new_hidden, group_of)

  prove every from, node in renamed.nodes {
    every at, move in node.moves {
      leads(
        new_small,
        new_hidden,
        group_of[from],
        seen_as(renamed, new_hidden, from, move),
        group_of[move.to],
      )
    }
  } by {
    moves_lead(graph, hidden)
    action = seen_as(graph, hidden, from, graph.nodes[from].moves[at])
    renaming_keeps_actions(
      new_small,
      new_hidden,
      small,
      hidden,
      names,
      group_of[from],
      action,
      group_of[move.to],
    )
  }

  prove every from, group in group_of {
    every at, image in new_small.nodes[group].moves {
      leads_into(
        renamed,
        new_hidden,
        group_of,
        from,
        seen_as(new_small, new_hidden, group, image),
        image.to,
      )
    }
  } by {
    moves_lead(small, hidden)
    action = seen_as(small, hidden, group, small.nodes[group].moves[at])
    prove every to, target in group_of {
      if target == image.to and leads(graph, hidden, from, action, to) {
        leads(renamed, new_hidden, from, seen_as(new_small, new_hidden, group, image), to)
      }
    } by {
      renaming_keeps_actions(renamed, new_hidden, graph, hidden, names, from, action, to)
    }
  }

  leading_moves_keep_actions(new_small, renamed, new_hidden, group_of)
  images_invent_no_action(new_small, renamed, new_hidden, group_of)
}

// Groups of groups behave as their members' members do.
pub proof fn mirrors_join<Tag: Key + Copy + Owned, Label: Key + Copy + Owned>(
  smaller: Graph<Tag, Label>,
  small: Graph<Tag, Label>,
  graph: Graph<Tag, Label>,
  hidden: [Label],
  first: [Size],
  second: [Size],
  both: [Size],
) {
  require mirrors_hiding(small, graph, hidden, first),
    mirrors_hiding(smaller, small, hidden, second)
  require both.size == first.size, every node, middle in first { both[node] == second[middle] }

  claim mirrors_hiding(smaller, graph, hidden, both)
}
