// Why a result's history can be trusted, and why a result is still right once it's renamed.

part of bisim

// Two groups were together after a round exactly if that many waits and steps can't tell them
// apart, whether or not any labels are hidden.
proof fn history_shows_likeness<Tag: Key + Copy + Owned, Label: Key + Copy + Owned>(
  minimized: Minimized<Tag, Label>,
) {
  claim every depth in 0..Int.max_value() {
    every a in 0..minimized.graph.nodes.size {
      every b in 0..minimized.graph.nodes.size {
        minimized.history.are_together(depth, a, b)
          == are_alike_hiding(minimized.graph, minimized.hidden, depth, a, b)
      }
    }
  } by {
    if minimized.actions is some(actions) {
      saturation_keeps_likeness(actions, minimized.graph, minimized.hidden, depth)
    } else {
      hiding_nothing_keeps_likeness(minimized.graph, minimized.hidden, depth)
    }
  }
}

// A result's groups all differ, so it merges just the alike nodes of any graph that it mirrors.
internal proof fn merges_just_the_alike<Tag: Key + Copy + Owned, Label: Key + Copy + Owned>(
  minimized: Minimized<Tag, Label>,
  graph: Graph<Tag, Label>,
) {
  require mirrors_hiding(minimized.graph, graph, minimized.hidden, minimized.group_of)

  claim every a, first in minimized.group_of {
    every b, second in minimized.group_of {
      (first == second) == behave_alike(graph, minimized.hidden, a, b)
    }
  }

  (small, hidden, history) = (minimized.graph, minimized.hidden, minimized.history)
  history_shows_likeness(minimized)
  prove every depth in 0..Int.max_value() {
    every a, first in minimized.group_of {
      every b, second in minimized.group_of {
        history.are_together(depth, first, second) == are_alike_hiding(graph, hidden, depth, a, b)
      }
    }
  } by {
    hiding_mirror_keeps_likeness(small, graph, hidden, minimized.group_of, depth)
  }
}

// The renamed actions are the renamed graph's, and the history holds too if the labels stay apart.
proof fn renaming_keeps_fields<Tag: Key + Copy + Owned, Label: Key + Copy + Owned>(
  earlier: Minimized<Tag, Label>,
  names: Map<Label, Label>,
  graph: Graph<Tag, Label>,
  hidden: [Label],
  actions: Graph<Tag, Action<Label>>?,
) {
  require is_renaming(graph, earlier.graph, names), are_new_names(hidden, earlier.hidden, names)
  require every label in earlier.hidden { not clashes(label, names, earlier.graph, earlier.hidden) }
  require if earlier.actions is some(before) {
    actions is some(after) and is_action_renaming(after, before, names)
  } else {
    actions is none
  }

  claim if actions is some(after) { is_saturation(after, graph, hidden) }
  claim if is_one_to_one(names, earlier.graph, earlier.hidden) {
    if actions is some(after) {
      earlier.history.describes(after)
    } else {
      earlier.history.describes(graph)
    }
  }

  stay_apart = is_one_to_one(names, earlier.graph, earlier.hidden)
  if earlier.actions is some(before) and actions is some(after) {
    renaming_keeps_saturation(after, graph, hidden, before, earlier.graph, earlier.hidden, names)
    if stay_apart {
      renaming_keeps_action_history(
        after, before, earlier.graph, earlier.hidden, names, earlier.history,
      )
    }
  } else if stay_apart {
    renaming_keeps_history(graph, earlier.graph, earlier.hidden, names, earlier.history)
  }
}

// The old groups still behave as their members do, once the labels of both are renamed.
proof fn renaming_carries_over<Tag: Key + Copy + Owned, Label: Key + Copy + Owned>(
  earlier: Minimized<Tag, Label>,
  names: Map<Label, Label>,
  graph: Graph<Tag, Label>,
  hidden: [Label],
) {
  require is_renaming(graph, earlier.graph, names), are_new_names(hidden, earlier.hidden, names)

  claim earlier.carries_over_to(graph, hidden, earlier.group_of, names)

  (small, group_of) = (earlier.graph, earlier.group_of)
  prove every original: Graph<Tag, Label> {
    every renamed: Graph<Tag, Label> {
      if mirrors_hiding(small, original, earlier.hidden, group_of)
          and is_renaming(renamed, original, names) {
        mirrors_hiding(graph, renamed, hidden, group_of)
      }
    }
  } by {
    renaming_keeps_mirror(graph, renamed, hidden, small, original, earlier.hidden, group_of, names)
  }
}

// The groups that merging the renamed ones makes behave as their members' members do.
proof fn merging_carries_over<Tag: Key + Copy + Owned, Label: Key + Copy + Owned>(
  earlier: Minimized<Tag, Label>,
  names: Map<Label, Label>,
  graph: Graph<Tag, Label>,
  merged: Minimized<Tag, Label>,
  group_of: [Size],
) {
  require is_renaming(graph, earlier.graph, names)
  require are_new_names(merged.hidden, earlier.hidden, names)
  require mirrors_hiding(merged.graph, graph, merged.hidden, merged.group_of)
  require is_numbering(merged.group_of, merged.graph.nodes.size)
  require group_of.size == earlier.group_of.size,
    every node, middle in earlier.group_of { group_of[node] == merged.group_of[middle] }

  claim earlier.carries_over_to(merged.graph, merged.hidden, group_of, names)
  claim if is_numbering(earlier.group_of, earlier.graph.nodes.size) {
    is_numbering(group_of, merged.graph.nodes.size)
  } by {
    numberings_join(earlier.group_of, merged.group_of, group_of, merged.graph.nodes.size)
  }

  renaming_carries_over(earlier, names, graph, merged.hidden)
  prove every renamed: Graph<Tag, Label> {
    if mirrors_hiding(graph, renamed, merged.hidden, earlier.group_of) {
      mirrors_hiding(merged.graph, renamed, merged.hidden, group_of)
    }
  } by {
    mirrors_join(
      merged.graph, graph, renamed, merged.hidden, earlier.group_of, merged.group_of, group_of,
    )
  }
}
