// Why a reworded test means of a graph what the plain one did of its waits and steps.

part of rewording

proof fn waits_lose_choices<Tag: Key + Copy + Owned, Label: Key + Copy + Owned>(
  actions: Graph<Tag, Action<Label>>,
  graph: Graph<Tag, Label>,
  hidden: [Label],
) {
  require is_saturation(actions, graph, hidden)

  claim only_loses_choices(actions, Action<Label>.wait)

  prove every from, node in actions.nodes {
    every wait in node.moves {
      wait.label is not :wait or can_do_all(actions, from, wait.to)
    }
  } by {
    waits_keep_tags(graph, hidden, from)
    prove every move in actions.nodes[wait.to].moves {
      wait.label is not :wait or actions.has_move(from, move.label, move.to)
    } by {
      actions_take_in_waits(graph, hidden, move.label)
    }
  }
}

spec fn is_rewording<Tag: Key + Copy + Owned, Label: Key + Copy + Owned>(
  check: Check<Tag, Label>,
  plain: Check<Tag, Action<Label>>,
) -> Bool {
  check.parts() == plain.parts() and match plain {
    :has_tag(tag) => check == :has_tag(tag)
    :some_move(action, _) => check.action() == action and check.is_some()
    :every_move(action, _) => check.action() == action and not check.is_some()
    else => false
  }
}

proof fn rewording_keeps_meaning<Tag: Key + Copy + Owned, Label: Key + Copy + Owned>(
  plain: [Check<Tag, Action<Label>>],
  checks: [Check<Tag, Label>],
  actions: Graph<Tag, Action<Label>>,
  graph: Graph<Tag, Label>,
  hidden: [Label],
  last: Int,
) {
  require is_saturation(actions, graph, hidden), checks.size == plain.size, last < checks.size
  require every at, check in checks { is_rewording(check, plain[at]) }
  decreases last + 1

  claim every at in 0..=last {
    every node in 0..graph.nodes.size {
      holds(plain, at, actions, node) == holds_hiding(checks, at, graph, hidden, node)
    }
  }

  claim every at in 0..=last {
    every depth: Size {
      looks_within(plain, at, depth) == looks_within(checks, at, depth)
    }
  }

  if last >= 0 {
    rewording_keeps_meaning(plain, checks, actions, graph, hidden, last - 1)
  }
}
