// Why an explanation is right: each check is passed by one whole block, and failed by another.

part of explaining

spec fn is_parting(parting: Parting, pair: Pair, history: History) -> Bool {
  pair.passer < history.block_of.size
    and pair.failer < history.block_of.size
    and parting.passer_block == history.block_in(parting.round, pair.passer)
    and parting.failer_block == history.block_in(parting.round, pair.failer)
    and every round: Size {
      history.are_together(round, pair.passer, pair.failer) == (round < parting.round)
    }
}

// The check is passed by all of the parting's first block, and by none of its second.
spec fn separates<Tag: Key + Copy + Owned, Label: Key + Copy + Owned>(
  checks: [Check<Tag, Label>],
  at: Int,
  parting: Parting,
  graph: Graph<Tag, Label>,
  history: History,
) -> Bool {
  every node in 0..graph.nodes.size {
    (history.block_in(parting.round, node) != parting.passer_block
        or holds(checks, at, graph, node))
      and (history.block_in(parting.round, node) != parting.failer_block
        or not holds(checks, at, graph, node))
  }
}

spec fn Draft.is_right(self, graph: Graph<Tag, Label>, history: History) -> Bool {
  (every at, check in @checks.keys() {
    every part in check.parts() { part < at }
  })
    and every parting, at in @made {
      at < @checks.size and separates(@checks.keys(), at, parting, graph, history)
    }
}

// What a check would say of a node, with its parts among these checks.
spec fn would_hold<Tag: Key + Copy + Owned, Label: Key + Copy + Owned>(
  checks: [Check<Tag, Label>],
  check: Check<Tag, Label>,
  graph: Graph<Tag, Label>,
  node: Int,
) -> Bool {
  found = graph.nodes.get(node) else return false
  match check {
    :has_tag(tag) => found.tag == tag
    :some_move(label, parts) => any move in found.moves {
      move.label == label and every part in parts { holds(checks, part, graph, move.to) }
    }
    :every_move(label, parts) => every move in found.moves {
      move.label != label or any part in parts { holds(checks, part, graph, move.to) }
    }
    else => false
  }
}

spec fn can_add<Tag: Key + Copy + Owned, Label: Key + Copy + Owned>(
  checks: [Check<Tag, Label>],
  check: Check<Tag, Label>,
  parting: Parting,
  graph: Graph<Tag, Label>,
  history: History,
) -> Bool {
  (every part in check.parts() { part < checks.size }) and every node in 0..graph.nodes.size {
    (history.block_in(parting.round, node) != parting.passer_block
        or would_hold(checks, check, graph, node))
      and (history.block_in(parting.round, node) != parting.failer_block
        or not would_hold(checks, check, graph, node))
  }
}

// The node would pass the plan's check, if each part told its pair's blocks of this round apart.
spec fn Plan.lets_pass<Label: Key + Copy + Owned, Tag: Key + Copy + Owned>(
  self,
  graph: Graph<Tag, Label>,
  history: History,
  round: Int,
  node: Int,
) -> Bool {
  found = graph.nodes.get(node) else return false
  if @is_some {
    any move in found.moves {
      move.label == @label
        and every pair in @pairs { history.are_together(round, move.to, pair.passer) }
    }
  } else {
    every move in found.moves {
      move.label != @label
        or any pair in @pairs { history.are_together(round, move.to, pair.passer) }
    }
  }
}

spec fn Plan.makes_fail<Label: Key + Copy + Owned, Tag: Key + Copy + Owned>(
  self,
  graph: Graph<Tag, Label>,
  history: History,
  round: Int,
  node: Int,
) -> Bool {
  found = graph.nodes.get(node) else return false
  if @is_some {
    every move in found.moves {
      move.label != @label
        or any pair in @pairs { history.are_together(round, move.to, pair.failer) }
    }
  } else {
    any move in found.moves {
      move.label == @label
        and every pair in @pairs { history.are_together(round, move.to, pair.failer) }
    }
  }
}

spec fn Plan.suits<Label: Key + Copy + Owned, Tag: Key + Copy + Owned>(
  self,
  parting: Parting,
  graph: Graph<Tag, Label>,
  history: History,
) -> Bool {
  round = parting.round - 1
  round >= 0
    and (every pair in @pairs { not history.are_together(round, pair.passer, pair.failer) })
    and every node in 0..graph.nodes.size {
      (history.block_in(parting.round, node) != parting.passer_block
          or @lets_pass(graph, history, round, node))
        and (history.block_in(parting.round, node) != parting.failer_block
          or @makes_fail(graph, history, round, node))
    }
}

// The check tells the pair's blocks of this round apart.
spec fn serves<Tag: Key + Copy + Owned, Label: Key + Copy + Owned>(
  checks: [Check<Tag, Label>],
  at: Int,
  pair: Pair,
  round: Int,
  graph: Graph<Tag, Label>,
  history: History,
) -> Bool {
  at < checks.size and every node in 0..graph.nodes.size {
    (not history.are_together(round, node, pair.passer) or holds(checks, at, graph, node))
      and (not history.are_together(round, node, pair.failer) or not holds(checks, at, graph, node))
  }
}

spec fn are_parts_for<Tag: Key + Copy + Owned, Label: Key + Copy + Owned>(
  parts: [Size],
  pairs: [Pair],
  checks: [Check<Tag, Label>],
  round: Int,
  graph: Graph<Tag, Label>,
  history: History,
) -> Bool {
  (every part in parts {
    any pair in pairs { serves(checks, part, pair, round, graph, history) }
  })
    and every pair in pairs {
      any part in parts { serves(checks, part, pair, round, graph, history) }
    }
}

// The leader has a move that the follower can't match, by the blocks of this round.
spec fn can_challenge<Tag: Key + Copy + Owned, Label: Key + Copy + Owned>(
  graph: Graph<Tag, Label>,
  history: History,
  round: Int,
  leader: Size,
  follower: Size,
) -> Bool {
  leader < graph.nodes.size
    and follower < graph.nodes.size
    and any move in graph.nodes[leader].moves {
      every reply in graph.nodes[follower].moves {
        reply.label != move.label or not history.are_together(round, move.to, reply.to)
      }
    }
}

proof fn parting_has_challenge<Tag: Key + Copy + Owned, Label: Key + Copy + Owned>(
  graph: Graph<Tag, Label>,
  history: History,
  pair: Pair,
  parting: Parting,
) {
  require history.describes(graph), is_parting(parting, pair, history), parting.round > 0

  claim can_challenge(graph, history, parting.round - 1, pair.passer, pair.failer)
    or can_challenge(graph, history, parting.round - 1, pair.failer, pair.passer)
}

proof fn challenge_is_found<Tag: Key + Copy + Owned, Label: Key + Copy + Owned>(
  graph: Graph<Tag, Label>,
  history: History,
  round: Size,
  leader: Size,
  follower: Size,
  own: Options<Label>,
  others: Options<Label>,
) {
  require leader < graph.nodes.size, are_options(own, history, round, graph.nodes[leader].moves)
  require follower < graph.nodes.size,
    are_options(others, history, round, graph.nodes[follower].moves)

  claim if can_challenge(graph, history, round, leader, follower) { not are_covered(own, others) }
}

// The members of a block match each other's moves, so a plan for two nodes suits their blocks.
proof fn plan_serves_blocks<Tag: Key + Copy + Owned, Label: Key + Copy + Owned>(
  graph: Graph<Tag, Label>,
  history: History,
  pair: Pair,
  parting: Parting,
  plan: Plan<Label>,
) {
  require history.describes(graph), is_parting(parting, pair, history), parting.round > 0
  require every inner in plan.pairs {
    not history.are_together(parting.round - 1, inner.passer, inner.failer)
  }

  require plan.lets_pass(graph, history, parting.round - 1, pair.passer)
  require plan.makes_fail(graph, history, parting.round - 1, pair.failer)

  claim plan.suits(parting, graph, history)

  round = parting.round - 1

  prove every node in 0..graph.nodes.size {
    if history.are_together(parting.round, node, pair.passer) {
      plan.lets_pass(graph, history, round, node)
    }
  } by {
    prove are_alike(graph, parting.round, node, pair.passer)
  }

  prove every node in 0..graph.nodes.size {
    if history.are_together(parting.round, node, pair.failer) {
      plan.makes_fail(graph, history, round, node)
    }
  }
}

proof fn alike_at_less_depth<Tag: Key + Copy + Owned, Label: Key + Copy + Owned>(
  graph: Graph<Tag, Label>,
  less: Int,
  depth: Int,
  a: Int,
  b: Int,
) {
  require 0 <= less <= depth

  claim if are_alike(graph, depth, a, b) { are_alike(graph, less, a, b) }
}

// Blocks only shrink, so a check for two blocks serves the blocks that they later become.
proof fn part_serves_later_blocks<Tag: Key + Copy + Owned, Label: Key + Copy + Owned>(
  graph: Graph<Tag, Label>,
  history: History,
  checks: [Check<Tag, Label>],
  at: Size,
  pair: Pair,
  parting: Parting,
  round: Size,
) {
  require history.describes(graph),
    is_parting(parting, pair, history),
    not history.are_together(round, pair.passer, pair.failer)
  require at < checks.size, separates(checks, at, parting, graph, history)

  claim serves(checks, at, pair, round, graph, history)

  prove every a in 0..graph.nodes.size {
    every b in 0..graph.nodes.size {
      if history.are_together(round, a, b) { history.are_together(parting.round, a, b) }
    }
  } by {
    alike_at_less_depth(graph, parting.round, round, a, b)
  }
}

proof fn later_checks_are_ignored<Tag: Key + Copy + Owned, Label: Key + Copy + Owned>(
  checks: [Check<Tag, Label>],
  longer: [Check<Tag, Label>],
  last: Int,
  graph: Graph<Tag, Label>,
) {
  require checks.is_prefix_of(longer), last < checks.size
  decreases last + 1

  claim every at in 0..=last {
    every node in 0..graph.nodes.size {
      holds(longer, at, graph, node) == holds(checks, at, graph, node)
    }
  }

  if last >= 0 { later_checks_are_ignored(checks, longer, last - 1, graph) }
}

// The later draft has this check for this parting, and is otherwise the same.
spec fn adds<Tag: Key + Copy + Owned, Label: Key + Copy + Owned>(
  before: Draft<Tag, Label>,
  after: Draft<Tag, Label>,
  parting: Parting,
  check: Check<Tag, Label>,
  at: Size,
) -> Bool {
  before.checks.keys().is_prefix_of(after.checks.keys())
    and at < after.checks.size
    and after.checks.keys()[at] == check
    and (after.checks.size == before.checks.size
      or (after.checks.size == before.checks.size + 1 and at == before.checks.size))
    and every other, found in after.made {
      if other == parting { found == at } else { before.made.get(other) == found }
    }
}

proof fn adding_keeps_right<Tag: Key + Copy + Owned, Label: Key + Copy + Owned>(
  before: Draft<Tag, Label>,
  after: Draft<Tag, Label>,
  parting: Parting,
  check: Check<Tag, Label>,
  at: Size,
  graph: Graph<Tag, Label>,
  history: History,
) {
  require before.is_right(graph, history),
    can_add(before.checks.keys(), check, parting, graph, history)
  require adds(before, after, parting, check, at)

  claim after.is_right(graph, history)

  later_checks_are_ignored(before.checks.keys(), after.checks.keys(), before.checks.size - 1, graph)
}

// The check is within this depth, and so within any greater one.
spec fn is_as_shallow_as<Tag: Key + Copy + Owned, Label: Key + Copy + Owned>(
  checks: [Check<Tag, Label>],
  at: Int,
  least: Int,
) -> Bool {
  every depth: Size { depth < least or looks_within(checks, at, depth) }
}

// Each check looks no further ahead than the round of its parting.
spec fn Draft.is_shallow(self) -> Bool {
  every parting, at in @made {
    at < @checks.size and is_as_shallow_as(@checks.keys(), at, parting.round)
  }
}

// The same, of a check that's about to be added.
spec fn stays_within<Tag: Key + Copy + Owned, Label: Key + Copy + Owned>(
  checks: [Check<Tag, Label>],
  check: Check<Tag, Label>,
  round: Int,
) -> Bool {
  (round >= 1 or check is :has_tag(_)) and every part in check.parts() {
    part < checks.size and is_as_shallow_as(checks, part, round - 1)
  }
}

proof fn later_checks_keep_depths<Tag: Key + Copy + Owned, Label: Key + Copy + Owned>(
  checks: [Check<Tag, Label>],
  longer: [Check<Tag, Label>],
  last: Int,
) {
  require checks.is_prefix_of(longer), last < checks.size
  decreases last + 1

  claim every at in 0..=last {
    every depth: Size {
      looks_within(longer, at, depth) == looks_within(checks, at, depth)
    }
  }

  if last >= 0 { later_checks_keep_depths(checks, longer, last - 1) }
}

proof fn adding_keeps_shallow<Tag: Key + Copy + Owned, Label: Key + Copy + Owned>(
  before: Draft<Tag, Label>,
  after: Draft<Tag, Label>,
  parting: Parting,
  check: Check<Tag, Label>,
  at: Size,
) {
  require before.is_shallow(), stays_within(before.checks.keys(), check, parting.round)
  require adds(before, after, parting, check, at), every part in check.parts() { part < at }

  claim after.is_shallow()

  later_checks_keep_depths(before.checks.keys(), after.checks.keys(), before.checks.size - 1)
}
