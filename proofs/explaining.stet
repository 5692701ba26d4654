// Why an explanation is right: each check is passed by one whole block, and failed by another.

part of explaining

spec fn is_parting(parting: Parting, pair: Pair, history: History) -> Bool {
  pair.passer < history.block_of.size
    and pair.failer < history.block_of.size
    and parting.passer_block == history.block_in(parting.round, pair.passer)
    and parting.failer_block == history.block_in(parting.round, pair.failer)
    and every round: Size {
      history.are_together(round, pair.passer, pair.failer) == (round < parting.round)
    }
}

// The check is passed by all of the parting's first block, and by none of its second.
spec fn separates<Tag: Key + Copy + Owned, Label: Key + Copy + Owned>(
  checks: [Check<Tag, Label>],
  at: Int,
  parting: Parting,
  graph: Graph<Tag, Label>,
  history: History,
) -> Bool {
  every node in 0..graph.nodes.size {
    (history.block_in(parting.round, node) != parting.passer_block
        or holds(checks, at, graph, node))
      and (history.block_in(parting.round, node) != parting.failer_block
        or not holds(checks, at, graph, node))
  }
}

spec fn Draft.is_right(self, graph: Graph<Tag, Label>, history: History) -> Bool {
  (every at, check in @checks.keys() {
    every part in check.parts() { part < at }
  })
    and every parting, at in @made {
      at < @checks.size and separates(@checks.keys(), at, parting, graph, history)
    }
}

// What a check would say of a node, with its parts among these checks.
spec fn would_hold<Tag: Key + Copy + Owned, Label: Key + Copy + Owned>(
  checks: [Check<Tag, Label>],
  check: Check<Tag, Label>,
  graph: Graph<Tag, Label>,
  node: Int,
) -> Bool {
  found = graph.nodes.get(node) else return false
  match check {
    :has_tag(tag) => found.tag == tag
    :some_move(label, parts) => any move in found.moves {
      move.label == label and every part in parts { holds(checks, part, graph, move.to) }
    }
    :every_move(label, parts) => every move in found.moves {
      move.label != label or any part in parts { holds(checks, part, graph, move.to) }
    }
    else => false
  }
}

spec fn can_add<Tag: Key + Copy + Owned, Label: Key + Copy + Owned>(
  checks: [Check<Tag, Label>],
  check: Check<Tag, Label>,
  parting: Parting,
  graph: Graph<Tag, Label>,
  history: History,
) -> Bool {
  (every part in check.parts() { part < checks.size }) and every node in 0..graph.nodes.size {
    (history.block_in(parting.round, node) != parting.passer_block
        or would_hold(checks, check, graph, node))
      and (history.block_in(parting.round, node) != parting.failer_block
        or not would_hold(checks, check, graph, node))
  }
}

// The node was in the near one's block in this round, or in that of a node which lies beyond it
// from the far one.
spec fn is_on_side<Tag: Key + Copy + Owned, Label: Key + Copy + Owned>(
  graph: Graph<Tag, Label>,
  history: History,
  round: Int,
  far: Int,
  near: Int,
  node: Int,
) -> Bool {
  history.are_together(round, node, near) or any beyond in 0..graph.nodes.size {
    is_between(graph, far, near, beyond) and history.are_together(round, node, beyond)
  }
}

// The node would pass the plan's check, if each part told its pair's sides of this round apart.
spec fn Plan.lets_pass<Label: Key + Copy + Owned, Tag: Key + Copy + Owned>(
  self,
  graph: Graph<Tag, Label>,
  history: History,
  round: Int,
  node: Int,
) -> Bool {
  found = graph.nodes.get(node) else return false
  if @is_some {
    any move in found.moves {
      move.label == @label and every pair in @pairs {
        is_on_side(graph, history, round, pair.failer, pair.passer, move.to)
      }
    }
  } else {
    every move in found.moves {
      move.label != @label or any pair in @pairs {
        is_on_side(graph, history, round, pair.failer, pair.passer, move.to)
      }
    }
  }
}

spec fn Plan.makes_fail<Label: Key + Copy + Owned, Tag: Key + Copy + Owned>(
  self,
  graph: Graph<Tag, Label>,
  history: History,
  round: Int,
  node: Int,
) -> Bool {
  found = graph.nodes.get(node) else return false
  if @is_some {
    every move in found.moves {
      move.label != @label or any pair in @pairs {
        is_on_side(graph, history, round, pair.passer, pair.failer, move.to)
      }
    }
  } else {
    any move in found.moves {
      move.label == @label and every pair in @pairs {
        is_on_side(graph, history, round, pair.passer, pair.failer, move.to)
      }
    }
  }
}

spec fn Plan.suits<Label: Key + Copy + Owned, Tag: Key + Copy + Owned>(
  self,
  parting: Parting,
  graph: Graph<Tag, Label>,
  history: History,
) -> Bool {
  round = parting.round - 1
  round >= 0
    and (every pair in @pairs { not history.are_together(round, pair.passer, pair.failer) })
    and every node in 0..graph.nodes.size {
      (history.block_in(parting.round, node) != parting.passer_block
          or @lets_pass(graph, history, round, node))
        and (history.block_in(parting.round, node) != parting.failer_block
          or @makes_fail(graph, history, round, node))
    }
}

// The check tells the pair's sides of this round apart.
spec fn serves<Tag: Key + Copy + Owned, Label: Key + Copy + Owned>(
  checks: [Check<Tag, Label>],
  at: Int,
  pair: Pair,
  round: Int,
  graph: Graph<Tag, Label>,
  history: History,
) -> Bool {
  at < checks.size and every node in 0..graph.nodes.size {
    (not is_on_side(graph, history, round, pair.failer, pair.passer, node)
        or holds(checks, at, graph, node))
      and (not is_on_side(graph, history, round, pair.passer, pair.failer, node)
        or not holds(checks, at, graph, node))
  }
}

spec fn are_parts_for<Tag: Key + Copy + Owned, Label: Key + Copy + Owned>(
  parts: [Size],
  pairs: [Pair],
  checks: [Check<Tag, Label>],
  round: Int,
  graph: Graph<Tag, Label>,
  history: History,
) -> Bool {
  (every part in parts {
    any pair in pairs { serves(checks, part, pair, round, graph, history) }
  })
    and every pair in pairs {
      any part in parts { serves(checks, part, pair, round, graph, history) }
    }
}

// The leader has a move that the follower can't match, by the blocks of this round.
spec fn can_challenge<Tag: Key + Copy + Owned, Label: Key + Copy + Owned>(
  graph: Graph<Tag, Label>,
  history: History,
  round: Int,
  leader: Size,
  follower: Size,
) -> Bool {
  leader < graph.nodes.size
    and follower < graph.nodes.size
    and any move in graph.nodes[leader].moves {
      every reply in graph.nodes[follower].moves {
        reply.label != move.label or not history.are_together(round, move.to, reply.to)
      }
    }
}

proof fn parting_has_challenge<Tag: Key + Copy + Owned, Label: Key + Copy + Owned>(
  graph: Graph<Tag, Label>,
  history: History,
  pair: Pair,
  parting: Parting,
) {
  require history.describes(graph), is_parting(parting, pair, history), parting.round > 0

  claim can_challenge(graph, history, parting.round - 1, pair.passer, pair.failer)
    or can_challenge(graph, history, parting.round - 1, pair.failer, pair.passer)
}

proof fn challenge_is_found<Tag: Key + Copy + Owned, Label: Key + Copy + Owned>(
  graph: Graph<Tag, Label>,
  history: History,
  round: Size,
  leader: Size,
  follower: Size,
  own: Options<Label>,
  others: Options<Label>,
) {
  require leader < graph.nodes.size, are_options(own, history, round, graph.nodes[leader].moves)
  require follower < graph.nodes.size,
    are_options(others, history, round, graph.nodes[follower].moves)

  claim if can_challenge(graph, history, round, leader, follower) { not are_covered(own, others) }
}

// A plan needs only some of the replies to the move that it asks about, if the rest lie beyond
// them.
proof fn plan_is_right<Tag: Key + Copy + Owned, Label: Key + Copy + Owned>(
  graph: Graph<Tag, Label>,
  history: History,
  round: Size,
  pair: Pair,
  plan: Plan<Label>,
  target: Size,
  offered: [Size],
  needed: [Size],
) {
  spec leader = if plan.is_some { pair.passer } else { pair.failer }
  spec follower = if plan.is_some { pair.failer } else { pair.passer }

  require history.block_of.size == graph.nodes.size, follower < graph.nodes.size
  require graph.has_move(leader, plan.label, target)
  require every reply in offered {
    reply < graph.nodes.size and not history.are_together(round, target, reply)
  }

  require every move in graph.nodes[follower].moves {
    move.label != plan.label or any reply in offered { history.are_together(round, move.to, reply) }
  }

  require every reply in needed { offered.has(reply) }
  require every reply in offered {
    needed.has(reply) or any earlier in needed { is_between(graph, target, earlier, reply) }
  }

  require plan.pairs.size == needed.size,
    every at, inner in plan.pairs {
      if plan.is_some {
        inner.passer == target and inner.failer == needed[at]
      } else {
        inner.passer == needed[at] and inner.failer == target
      }
    }

  claim every inner in plan.pairs {
    inner.is_apart(history) and not history.are_together(round, inner.passer, inner.failer)
  }

  claim plan.lets_pass(graph, history, round, pair.passer)
  claim plan.makes_fail(graph, history, round, pair.failer)
}

// The members of a block match each other's moves, so a plan for two nodes suits their blocks.
proof fn plan_serves_blocks<Tag: Key + Copy + Owned, Label: Key + Copy + Owned>(
  graph: Graph<Tag, Label>,
  history: History,
  pair: Pair,
  parting: Parting,
  plan: Plan<Label>,
) {
  require history.describes(graph), is_parting(parting, pair, history), parting.round > 0
  require every inner in plan.pairs {
    not history.are_together(parting.round - 1, inner.passer, inner.failer)
  }

  require plan.lets_pass(graph, history, parting.round - 1, pair.passer)
  require plan.makes_fail(graph, history, parting.round - 1, pair.failer)

  claim plan.suits(parting, graph, history)

  round = parting.round - 1

  prove every node in 0..graph.nodes.size {
    if history.are_together(parting.round, node, pair.passer) {
      plan.lets_pass(graph, history, round, node)
    }
  } by {
    prove are_alike(graph, parting.round, node, pair.passer)
  }

  prove every node in 0..graph.nodes.size {
    if history.are_together(parting.round, node, pair.failer) {
      plan.makes_fail(graph, history, round, node)
    }
  }
}

// Blocks only shrink, so a check for two blocks serves the blocks that they later become.
proof fn part_serves_later_blocks<Tag: Key + Copy + Owned, Label: Key + Copy + Owned>(
  graph: Graph<Tag, Label>,
  history: History,
  checks: [Check<Tag, Label>],
  at: Size,
  pair: Pair,
  parting: Parting,
  round: Size,
) {
  require history.describes(graph),
    is_parting(parting, pair, history),
    not history.are_together(round, pair.passer, pair.failer)
  require at < checks.size, separates(checks, at, parting, graph, history)
  require looks_within(checks, at, round)

  claim serves(checks, at, pair, round, graph, history)

  answer_stays_changed(checks, at, graph, pair.passer, pair.failer)
  answer_stays_changed(checks, at, graph, pair.failer, pair.passer)
  alike_nodes_hold_alike(checks, graph, round)
}

// Losing choices can only make a `some` check fail, or an `every` check pass.
proof fn answer_stays_changed<Tag: Key + Copy + Owned, Label: Key + Copy + Owned>(
  checks: [Check<Tag, Label>],
  at: Size,
  graph: Graph<Tag, Label>,
  first: Size,
  middle: Size,
) {
  require holds(checks, at, graph, first) != holds(checks, at, graph, middle)

  claim every last in 0..graph.nodes.size {
    if is_between(graph, first, middle, last) {
      holds(checks, at, graph, last) == holds(checks, at, graph, middle)
    }
  }
}

proof fn alike_nodes_hold_alike<Tag: Key + Copy + Owned, Label: Key + Copy + Owned>(
  checks: [Check<Tag, Label>],
  graph: Graph<Tag, Label>,
  depth: Size,
) {
  decreases depth

  claim every at in 0..checks.size {
    every a in 0..graph.nodes.size {
      every b in 0..graph.nodes.size {
        if looks_within(checks, at, depth) and are_alike(graph, depth, a, b) {
          holds(checks, at, graph, a) == holds(checks, at, graph, b)
        }
      }
    }
  }

  if depth > 0 { alike_nodes_hold_alike(checks, graph, depth - 1) }
}

proof fn later_checks_are_ignored<Tag: Key + Copy + Owned, Label: Key + Copy + Owned>(
  checks: [Check<Tag, Label>],
  longer: [Check<Tag, Label>],
  last: Int,
  graph: Graph<Tag, Label>,
) {
  require checks.is_prefix_of(longer), last < checks.size
  decreases last + 1

  claim every at in 0..=last {
    every node in 0..graph.nodes.size {
      holds(longer, at, graph, node) == holds(checks, at, graph, node)
    }
  }

  if last >= 0 { later_checks_are_ignored(checks, longer, last - 1, graph) }
}

// The later draft has this check for this parting, and is otherwise the same.
spec fn adds<Tag: Key + Copy + Owned, Label: Key + Copy + Owned>(
  before: Draft<Tag, Label>,
  after: Draft<Tag, Label>,
  parting: Parting,
  check: Check<Tag, Label>,
  at: Size,
) -> Bool {
  before.checks.keys().is_prefix_of(after.checks.keys())
    and at < after.checks.size
    and after.checks.keys()[at] == check
    and (after.checks.size == before.checks.size
      or (after.checks.size == before.checks.size + 1 and at == before.checks.size))
    and every other, found in after.made {
      if other == parting { found == at } else { before.made.get(other) == found }
    }
}

proof fn adding_keeps_right<Tag: Key + Copy + Owned, Label: Key + Copy + Owned>(
  before: Draft<Tag, Label>,
  after: Draft<Tag, Label>,
  parting: Parting,
  check: Check<Tag, Label>,
  at: Size,
  graph: Graph<Tag, Label>,
  history: History,
) {
  require before.is_right(graph, history),
    can_add(before.checks.keys(), check, parting, graph, history)
  require adds(before, after, parting, check, at)

  claim after.is_right(graph, history)

  later_checks_are_ignored(before.checks.keys(), after.checks.keys(), before.checks.size - 1, graph)
}

// The check is within this depth, and so within any greater one.
spec fn is_as_shallow_as<Tag: Key + Copy + Owned, Label: Key + Copy + Owned>(
  checks: [Check<Tag, Label>],
  at: Int,
  least: Int,
) -> Bool {
  every depth: Size { depth < least or looks_within(checks, at, depth) }
}

// Each check looks no further ahead than the round of its parting.
spec fn Draft.is_shallow(self) -> Bool {
  every parting, at in @made {
    at < @checks.size and is_as_shallow_as(@checks.keys(), at, parting.round)
  }
}

// The same, of a check that's about to be added.
spec fn stays_within<Tag: Key + Copy + Owned, Label: Key + Copy + Owned>(
  checks: [Check<Tag, Label>],
  check: Check<Tag, Label>,
  round: Int,
) -> Bool {
  (round >= 1 or check is :has_tag(_)) and every part in check.parts() {
    part < checks.size and is_as_shallow_as(checks, part, round - 1)
  }
}

proof fn later_checks_keep_depths<Tag: Key + Copy + Owned, Label: Key + Copy + Owned>(
  checks: [Check<Tag, Label>],
  longer: [Check<Tag, Label>],
  last: Int,
) {
  require checks.is_prefix_of(longer), last < checks.size
  decreases last + 1

  claim every at in 0..=last {
    every depth: Size {
      looks_within(longer, at, depth) == looks_within(checks, at, depth)
    }
  }

  if last >= 0 { later_checks_keep_depths(checks, longer, last - 1) }
}

proof fn adding_keeps_shallow<Tag: Key + Copy + Owned, Label: Key + Copy + Owned>(
  before: Draft<Tag, Label>,
  after: Draft<Tag, Label>,
  parting: Parting,
  check: Check<Tag, Label>,
  at: Size,
) {
  require before.is_shallow(), stays_within(before.checks.keys(), check, parting.round)
  require adds(before, after, parting, check, at), every part in check.parts() { part < at }

  claim after.is_shallow()

  later_checks_keep_depths(before.checks.keys(), after.checks.keys(), before.checks.size - 1)
}
