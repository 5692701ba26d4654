// Why `holds` is all that a plain test means.

part of logic

pub proof fn plain_checks_hold<Tag: Key + Copy + Owned, Label: Key + Copy + Owned>(
  checks: [Check<Tag, Label>],
  graph: Graph<Tag, Label>,
  hidden: [Label],
  last: Int,
) {
  require hidden.is_empty(), last < checks.size, every check in checks { check.is_plain() }
  decreases last + 1

  claim every at in 0..=last {
    every node in 0..graph.nodes.size {
      holds_hiding(checks, at, graph, hidden, node) == holds(checks, at, graph, node)
    }
  }

  steps_are_moves(graph, hidden)
  if last >= 0 { plain_checks_hold(checks, graph, hidden, last - 1) }
}
