// How likeness with labels hidden relates to likeness without, and to likeness in a smaller graph.
// Only proofs use this.

import ./folding { mirrors_hiding }
import ./graphs { Graph }
import ./likeness { are_alike, are_alike_hiding, are_bisimilar, behave_alike }
import ./saturation { is_saturation }
import ./steps { Action, leads, steps_are_moves }

pub proof fn hiding_nothing_keeps_likeness<Tag: Key + Copy + Owned, Label: Key + Copy + Owned>(
  graph: Graph<Tag, Label>,
  hidden: [Label],
  depth: Int,
) {
  require hidden.is_empty(), depth >= 0
  decreases depth

  claim every a in 0..graph.nodes.size {
    every b in 0..graph.nodes.size {
      are_alike(graph, depth, a, b) == are_alike_hiding(graph, hidden, depth, a, b)
    }
  }

  steps_are_moves(graph, hidden)
  if depth > 0 {
    hiding_nothing_keeps_likeness(graph, hidden, depth - 1)
    prove every from, node in graph.nodes {
      every move in node.moves { leads(graph, hidden, from, :labeled(move.label), move.to) }
    }
  }
}

pub proof fn hiding_nothing_is_bisimulation<Tag: Key + Copy + Owned, Label: Key + Copy + Owned>(
  graph: Graph<Tag, Label>,
  hidden: [Label],
) {
  require hidden.is_empty()

  claim every a in 0..graph.nodes.size {
    every b in 0..graph.nodes.size {
      are_bisimilar(graph, a, b) == behave_alike(graph, hidden, a, b)
    }
  }

  prove every depth in 0..Int.max_value() {
    every a in 0..graph.nodes.size {
      every b in 0..graph.nodes.size {
        are_alike(graph, depth, a, b) == are_alike_hiding(graph, hidden, depth, a, b)
      }
    }
  } by {
    hiding_nothing_keeps_likeness(graph, hidden, depth)
  }
}

pub proof fn saturation_keeps_likeness<Tag: Key + Copy + Owned, Label: Key + Copy + Owned>(
  actions: Graph<Tag, Action<Label>>,
  graph: Graph<Tag, Label>,
  hidden: [Label],
  depth: Int,
) {
  require is_saturation(actions, graph, hidden), depth >= 0
  decreases depth

  claim every a in 0..graph.nodes.size {
    every b in 0..graph.nodes.size {
      are_alike(actions, depth, a, b) == are_alike_hiding(graph, hidden, depth, a, b)
    }
  }

  if depth > 0 { saturation_keeps_likeness(actions, graph, hidden, depth - 1) }
}

pub proof fn hiding_mirror_keeps_likeness<Tag: Key + Copy + Owned, Label: Key + Copy + Owned>(
  small: Graph<Tag, Label>,
  graph: Graph<Tag, Label>,
  hidden: [Label],
  group_of: [Size],
  depth: Int,
) {
  require mirrors_hiding(small, graph, hidden, group_of), depth >= 0
  decreases depth

  claim every a, first in group_of {
    every b, second in group_of {
      are_alike_hiding(small, hidden, depth, first, second)
        == are_alike_hiding(graph, hidden, depth, a, b)
    }
  }

  if depth > 0 {
    hiding_mirror_keeps_likeness(small, graph, hidden, group_of, depth - 1)
    likeness_is_matching(small, hidden, depth)
    likeness_is_matching(graph, hidden, depth)
    mirror_keeps_matches(
      small,
      graph,
      hidden,
      group_of,
      (to, reply) => are_alike_hiding(small, hidden, depth - 1, to, reply),
      (to, reply) => are_alike_hiding(graph, hidden, depth - 1, to, reply),
    )
    mirror_keeps_matches(
      small,
      graph,
      hidden,
      group_of,
      (to, reply) => are_alike_hiding(small, hidden, depth - 1, reply, to),
      (to, reply) => are_alike_hiding(graph, hidden, depth - 1, reply, to),
    )
  }
}

// The follower has a good reply to each of the leader's waits and steps.
spec fn has_good_replies<Tag: Key + Copy + Owned, Label: Key + Copy + Owned>(
  graph: Graph<Tag, Label>,
  hidden: [Label],
  leader: Int,
  follower: Int,
  is_good: fn(Int, Int) -> Bool,
) -> Bool {
  every action: Action<Label> {
    every to in 0..graph.nodes.size {
      if leads(graph, hidden, leader, action, to) {
        any reply in 0..graph.nodes.size {
          leads(graph, hidden, follower, action, reply) and is_good(to, reply)
        }
      }
    }
  }
}

proof fn likeness_is_matching<Tag: Key + Copy + Owned, Label: Key + Copy + Owned>(
  graph: Graph<Tag, Label>,
  hidden: [Label],
  depth: Int,
) {
  require depth > 0

  claim every a in 0..graph.nodes.size {
    every b in 0..graph.nodes.size {
      are_alike_hiding(graph, hidden, depth, a, b)
        == (are_alike_hiding(graph, hidden, depth - 1, a, b)
          and has_good_replies(
            graph,
            hidden,
            a,
            b,
            (to, reply) => are_alike_hiding(graph, hidden, depth - 1, to, reply),
          )
          and has_good_replies(
            graph,
            hidden,
            b,
            a,
            (to, reply) => are_alike_hiding(graph, hidden, depth - 1, reply, to),
          ))
    }
  }
}

proof fn mirror_keeps_matches<Tag: Key + Copy + Owned, Label: Key + Copy + Owned>(
  small: Graph<Tag, Label>,
  graph: Graph<Tag, Label>,
  hidden: [Label],
  group_of: [Size],
  is_good_group: fn(Int, Int) -> Bool,
  is_good_node: fn(Int, Int) -> Bool,
) {
  require mirrors_hiding(small, graph, hidden, group_of)
  require every a, first in group_of {
    every b, second in group_of { is_good_group(first, second) == is_good_node(a, b) }
  }

  claim every a, first in group_of {
    every b, second in group_of {
      has_good_replies(small, hidden, first, second, is_good_group)
        == has_good_replies(graph, hidden, a, b, is_good_node)
    }
  }
}
