// What it means for two nodes to behave alike. Only claims use this.

import ./graphs { Graph }
import ./steps { Action, leads }

// No sequence of this many moves can tell the nodes apart: they have the same tag, and each can
// match the other's moves, into nodes that are alike for the moves that remain.
pub spec fn are_alike<Tag: Key + Copy + Owned, Label: Key + Copy + Owned>(
  graph: Graph<Tag, Label>,
  depth: Int,
  a: Int,
  b: Int,
) -> Bool {
  decreases depth

  first = graph.nodes.get(a) else return false
  second = graph.nodes.get(b) else return false
  if depth <= 0 { return first.tag == second.tag }
  are_alike(graph, depth - 1, a, b)
    and (every move in first.moves {
      any reply in second.moves {
        reply.label == move.label and are_alike(graph, depth - 1, move.to, reply.to)
      }
    })
    and every move in second.moves {
      any reply in first.moves {
        reply.label == move.label and are_alike(graph, depth - 1, reply.to, move.to)
      }
    }
}

// No sequence of moves can tell the nodes apart, however long it is.
pub spec fn are_bisimilar<Tag: Key + Copy + Owned, Label: Key + Copy + Owned>(
  graph: Graph<Tag, Label>,
  a: Int,
  b: Int,
) -> Bool {
  every depth in 0..Int.max_value() { are_alike(graph, depth, a, b) }
}

// As `are_alike`, with waits and steps in place of moves.
pub spec fn are_alike_hiding<Tag: Key + Copy + Owned, Label: Key + Copy + Owned>(
  graph: Graph<Tag, Label>,
  hidden: [Label],
  depth: Int,
  a: Int,
  b: Int,
) -> Bool {
  decreases depth

  if depth <= 0 { return graph.has_same_tag(a, b) }
  are_alike_hiding(graph, hidden, depth - 1, a, b) and every action: Action<Label> {
    every to in 0..graph.nodes.size {
      (not leads(graph, hidden, a, action, to) or any reply in 0..graph.nodes.size {
        leads(graph, hidden, b, action, reply)
          and are_alike_hiding(graph, hidden, depth - 1, to, reply)
      })
        and (not leads(graph, hidden, b, action, to) or any reply in 0..graph.nodes.size {
          leads(graph, hidden, a, action, reply)
            and are_alike_hiding(graph, hidden, depth - 1, reply, to)
        })
    }
  }
}

// No sequence of waits and steps can tell the nodes apart, however long it is.
pub spec fn behave_alike<Tag: Key + Copy + Owned, Label: Key + Copy + Owned>(
  graph: Graph<Tag, Label>,
  hidden: [Label],
  a: Int,
  b: Int,
) -> Bool {
  every depth in 0..Int.max_value() { are_alike_hiding(graph, hidden, depth, a, b) }
}
