// A graph's moves, followed backward to find the nodes that have a wait or a step into a set.

part proofs/arrivals

import ./allowances { Allowance }
import ./graphs { Graph, Move }
import ./interning { intern }
import ./rows { Rows }
import ./steps {
  Action, Hiding, actions_take_in_waits, leads, moves_lead, seen_as, waits_can_be_empty,
}

// A move that isn't silent, as seen from the node that it enters. Its action is a position in a
// list of the graph's actions.
data Arrival { from: Size, action: Size }

pub type Arrivals<Label: Key + Copy + Owned> {
  pub readonly actions: List<Action<Label>>,
  // For each node, the sources of the silent moves that enter it, and the other moves that do.
  silent: Rows<Size>,
  seen: Rows<Arrival>,
}

pub fn Arrivals.of<Label: Key + Copy + Owned, Tag: Key + Copy + Owned>(
  graph: Graph<Tag, Label>,
  hiding: Hiding<Label>,
) -> Arrivals<Label> {
  claim terminates
  claim never panics
  claim result.lists(graph, hiding.labels)

  var silent = List.filled(graph.nodes.size, List<Size>())
  var seen = List.filled(graph.nodes.size, List<Arrival>()), actions = Set<Action<Label>>()
  proof moves_lead(graph, hiding.labels)
  for from, node in graph.nodes {
    invariant are_arrivals(silent, seen, actions.keys(), graph, hiding.labels)
    invariant every earlier in 0..from {
      every move in graph.nodes[earlier].moves {
        has_arrival(silent, seen, actions.keys(), graph, hiding.labels, earlier, move)
      }
    }

    for at, move in node.moves {
      invariant are_arrivals(silent, seen, actions.keys(), graph, hiding.labels)
      invariant every earlier in 0..from {
        every done in graph.nodes[earlier].moves {
          has_arrival(silent, seen, actions.keys(), graph, hiding.labels, earlier, done)
        }
      }

      invariant every done in node.moves[..at] {
        has_arrival(silent, seen, actions.keys(), graph, hiding.labels, from, done)
      }

      action = hiding.action_of(graph, from, move)
      if action is :wait {
        silent[move.to].push(from)
      } else {
        seen[move.to].push(Arrival { from, action: intern(edit actions, action) })
      }
    }
  }

  Arrivals { actions: actions.keys(), silent: Rows.of(silent), seen: Rows.of(seen) }
}

// The nodes that have a wait into any of these. `is_found` is scratch space, which is all false
// between calls. Each node and move that's read is spent from the allowance.
pub fn Arrivals.before_waiting<Label: Key + Copy + Owned, Tag: Key + Copy + Owned>(
  self,
  ends: [Size],
  edit is_found: List<Bool>,
  edit allowance: Allowance,
  graph: ProofOnly<Graph<Tag, Label>>,
  hiding: ProofOnly<Hiding<Label>>,
) -> List<Size> {
  proved require @lists(graph, hiding.labels), every end in ends { end < graph.nodes.size }
  proved require is_found.size == graph.nodes.size, every mark in is_found { not mark }

  claim terminates
  claim never panics
  claim is_found == old is_found
  claim all_lead_into(result, graph, hiding.labels, :wait, ends)
  claim has_sources(result, graph, hiding.labels, :wait, ends)
  claim every end in ends { result.has(end) }

  var found = List<Size>(), done = 0
  add_new(edit found, edit is_found, ends)
  proof waits_can_be_empty(graph, hiding.labels)
  while done < found.size {
    invariant are_marked(found, is_found) and every end in ends { found.has(end) }

    // Each node that's found has a wait into the ends, and those that are done have been followed.
    invariant all_lead_into(found, graph, hiding.labels, :wait, ends)
    invariant every at in 0..done {
      every from in @silent.items_of(found[at]) { found.has(from) }
    }

    decreases is_found.size - done

    proof pigeonhole_in_range(found, node => node, 0, graph.nodes.size)
    sources = @silent.row(found[done])
    proof leading_joins(graph, hiding.labels, sources, :wait, found, :wait, ends)
    add_new(edit found, edit is_found, sources)
    allowance.spend(1 + sources.size)
    done += 1
  }

  for at, node in found {
    invariant every other, mark in is_found { not mark or found[at..].has(other) }

    is_found[node] = false
  }

  found
}

fn add_new(edit found: List<Size>, edit is_found: List<Bool>, nodes: [Size]) {
  proved require are_marked(found, is_found), every node in nodes { node < is_found.size }

  claim never panics
  claim are_marked(found, is_found) and is_found.size == old is_found.size
  claim (old found).is_prefix_of(found) and every node in nodes { found.has(node) }
  claim every node in found { (old found).has(node) or nodes.has(node) }

  for node in nodes {
    if not replace(edit is_found[node], true) { found.push(node) }
  }
}

// For each action, the nodes that have a move of it into any of these.
pub fn Arrivals.before_moving<Label: Key + Copy + Owned, Tag: Key + Copy + Owned>(
  self,
  ends: [Size],
  edit allowance: Allowance,
  graph: ProofOnly<Graph<Tag, Label>>,
  hiding: ProofOnly<Hiding<Label>>,
) -> Map<Size, List<Size>> {
  proved require @lists(graph, hiding.labels), every end in ends { end < graph.nodes.size }

  claim terminates
  claim never panics
  claim @are_movers(result, graph, hiding.labels, ends)
  claim every action, movers in result {
    has_sources(movers, graph, hiding.labels, @actions[action], ends)
  }

  claim every from, node in graph.nodes {
    every move in node.moves {
      if ends.has(move.to) and seen_as(graph, hiding.labels, from, move) is not :wait {
        any action, _ in result {
          @actions[action] == seen_as(graph, hiding.labels, from, move)
        }
      }
    }
  }

  var sources = Map<Size, List<Size>>()
  for done, end in ends {
    invariant @are_movers(sources, graph, hiding.labels, ends)
    invariant every earlier in ends[..done] { has_movers(sources, @seen.items_of(earlier)) }

    arrivals = @seen.row(end)
    for at, arrival in arrivals {
      invariant @are_movers(sources, graph, hiding.labels, ends)
      invariant every earlier in ends[..done] { has_movers(sources, @seen.items_of(earlier)) }
      invariant has_movers(sources, arrivals[..at])

      sources.get_or_insert(arrival.action, []).push(arrival.from)
    }

    allowance.spend(arrivals.size)
  }

  sources
}

// The arrivals are the graph's moves.
pub spec fn Arrivals.lists<Label: Key + Copy + Owned, Tag: Key + Copy + Owned>(
  self,
  graph: Graph<Tag, Label>,
  hidden: [Label],
) -> Bool {
  @silent.count() == graph.nodes.size
    and @seen.count() == graph.nodes.size
    and @actions.all_distinct(action => action)
    and not @actions.has(:wait)
    and (every to in 0..graph.nodes.size {
      arrive_at(@silent.items_of(to), @seen.items_of(to), @actions, graph, hidden, to)
    })
    and every from, node in graph.nodes {
      every move in node.moves {
        action = seen_as(graph, hidden, from, move)
        is_listed(@silent.items_of(move.to), @seen.items_of(move.to), @actions, from, action)
      }
    }
}

// Each list's action leads from all of its nodes into these.
pub spec fn Arrivals.are_movers<Label: Key + Copy + Owned, Tag: Key + Copy + Owned>(
  self,
  sources: Map<Size, List<Size>>,
  graph: Graph<Tag, Label>,
  hidden: [Label],
  ends: [Size],
) -> Bool {
  every action, movers in sources {
    action < @actions.size and all_lead_into(movers, graph, hidden, @actions[action], ends)
  }
}

// The action leads from each of the nodes to one of the ends.
pub spec fn all_lead_into<Tag: Key + Copy + Owned, Label: Key + Copy + Owned>(
  nodes: [Size],
  graph: Graph<Tag, Label>,
  hidden: [Label],
  action: Action<Label>,
  ends: [Size],
) -> Bool {
  every node in nodes {
    node < graph.nodes.size and any end in ends {
      end < graph.nodes.size and leads(graph, hidden, node, action, end)
    }
  }
}

// The nodes include all that have a single move of this action to one of the ends.
pub spec fn has_sources<Tag: Key + Copy + Owned, Label: Key + Copy + Owned>(
  nodes: [Size],
  graph: Graph<Tag, Label>,
  hidden: [Label],
  action: Action<Label>,
  ends: [Size],
) -> Bool {
  every from, node in graph.nodes {
    every move in node.moves {
      if ends.has(move.to) and seen_as(graph, hidden, from, move) == action { nodes.has(from) }
    }
  }
}
