// Lists each node's waits and steps, as the moves of a new graph.
//
// With `List.filled_by` in place of the loops here, an importer's proofs fail (slow/importer.sh).

part proofs/saturation

import ./allowances { Allowance }
import ./graphs { Graph, Move, Node }
import ./steps {
  Action, Hiding, leads, moves_lead, seen_as, waits, waits_can_be_empty, waits_join, waits_stay_in,
}

pub fn saturate<Tag: Key + Copy + Owned, Label: Key + Copy + Owned>(
  graph: Graph<Tag, Label>,
  hiding: Hiding<Label>,
) -> Graph<Tag, Action<Label>> {
  claim terminates
  claim never panics
  claim is_saturation(result, graph, hiding.labels)

  silent = silent_moves(graph, hiding)
  var nodes = List<Node<Tag, Action<Label>>>()
  for from, node in graph.nodes {
    invariant nodes.size == from and are_saturated(nodes, graph, hiding.labels)

    nodes.push(Node { tag: node.tag, moves: actions_from(graph, hiding, silent, from) })
  }

  Graph.of_nodes(nodes) catch _ { panic("every action ends at a node") }
}

// Makes the graph that `saturate` does, or returns none if the allowance is used up on the way.
pub fn saturate_within<Tag: Key + Copy + Owned, Label: Key + Copy + Owned>(
  graph: Graph<Tag, Label>,
  hiding: Hiding<Label>,
  take allowance: Allowance,
) -> Graph<Tag, Action<Label>>? {
  claim terminates
  claim never panics
  claim if result is some(actions) { is_saturation(actions, graph, hiding.labels) }

  silent = silent_moves(graph, hiding)
  var nodes = List<Node<Tag, Action<Label>>>()
  for from, node in graph.nodes {
    invariant nodes.size == from and are_saturated(nodes, graph, hiding.labels)

    moves = actions_from(graph, hiding, silent, from)
    for move in moves {
      read_count = if move.label is :wait {
        graph.nodes[move.to].moves.size
      } else {
        silent[move.to].size
      }

      allowance.spend(1 + read_count)
    }

    if allowance.is_used_up() { return none }
    nodes.push(Node { tag: node.tag, moves })
  }

  Graph.of_nodes(nodes) catch _ { panic("every action ends at a node") }
}

// Where each node's silent moves lead. Many steps can end at one wide node, so these are only
// picked out once.
fn silent_moves<Tag: Key + Copy + Owned, Label: Key + Copy + Owned>(
  graph: Graph<Tag, Label>,
  hiding: Hiding<Label>,
) -> List<List<Size>> {
  claim terminates
  claim never panics
  claim lists_silent_moves(result, graph, hiding.labels)

  var silent = List<List<Size>>()
  for from in 0..graph.nodes.size { silent.push(silent_targets(graph, hiding, from)) }
  silent
}

fn silent_targets<Tag: Key + Copy + Owned, Label: Key + Copy + Owned>(
  graph: Graph<Tag, Label>,
  hiding: Hiding<Label>,
  from: Size,
) -> List<Size> {
  proved require from < graph.nodes.size

  claim never panics
  claim are_silent_targets(result, graph, hiding.labels, from)

  graph.nodes[from].moves.filter(move => hiding.is_silent(graph, from, move)).map(move => move.to)
}

fn actions_from<Tag: Key + Copy + Owned, Label: Key + Copy + Owned>(
  graph: Graph<Tag, Label>,
  hiding: Hiding<Label>,
  silent: [List<Size>],
  from: Size,
) -> List<Move<Action<Label>>> {
  proved require from < graph.nodes.size, lists_silent_moves(silent, graph, hiding.labels)

  claim terminates
  claim never panics
  claim are_actions_of(result, graph, hiding.labels, from)

  starts = last_waits(graph, hiding, silent, from)
  var moves = List<Move<Action<Label>>>()
  for action, nodes in starts {
    invariant every move in moves {
      move.to < graph.nodes.size and leads(graph, hiding.labels, from, move.label, move.to)
    }

    invariant every done, _ in starts {
      _rest.has(done) or every to in 0..graph.nodes.size {
        if leads(graph, hiding.labels, from, done, to) {
          any move in moves { move.label == done and move.to == to }
        }
      }
    }

    ends = after_waiting<Tag, Label>(silent, nodes, proof_only(graph), proof_only(hiding))
    moves.append(ends.map(to => Move { label: action, to }))
  }

  moves
}

// Where each of a node's actions can be just before its last wait.
fn last_waits<Tag: Key + Copy + Owned, Label: Key + Copy + Owned>(
  graph: Graph<Tag, Label>,
  hiding: Hiding<Label>,
  silent: [List<Size>],
  from: Size,
) -> Map<Action<Label>, List<Size>> {
  proved require from < graph.nodes.size, lists_silent_moves(silent, graph, hiding.labels)

  claim terminates
  claim never panics
  claim every _, nodes in result {
    every node in nodes { node < graph.nodes.size }
  }

  claim every action: Action<Label> {
    every to in 0..graph.nodes.size {
      leads(graph, hiding.labels, from, action, to)
        == (result.get(action) is some(nodes)
          and any node in nodes { waits(graph, hiding.labels, node, to) })
    }
  }

  var starts = Map<Action<Label>, List<Size>>()
  middles = after_waiting<Tag, Label>(silent, [from], proof_only(graph), proof_only(hiding))
  for done, middle in middles {
    invariant are_after_moves(starts, graph, hiding.labels, from)
    invariant every earlier in middles[..done] {
      has_moves(starts, graph, hiding.labels, earlier, graph.nodes[earlier].moves)
    }

    moves = graph.nodes[middle].moves
    for at, move in moves {
      invariant are_after_moves(starts, graph, hiding.labels, from)
      invariant every earlier in middles[..done] {
        has_moves(starts, graph, hiding.labels, earlier, graph.nodes[earlier].moves)
      }

      invariant has_moves(starts, graph, hiding.labels, middle, moves[..at])

      action = hiding.action_of(graph, middle, move)
      if action is not :wait { starts.get_or_insert(action, []).push(move.to) }
    }
  }

  starts[:wait] = [from]
  starts
}

// The nodes that a wait can lead to from any of these.
fn after_waiting<Tag: Key + Copy + Owned, Label: Key + Copy + Owned>(
  silent: [List<Size>],
  starts: [Size],
  graph: ProofOnly<Graph<Tag, Label>>,
  hiding: ProofOnly<Hiding<Label>>,
) -> List<Size> {
  proved require lists_silent_moves(silent, graph, hiding.labels)
  proved require every start in starts { start < graph.nodes.size }

  claim terminates
  claim never panics
  claim every node in result { node < graph.nodes.size }
  claim every to in 0..graph.nodes.size {
    result.has(to) == any start in starts { waits(graph, hiding.labels, start, to) }
  }

  var found = Set.of(starts), done = 0
  proof waits_can_be_empty(graph, hiding.labels)
  while done < found.size {
    invariant 0 <= done <= found.size and every start in starts { found.has(start) }
    invariant are_after_waits(found.keys(), graph, hiding.labels, starts)
    invariant every at in 0..done {
      every to in silent[found.keys()[at]] { found.has(to) }
    }

    decreases silent.size - done

    proof pigeonhole_in_range(found.keys(), node => node, 0, silent.size)
    node = found.key_at(done)
    proof silent_moves_extend_waits(silent[node], graph, hiding.labels, starts, node)
    found.extend(silent[node])
    done += 1
  }

  ends = found.into_list()
  proof closed_sets_have_waits(ends, silent, graph, hiding.labels)
  ends
}

// The first graph has the second one's nodes, and a move for each of their waits and steps.
pub spec fn is_saturation<Tag: Key + Copy + Owned, Label: Key + Copy + Owned>(
  actions: Graph<Tag, Action<Label>>,
  graph: Graph<Tag, Label>,
  hidden: [Label],
) -> Bool {
  actions.nodes.size == graph.nodes.size and every from, node in actions.nodes {
    node.tag == graph.nodes[from].tag and are_actions_of(node.moves, graph, hidden, from)
  }
}

pub spec fn are_actions_of<Tag: Key + Copy + Owned, Label: Key + Copy + Owned>(
  moves: [Move<Action<Label>>],
  graph: Graph<Tag, Label>,
  hidden: [Label],
  from: Int,
) -> Bool {
  (every move in moves {
    move.to < graph.nodes.size and leads(graph, hidden, from, move.label, move.to)
  })
    and every action: Action<Label> {
      every to in 0..graph.nodes.size {
        if leads(graph, hidden, from, action, to) {
          any move in moves { move.label == action and move.to == to }
        }
      }
    }
}
