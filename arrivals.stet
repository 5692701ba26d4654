// A graph's moves, followed backward to find the nodes that have a wait or a step into a set.

import ./graphs { Graph }
import ./interning { intern }
import ./rows { Rows }
import ./steps { Action, Hiding, Work }

// A move that isn't silent, as seen from the node that it enters. Its action is a position in a
// list of the graph's actions.
data Arrival { from: Size, action: Size }

pub type Arrivals<Label: Key + Copy + Owned> {
  pub readonly actions: List<Action<Label>>,
  // For each node, the sources of the silent moves that enter it, and the other moves that do.
  silent: Rows<Size>,
  seen: Rows<Arrival>,
}

pub fn Arrivals.of<Label: Key + Copy + Owned, Tag: Key + Copy + Owned>(
  graph: Graph<Tag, Label>,
  hiding: Hiding<Label>,
) -> Arrivals<Label> {
  var silent = List.filled(graph.nodes.size, List<Size>())
  var seen = List.filled(graph.nodes.size, List<Arrival>()), actions = Set<Action<Label>>()
  for from, node in graph.nodes {
    for move in node.moves {
      action = hiding.action_of(graph, from, move)
      if action is :wait {
        silent[move.to].push(from)
      } else {
        seen[move.to].push(Arrival { from, action: intern(edit actions, action) })
      }
    }
  }

  Arrivals { actions: actions.keys(), silent: Rows.of(silent), seen: Rows.of(seen) }
}

// The nodes that have a wait into any of these. `is_found` is scratch space, which is all false
// between calls. Each node and move that's read uses up some of the work that's left.
pub fn Arrivals.before_waiting(
  self,
  ends: [Size],
  edit is_found: List<Bool>,
  edit work: Work,
) -> List<Size> {
  var found = List<Size>(), done = 0
  add_new(edit found, edit is_found, ends)
  while done < found.size {
    sources = @silent.row(found[done])
    add_new(edit found, edit is_found, sources)
    work = max(work - 1 - sources.size, 0)
    done += 1
  }

  for node in found { is_found[node] = false }
  found
}

fn add_new(edit found: List<Size>, edit is_found: List<Bool>, nodes: [Size]) {
  for node in nodes {
    if not replace(edit is_found[node], true) { found.push(node) }
  }
}

// For each action, the nodes that have a move of it into any of these.
pub fn Arrivals.before_moving(self, ends: [Size], edit work: Work) -> Map<Size, List<Size>> {
  var sources = Map<Size, List<Size>>()
  for end in ends {
    arrivals = @seen.row(end)
    for arrival in arrivals { sources.get_or_insert(arrival.action, []).push(arrival.from) }
    work = max(work - arrivals.size, 0)
  }

  sources
}
