// Slow and obvious versions of the package's jobs, which call none of its algorithms.

import ./graphs { Graph, Move, Node }
import ./logic { Test }

// What's seen of a wait or a step.
pub type Sight<Label: Key + Copy + Owned> = nothing | unnamed | named(Label)

// Every node that zero or more silent moves lead to.
pub fn waits_from<Tag: Key + Copy + Owned, Label: Key + Copy + Owned>(
  graph: Graph<Tag, Label>,
  hidden: [Label],
  start: Size,
) -> List<Size> {
  var found: List<Size> = [start], done = 0
  while done < found.size {
    node = graph.nodes[found[done]]
    for move in node.moves {
      if hidden.has(move.label) and graph.nodes[move.to].tag == node.tag {
        found.push_unique(move.to)
      }
    }

    done += 1
  }

  found
}

// The graph with a move for each wait and each step.
pub fn as_seen<Tag: Key + Copy + Owned, Label: Key + Copy + Owned>(
  graph: Graph<Tag, Label>,
  hidden: [Label],
) -> Graph<Tag, Sight<Label>> {
  waits = List.filled_by(graph.nodes.size, node => waits_from(graph, hidden, node))
  Graph.of_nodes(List.filled_by(graph.nodes.size, from => {
    tag = graph.nodes[from].tag
    var moves = Set<Move<Sight<Label>>>()
    for middle in waits[from] {
      moves.put(Move { label: :nothing, to: middle })
      for move in graph.nodes[middle].moves {
        if hidden.has(move.label) and graph.nodes[move.to].tag == tag { continue }
        sight: Sight<Label> = if hidden.has(move.label) { :unnamed } else { :named(move.label) }
        for to in waits[move.to] { moves.put(Move { label: sight, to }) }
      }
    }

    Node { tag, moves: moves.into_list() }
  }))
}

// Works out every check for every node, and returns the last check's answers.
pub fn passing_nodes<Tag: Key + Copy + Owned, Label: Key + Copy + Owned>(
  test: Test<Tag, Label>,
  graph: Graph<Tag, Label>,
) -> List<Bool> {
  seen = as_seen(graph, test.hidden())
  var passes = List<List<Bool>>()
  for check in test.checks {
    row = seen.nodes.map(node => match check {
      :has_tag(tag) => node.tag == tag
      :some_move(label, parts) =>
        ends(node, :named(label)).any(to => parts.all(part => passes[part][to]))
      :every_move(label, parts) =>
        ends(node, :named(label)).all(to => parts.any(part => passes[part][to]))
      :some_wait(parts) => ends(node, :nothing).any(to => parts.all(part => passes[part][to]))
      :every_wait(parts) => ends(node, :nothing).all(to => parts.any(part => passes[part][to]))
      :some_hidden(parts) => ends(node, :unnamed).any(to => parts.all(part => passes[part][to]))
      :every_hidden(parts) => ends(node, :unnamed).all(to => parts.any(part => passes[part][to]))
    })

    passes.push(row)
  }

  passes[passes.size - 1]
}

fn ends<Tag: Key + Copy + Owned, Label: Key + Copy + Owned>(
  node: Node<Tag, Sight<Label>>,
  sight: Sight<Label>,
) -> List<Size> {
  node.moves.filter(move => move.label == sight).map(move => move.to)
}

// For each two nodes, the fewest moves that tell them apart, or none if no moves do. This starts
// with all the pairs that have the same tag, and keeps dropping those that can't match each other's
// moves.
pub fn parting_depths<Tag: Key + Copy + Owned, Label: Key + Copy + Owned>(
  graph: Graph<Tag, Label>,
) -> List<List<Int?>> {
  var depths: List<List<Int?>> =
    graph.nodes.map(a => graph.nodes.map(b => if a.tag == b.tag { none } else { some(0) }))
  var depth = 0
  loop {
    depth += 1
    var dropped = List<(Int, Int)>()
    for a, first in graph.nodes {
      for b, second in graph.nodes {
        if depths[a][b] is not none { continue }
        if not can_match(first, second, depths) or not can_match(second, first, depths) {
          dropped.push((a, b))
        }
      }
    }

    if dropped.is_empty() { return depths }
    for (a, b) in dropped { depths[a][b] = depth }
  }
}

fn can_match<Tag: Key + Copy + Owned, Label: Key + Copy + Owned>(
  leader: Node<Tag, Label>,
  follower: Node<Tag, Label>,
  depths: [List<Int?>],
) -> Bool {
  leader.moves.all(move => {
    follower.moves.any(reply => reply.label == move.label and depths[move.to][reply.to] is none)
  })
}

// How many moves ahead a test looks.
pub fn depth_of<Tag: Key + Copy + Owned, Label: Key + Copy + Owned>(test: Test<Tag, Label>) -> Int {
  var depths = List<Int>()
  for check in test.checks {
    deepest = check.parts().map(part => depths[part]).max() else 0
    depths.push(if check is :has_tag(_) { 0 } else { 1 + deepest })
  }

  depths[depths.size - 1]
}

// The smaller graph for these groups, when labels are hidden.
pub fn folded<Tag: Key + Copy + Owned, Label: Key + Copy + Owned>(
  graph: Graph<Tag, Label>,
  hidden: [Label],
  groups: [List<Size>],
) -> Graph<Tag, Label> {
  Graph.of_nodes(groups.map(members => {
    var moves = List<Move<Label>>()
    for move in members.flat_map(member => graph.nodes[member].moves) {
      if hidden.has(move.label) and members.has(move.to) { continue }
      to = groups.find_where(others => others.has(move.to)) else panic("each node has a group")
      is_repeat = moves.any(
        earlier => earlier.to == to
          and (earlier.label == move.label
            or (hidden.has(earlier.label) and hidden.has(move.label)))
      )
      if not is_repeat { moves.push(Move { label: move.label, to }) }
    }

    Node { tag: graph.nodes[members[0]].tag, moves }
  }))
}

// The new name of a label, from a list of old names and new ones.
pub fn name_after<Label: Key + Copy + Owned>(names: [(Label, Label)], label: Label) -> Label {
  for (before, after) in names {
    if before == label { return after }
  }

  label
}

// The graph with each of its labels renamed.
pub fn relabeled<Tag: Key + Copy + Owned, Label: Key + Copy + Owned>(
  graph: Graph<Tag, Label>,
  names: [(Label, Label)],
) -> Graph<Tag, Label> {
  var made = Graph<Tag, Label>.of(graph.nodes.map(node => node.tag), [])
  for from, node in graph.nodes {
    for move in node.moves { made.add_edge(from, name_after(names, move.label), move.to) }
  }

  made
}

// The first hidden label that would end up with the same name as a seen label on an edge.
pub fn first_clash<Tag: Key + Copy + Owned, Label: Key + Copy + Owned>(
  graph: Graph<Tag, Label>,
  hidden: [Label],
  names: [(Label, Label)],
) -> Label? {
  for label in hidden {
    for move in graph.nodes.flat_map(node => node.moves) {
      if hidden.has(move.label) { continue }
      if name_after(names, move.label) == name_after(names, label) { return label }
    }
  }

  none
}
