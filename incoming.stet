// A graph's edges, found by the node that they enter.

import ./graphs { Graph, Move }
import ./interning { intern }

// The label is a position in a list of the graph's labels.
pub data Edge { from: Size, label: Size, to: Size }

pub type Incoming {
  // They're in the order of their targets.
  pub readonly edges: List<Edge>,
  pub readonly node_count: Size,
  pub readonly label_count: Size,
  // Where each node's edges start, and then where the last node's end.
  starts: List<Size>,
}
  claim every edge in @edges {
    edge.from < @node_count and edge.to < @node_count and edge.label < @label_count
  }
  claim @starts.size == @node_count + 1
  claim every node, start in @starts {
    start <= @edges.size and every at, edge in @edges { (at < start) == (edge.to < node) }
  }

// Also returns the labels that the edges' numbers stand for.
pub fn index<Tag: Key + Copy + Owned, Label: Key + Copy + Owned>(
  graph: Graph<Tag, Label>,
) -> (Incoming, List<Label>) {
  claim result.0.node_count == graph.nodes.size
  claim lists_moves(result.0.edges, result.1, graph)

  var edges = List<Edge>(), labels = Set<Label>()
  for from, node in graph.nodes {
    for at, move in node.moves {
      invariant every edge in edges { is_move(edge, labels.keys(), graph) }
      invariant every earlier in 0..from {
        every move in graph.nodes[earlier].moves { has_edge(edges, labels.keys(), earlier, move) }
      }

      invariant every done in 0..at { has_edge(edges, labels.keys(), from, node.moves[done]) }

      edges.push(Edge { from, label: intern(edit labels, move.label), to: move.to })
    }
  }

  edges.sort_by_int(edge => edge.to)
  starts = find_starts(edges, graph.nodes.size)
  (
    Incoming { edges, node_count: graph.nodes.size, label_count: labels.size, starts },
    labels.keys(),
  )
}

fn find_starts(edges: [Edge], node_count: Size) -> List<Size> {
  proved require edges.is_sorted_by(edge => edge.to)

  claim result.size == node_count + 1
  claim every node, start in result {
    start <= edges.size and every at, edge in edges { (at < start) == (edge.to < node) }
  }

  var starts = List<Size>(), start = 0
  for node in 0..node_count + 1 {
    while start < edges.size and edges[start].to < node { start += 1 }
    starts.push(start)
  }

  starts
}

// The edges that enter a node are those from the first position up to the second.
pub fn Incoming.span(self, node: Size) -> (Size, Size) {
  claim result.0 <= result.1 <= @edges.size
  claim every at, edge in @edges { (result.0 <= at < result.1) == (edge.to == node) }

  (@starts[node], @starts[node + 1])
}

// The edges are the graph's moves and no others.
pub spec fn lists_moves<Tag: Key + Copy + Owned, Label: Key + Copy + Owned>(
  edges: [Edge],
  labels: [Label],
  graph: Graph<Tag, Label>,
) -> Bool {
  labels.all_distinct(label => label)
    and (every edge in edges { is_move(edge, labels, graph) })
    and every from, node in graph.nodes {
      every move in node.moves { has_edge(edges, labels, from, move) }
    }
}

pub spec fn is_move<Tag: Key + Copy + Owned, Label: Key + Copy + Owned>(
  edge: Edge,
  labels: [Label],
  graph: Graph<Tag, Label>,
) -> Bool {
  edge.from < graph.nodes.size
    and edge.label < labels.size
    and any move in graph.nodes[edge.from].moves {
      move.label == labels[edge.label] and move.to == edge.to
    }
}

pub spec fn has_edge<Label: Key + Copy + Owned>(
  edges: [Edge],
  labels: [Label],
  from: Int,
  move: Move<Label>,
) -> Bool {
  any edge in edges {
    edge.from == from
      and edge.to == move.to
      and edge.label < labels.size
      and labels[edge.label] == move.label
  }
}
