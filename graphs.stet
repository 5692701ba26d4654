// Directed graphs with a tag on each node and a label on each edge.

// An edge, as seen from the node that it leaves.
pub data Move<Label: Key + Copy + Owned> { label: Label, to: Size }

pub data Node<Tag: Key + Copy + Owned, Label: Key + Copy + Owned> {
  tag: Tag,
  moves: List<Move<Label>>,
}

// A node's number is its position in `nodes`.
pub type Graph<Tag: Key + Copy + Owned, Label: Key + Copy + Owned> {
  pub readonly nodes: List<Node<Tag, Label>>,
}
  // No edge dangles.
  claim every node in @nodes {
    every move in node.moves { move.to < @nodes.size }
  }

pub Graph is Equal

pub data UnknownNode { node: Int }

UnknownNode is Shown {
  fn text(self) -> Text { "the graph has no node {@node}" }
}

pub fn Graph.new() -> Graph<Tag, Label> {
  claim terminates
  claim never panics
  claim result.nodes.is_empty()

  Graph { nodes: [] }
}

// Makes a graph that has a node for each tag, and the edges (from, label, to).
pub fn Graph.of(tags: [Tag], edges: [(Int, Label, Int)]) -> Graph<Tag, Label> fails UnknownNode {
  claim terminates
  claim never panics
  claim succeeds == edges.all(edge => 0 <= edge.0 < tags.size and 0 <= edge.2 < tags.size)
  claim if succeeds { result.is_made_of(tags, edges) }

  var graph = Graph<Tag, Label>.new()
  for done, tag in tags {
    invariant graph.is_made_of(tags[..done], [])

    _ = graph.add_node(tag)
  }

  for done, (from, label, to) in edges {
    invariant graph.is_made_of(tags, edges[..done])

    graph.add_edge(from, label, to)
  }

  graph
}

// Makes a graph from nodes that already have their moves.
pub fn Graph.of_nodes(take nodes: List<Node<Tag, Label>>) -> Graph<Tag, Label> fails UnknownNode {
  claim terminates
  claim never panics
  claim fails == (old nodes).any(node => node.moves.any(move => move.to >= (old nodes).size))
  claim if succeeds { result.nodes == old nodes }

  for node in nodes {
    for move in node.moves {
      if move.to >= nodes.size { fail UnknownNode { node: move.to } }
    }
  }

  Graph { nodes }
}

// Adds a node with no moves, and returns its number.
pub fn Graph.add_node(edit self, take tag: Tag) -> Size {
  claim terminates
  claim never panics
  claim result == (old @nodes).size
  claim @nodes == old @nodes + [Node { tag: old tag, moves: [] }]

  @nodes.push(Node { tag, moves: [] })
  @nodes.size - 1
}

// Adds an edge between two nodes that are already there.
pub fn Graph.add_edge(edit self, from: Int, take label: Label, to: Int) fails UnknownNode {
  claim terminates
  claim never panics
  claim succeeds == ((old self).has(from) and (old self).has(to))
  claim if fails { @nodes == old @nodes }
  claim if succeeds {
    @nodes == (old @nodes).with_item_at(from, Node {
      tag: (old @nodes)[from].tag,
      moves: (old @nodes)[from].moves + [Move { label: old label, to }],
    })
  }

  if not @has(from) { fail UnknownNode { node: from } }
  if not @has(to) { fail UnknownNode { node: to } }
  @nodes[from].moves.push(Move { label, to })
}

pub fn Graph.has(self, node: Int) -> Bool { 0 <= node < @nodes.size }

pub fn Graph.edge_count(self) -> Int { @nodes.sum(node => node.moves.size) }

// The graph has these tags, and these edges and no others.
pub spec fn Graph.is_made_of(self, tags: [Tag], edges: [(Int, Label, Int)]) -> Bool {
  @nodes.size == tags.size
    and (every number, node in @nodes {
      node.tag == tags[number] and every move in node.moves {
        any edge in edges {
          edge.0 == number and edge.1 == move.label and edge.2 == move.to
        }
      }
    })
    and every edge in edges {
      @nodes.get(edge.0) is some(node)
        and any move in node.moves { edge.1 == move.label and edge.2 == move.to }
    }
}

pub spec fn Graph.has_same_tag(self, a: Int, b: Int) -> Bool {
  @nodes.get(a) is some(first) and @nodes.get(b) is some(second) and first.tag == second.tag
}

pub spec fn Graph.has_move(self, from: Int, label: Label, to: Int) -> Bool {
  @nodes.get(from) is some(node)
    and any move in node.moves { move.label == label and move.to == to }
}
