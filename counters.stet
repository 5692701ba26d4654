// Counts each node's edges into each block, label by label.
//
// A counter that falls to zero shows that a node has no more moves into what's left of a block,
// with no need to look at the node's other moves. That's what keeps a node with many edges cheap.

import ./incoming { Edge }

// Every edge starts with this counter, which never falls to zero.
pub const no_counter = 0

pub type Counters {
  // Each edge's counter.
  pub readonly of_edge: List<Size>,
  counts: List<Size>,
  unused: List<Size> = [],
  // Each node's counter for the edges that are being moved, or `no_counter` between moves.
  newest: List<Size>,
}

pub fn Counters.new(node_count: Size, edge_count: Size) -> Counters {
  claim result.is_valid()
    and result.of_edge.size == edge_count
    and result.node_count() == node_count
  claim every counter in result.of_edge { counter == no_counter }

  Counters {
    of_edge: List<Size>.filled(edge_count, no_counter),
    counts: [edge_count + 1],
    newest: List<Size>.filled(node_count, no_counter),
  }
}

// Gives the chosen edges a new counter for each of their sources. It lists those sources, and the
// ones among them that are left with an empty counter.
pub fn Counters.separate(
  edit self,
  edges: [Edge],
  chosen: [Size],
  edit sources: List<Size>,
  edit emptied: List<Size>,
) {
  proved require @is_valid(), edges.size == @of_edge.size
  proved require chosen.all_distinct(at => at), every at in chosen { at < edges.size }
  proved require keeps_sources_apart(@of_edge, edges),
    every edge in edges { edge.from < @node_count() }

  claim terminates
  claim never panics
  claim @node_count() == (old self).node_count()
  claim @is_valid() and is_separated(@of_edge, old @of_edge, edges, chosen)
  claim every node: Size {
    sources.has(node) == any at in chosen { edges[at].from == node }
  }

  claim every node: Size {
    emptied.has(node) == any at in chosen {
      edges[at].from == node and is_emptied(old @of_edge, at, chosen)
    }
  }

  sources.clear()
  emptied.clear()
  for done, at in chosen {
    invariant @counts_edges() and @of_edge.size == edges.size and @newest.size == old @newest.size
    invariant every other, edge in edges {
      if chosen[..done].has(other) {
        @newest.get(edge.from) == @of_edge[other] and @of_edge[other] != no_counter
      } else {
        @of_edge[other] == (old @of_edge)[other]
      }
    }

    invariant every node, counter in @newest {
      counter == no_counter
        or (sources.has(node) and every other, edge in edges {
          if @of_edge[other] == counter { chosen[..done].has(other) and edge.from == node }
        })
    }

    invariant every node: Size {
      sources.has(node) == any other in chosen[..done] { edges[other].from == node }
    }

    invariant every node: Size {
      emptied.has(node) == any other in chosen[..done] {
        edges[other].from == node and is_emptied(old @of_edge, other, chosen[..done])
      }
    }

    from = edges[at].from
    var counter = @newest[from]
    if counter == no_counter {
      counter = @allocate()
      @newest[from] = counter
      sources.push(from)
    }

    if @reassign(at, counter) { emptied.push(from) }
  }

  for done, source in sources {
    invariant every node, counter in @newest { counter == no_counter or sources[done..].has(node) }

    @newest[source] = no_counter
  }
}

fn Counters.allocate(edit self) -> Size {
  proved require @counts_edges()

  claim @counts_edges() and @of_edge == old @of_edge and @newest == old @newest
  claim no_counter < result < @counts.size and not @unused.has(result) and not @of_edge.has(result)

  if @unused.pop() is some(counter) { return counter }
  @counts.push(0)
  @counts.size - 1
}

// Returns true if that left the edge's old counter empty.
fn Counters.reassign(edit self, at: Size, counter: Size) -> Bool {
  proved require @counts_edges(),
    not @unused.has(counter),
    at < @of_edge.size,
    @of_edge[at] != counter,
    no_counter < counter < @counts.size

  claim never panics
  claim @counts_edges()
    and @of_edge == (old @of_edge).with_item_at(at, counter)
    and @newest == old @newest
  claim result == ((old @of_edge)[at] != no_counter and not @of_edge.has((old @of_edge)[at]))

  former = replace(edit @of_edge[at], counter)
  @counts[counter] += 1
  @counts[former] -= 1
  if @counts[former] > 0 { return false }
  @unused.push(former)
  true
}

pub spec fn Counters.node_count(self) -> Int { @newest.size }

pub spec fn Counters.is_valid(self) -> Bool {
  @counts_edges() and every counter in @newest { counter == no_counter }
}

spec fn Counters.counts_edges(self) -> Bool {
  @counts.size > 0
    and (every counter in @of_edge { counter < @counts.size })
    and (every counter, count in @counts {
      count == @of_edge.count_of(counter) + Int(counter == no_counter)
    })
    and @unused.all_distinct(counter => counter)
    and every counter in @unused { counter < @counts.size and @counts[counter] == 0 }
}

// Edges only share a counter if they have the same source and label.
pub spec fn keeps_sources_apart(of_edge: [Size], edges: [Edge]) -> Bool {
  of_edge.size == edges.size and every i, a in edges {
    every j, b in edges {
      if of_edge[i] == of_edge[j] and of_edge[i] != no_counter {
        a.from == b.from and a.label == b.label
      }
    }
  }
}

// The chosen edges share a counter with just the chosen edges of their own source.
pub spec fn is_separated(of_edge: [Size], former: [Size], edges: [Edge], chosen: [Size]) -> Bool {
  of_edge.size == edges.size and former.size == edges.size and every i, a in edges {
    if chosen.has(i) {
      of_edge[i] != no_counter and every j, b in edges {
        (of_edge[i] == of_edge[j]) == (chosen.has(j) and a.from == b.from)
      }
    } else {
      of_edge[i] == former[i]
    }
  }
}

// All of the edges that had this edge's counter are chosen.
pub spec fn is_emptied(former: [Size], at: Int, chosen: [Size]) -> Bool {
  0 <= at < former.size
    and former[at] != no_counter
    and every other, counter in former { counter != former[at] or chosen.has(other) }
}
