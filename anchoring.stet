// Guesses which nodes behave like one that they can silently reach, so that only the others, the
// anchors, need their waits and steps listed. A bad guess costs time, but the caller catches it.
//
// A node behaves like one that it silently reaches just if that one can match all of its moves.
// That depends on which of their targets behave alike, which isn't known yet. So the caller gives
// each node a color, and targets of one color are taken to be alike. Nodes with fewer anchors
// below them than the caller's `caution` ignore the colors, and need the very same targets.

import ./graphs { Graph, Move }
import ./loops { is_silent_loop }
import ./steps { Action, Hiding, waits, waits_can_be_empty, waits_join }

// Each node is taken to behave like its anchor, which it can silently reach.
pub data Anchors {
  anchor_of: List<Size>,
  // The node is in its anchor's silent loop, so its moves count as the anchor's.
  is_kept: List<Bool>,
}

// Makes each node its own anchor, which can't be wrong.
fn Anchors.all(node_count: Size) -> Anchors {
  claim result.anchor_of.size == node_count and result.is_kept.size == node_count
  claim every node in 0..node_count { result.anchor_of[node] == node and result.is_kept[node] }

  Anchors {
    anchor_of: List<Size>.filled_by(node_count, node => node),
    is_kept: List.filled(node_count, true),
  }
}

// A move of a loop's member. If it's silent, it leaves the loop and goes straight to an anchor.
type Exit<Label: Key + Copy + Owned> = Move<Action<Label>>

type Target = node(Size) | color(Size)

type Anchor<Label: Key + Copy + Owned> {
  exits: List<Exit<Label>> = [],
  // The highest anchor that an exit silently leads to, and how many are stacked up from there.
  below: Size,
  height: Size = 0,
  // Actions that it's known to have. It's filled when it's first needed.
  offers: Set<(Action<Label>, Target)> = Set(),
}

// The loops have to be in the order that `silent_loops` gives, or else few nodes will be folded.
pub fn choose<Tag: Key + Copy + Owned, Label: Key + Copy + Owned>(
  graph: Graph<Tag, Label>,
  hiding: Hiding<Label>,
  loops: [List<Size>],
  color_of: [Size],
  caution: Size,
) -> Anchors {
  proved require color_of.size == graph.nodes.size
  proved require every members in loops { is_silent_loop(graph, hiding.labels, members) }

  claim terminates
  claim never panics
  claim result.are_reached(graph, hiding.labels)

  proof waits_can_be_empty(graph, hiding.labels)
  var chosen = Anchors.all(graph.nodes.size)
  var anchors = List.filled_by(graph.nodes.size, node => Anchor<Label> { below: node })
  for done, members in loops {
    invariant chosen.are_reached(graph, hiding.labels) and are_in_range(anchors, graph.nodes.size)
    invariant every anchor in anchors { anchor.height <= done }

    chosen.assign(members, members[0], is_kept: true)
    exits = exits_of(graph, hiding, members, chosen)
    highest = exits.filter(exit => exit.label is :wait).max_by(exit => anchors[exit.to].height)?.to
    if highest is some(below)
        and exits.all(exit => offers_exit(edit anchors, color_of, caution, below, exit)) {
      chosen.assign(members, below, is_kept: false)
    } else {
      height = if highest is some(below) { anchors[below].height + 1 } else { 0 }
      anchors[members[0]] = Anchor { exits, below: highest else members[0], height }
    }
  }

  chosen
}

fn Anchors.assign(edit self, members: [Size], anchor: Size, is_kept: Bool) {
  proved require @is_kept.size == @anchor_of.size,
    every member in members { member < @anchor_of.size }

  claim never panics
  claim @anchor_of.size == (old @anchor_of).size and @is_kept.size == @anchor_of.size
  claim every node in 0..@anchor_of.size {
    if members.has(node) {
      @anchor_of[node] == anchor and @is_kept[node] == is_kept
    } else {
      @anchor_of[node] == (old @anchor_of)[node] and @is_kept[node] == (old @is_kept)[node]
    }
  }

  for member in members {
    @anchor_of[member] = anchor
    @is_kept[member] = is_kept
  }
}

fn exits_of<Tag: Key + Copy + Owned, Label: Key + Copy + Owned>(
  graph: Graph<Tag, Label>,
  hiding: Hiding<Label>,
  members: [Size],
  chosen: Anchors,
) -> List<Exit<Label>> {
  proved require is_silent_loop(graph, hiding.labels, members),
    chosen.are_reached(graph, hiding.labels)

  claim never panics
  claim every exit in result { is_exit(exit, graph, hiding.labels, members) }

  anchor_of = chosen.anchor_of
  var exits = List<Exit<Label>>()
  for member in members {
    for move in graph.nodes[member].moves {
      action = hiding.action_of(graph, member, move)
      if action is not :wait {
        exits.push(Move { label: action, to: move.to })
      } else if anchor_of[move.to] != anchor_of[member] {
        prove waits(graph, hiding.labels, member, move.to)
        prove every other in members { waits(graph, hiding.labels, other, anchor_of[move.to]) } by {
          waits_join(graph, hiding.labels)
        }

        exits.push(Move { label: :wait, to: anchor_of[move.to] })
      }
    }
  }

  exits
}

// Whether this anchor, or one that's stacked below it, has an exit like this one.
fn offers_exit<Label: Key + Copy + Owned>(
  edit anchors: List<Anchor<Label>>,
  color_of: [Size],
  caution: Size,
  top: Size,
  exit: Exit<Label>,
) -> Bool {
  proved require are_in_range(anchors, color_of.size), top < color_of.size, exit.to < color_of.size

  claim never panics
  claim are_in_range(anchors, color_of.size)
  claim every at, anchor in anchors { anchor.height == (old anchors)[at].height }

  if exit.label is :wait and exit.to == top { return true }
  is_cautious = anchors[top].height < caution
  wanted = (exit.label, if is_cautious { Target.node(exit.to) } else { :color(color_of[exit.to]) })
  var at = top
  for _ in 0..=anchors[top].height {
    invariant at < color_of.size and are_in_range(anchors, color_of.size)

    edit anchor = anchors[at]
    if anchor.offers.is_empty() {
      anchor.exits.push(Move { label: :wait, to: at })
      for own in anchor.exits {
        anchor.offers.put((own.label, :node(own.to)))
        anchor.offers.put((own.label, :color(color_of[own.to])))
      }
    }

    if anchor.offers.has(wanted) {
      anchors[top].offers.put(wanted)
      return true
    }

    at = anchor.below
  }

  false
}

// Each node silently reaches its anchor, and the anchor silently reaches those that are kept.
pub spec fn Anchors.are_reached<Tag: Key + Copy + Owned, Label: Key + Copy + Owned>(
  self,
  graph: Graph<Tag, Label>,
  hidden: [Label],
) -> Bool {
  @anchor_of.size == graph.nodes.size
    and @is_kept.size == graph.nodes.size
    and every node, anchor in @anchor_of {
      anchor < graph.nodes.size
        and waits(graph, hidden, node, anchor)
        and (not @is_kept[node] or waits(graph, hidden, anchor, node))
    }
}

spec fn is_exit<Tag: Key + Copy + Owned, Label: Key + Copy + Owned>(
  exit: Exit<Label>,
  graph: Graph<Tag, Label>,
  hidden: [Label],
  members: [Size],
) -> Bool {
  exit.to < graph.nodes.size
    and (exit.label is not :wait
      or every member in members { waits(graph, hidden, member, exit.to) })
}

spec fn are_in_range<Label: Key + Copy + Owned>(anchors: [Anchor<Label>], node_count: Int) -> Bool {
  anchors.size == node_count and every anchor in anchors {
    anchor.below < node_count and every exit in anchor.exits { exit.to < node_count }
  }
}
