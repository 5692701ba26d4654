// Guesses which nodes behave like one that they can silently reach, so that only the others, the
// anchors, need their waits and steps listed. A bad guess costs time, but the caller catches it.
//
// A node behaves like one that it silently reaches just if that one can match all of its moves.
// That depends on which of their targets behave alike, which isn't known yet. So the caller gives
// each node a color, and targets of one color are taken to be alike. Nodes with fewer anchors
// below them than the caller's `caution` ignore the colors, and need the very same targets.

import ./graphs { Graph, Move }
import ./steps { Action, Hiding }

// Each node is taken to behave like its anchor, which it can silently reach.
pub data Anchors {
  anchor_of: List<Size>,
  // The node is in its anchor's silent loop, so its moves count as the anchor's.
  is_kept: List<Bool>,
}

// Makes each node its own anchor, which can't be wrong.
pub fn Anchors.all(node_count: Size) -> Anchors {
  Anchors {
    anchor_of: List<Size>.filled_by(node_count, node => node),
    is_kept: List.filled(node_count, true),
  }
}

// A move of a loop's member. If it's silent, it leaves the loop and goes straight to an anchor.
type Exit<Label: Key + Copy + Owned> = Move<Action<Label>>

type Target = node(Size) | color(Size)

type Anchor<Label: Key + Copy + Owned> {
  exits: List<Exit<Label>> = [],
  // The highest anchor that an exit silently leads to, and how many are stacked up from there.
  below: Size,
  height: Size = 0,
  // Actions that it's known to have. It's filled when it's first needed.
  offers: Set<(Action<Label>, Target)> = Set(),
}

// The loops have to be in the order that `silent_loops` gives, or else few nodes will be folded.
pub fn choose<Tag: Key + Copy + Owned, Label: Key + Copy + Owned>(
  graph: Graph<Tag, Label>,
  hiding: Hiding<Label>,
  loops: [List<Size>],
  color_of: [Size],
  caution: Size,
) -> Anchors {
  var chosen = Anchors.all(graph.nodes.size)
  var anchors = List.filled_by(graph.nodes.size, node => Anchor<Label> { below: node })
  for members in loops {
    chosen.assign(members, members[0], is_kept: true)
    exits = exits_of(graph, hiding, members, chosen.anchor_of)
    highest = exits.filter(exit => exit.label is :wait).max_by(exit => anchors[exit.to].height)?.to
    if highest is some(below)
        and exits.all(exit => can_match(edit anchors, color_of, caution, below, exit)) {
      chosen.assign(members, below, is_kept: false)
    } else {
      height = if highest is some(below) { anchors[below].height + 1 } else { 0 }
      anchors[members[0]] = Anchor { exits, below: highest else members[0], height }
    }
  }

  chosen
}

fn Anchors.assign(edit self, members: [Size], anchor: Size, is_kept: Bool) {
  for member in members {
    @anchor_of[member] = anchor
    @is_kept[member] = is_kept
  }
}

fn exits_of<Tag: Key + Copy + Owned, Label: Key + Copy + Owned>(
  graph: Graph<Tag, Label>,
  hiding: Hiding<Label>,
  members: [Size],
  anchor_of: [Size],
) -> List<Exit<Label>> {
  var exits = List<Exit<Label>>()
  for member in members {
    for move in graph.nodes[member].moves {
      action = hiding.action_of(graph, member, move)
      if action is not :wait {
        exits.push(Move { label: action, to: move.to })
      } else if anchor_of[move.to] != anchor_of[member] {
        exits.push(Move { label: :wait, to: anchor_of[move.to] })
      }
    }
  }

  exits
}

// Whether this anchor, or one that's stacked below it, has an exit like this one.
fn can_match<Label: Key + Copy + Owned>(
  edit anchors: List<Anchor<Label>>,
  color_of: [Size],
  caution: Size,
  top: Size,
  exit: Exit<Label>,
) -> Bool {
  if exit.label is :wait and exit.to == top { return true }
  is_cautious = anchors[top].height < caution
  wanted = (exit.label, if is_cautious { Target.node(exit.to) } else { :color(color_of[exit.to]) })
  var at = top
  for _ in 0..=anchors[top].height {
    edit anchor = anchors[at]
    if anchor.offers.is_empty() {
      anchor.exits.push(Move { label: :wait, to: at })
      for own in anchor.exits {
        anchor.offers.put((own.label, :node(own.to)))
        anchor.offers.put((own.label, :color(color_of[own.to])))
      }
    }

    if anchor.offers.has(wanted) {
      anchors[top].offers.put(wanted)
      return true
    }

    at = anchor.below
  }

  false
}
