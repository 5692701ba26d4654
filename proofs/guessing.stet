// Why a node can be folded into its anchor without giving it anything new to do.

part of guessing

proof fn anchors_stand_in<Tag: Key + Copy + Owned, Label: Key + Copy + Owned>(
  graph: Graph<Tag, Label>,
  hidden: [Label],
  anchors: Anchors,
) {
  require anchors.are_reached(graph, hidden)

  claim can_fold(graph, hidden, anchors.anchor_of, :marked(anchors.is_kept))

  prove every node, anchor in anchors.anchor_of { graph.has_same_tag(node, anchor) } by {
    waits_keep_tags(graph, hidden, node)
  }

  prove every from, anchor in anchors.anchor_of {
    every kept, node in graph.nodes {
      if anchors.is_kept[kept] and anchors.anchor_of[kept] == anchor {
        every move in node.moves {
          leads(graph, hidden, from, seen_as(graph, hidden, kept, move), move.to)
        }
      }
    }
  } by {
    prove every move in node.moves {
      leads(graph, hidden, from, seen_as(graph, hidden, kept, move), move.to)
    } by {
      moves_lead(graph, hidden)
      actions_take_in_waits(graph, hidden, seen_as(graph, hidden, kept, move))
    }
  }
}
