// Picks the nodes whose waits and steps are worth listing.

// Each node is taken to behave like its anchor, which it can silently reach.
pub data Anchors {
  anchor_of: List<Size>,
  // The node is in its anchor's silent loop, so its moves count as the anchor's.
  is_kept: List<Bool>,
}

// Makes an anchor of each loop's first member.
pub fn choose(loops: [List<Size>], node_count: Size) -> Anchors {
  var anchors = Anchors {
    anchor_of: List<Size>.filled_by(node_count, node => node),
    is_kept: List.filled(node_count, true),
  }

  for members in loops {
    for member in members { anchors.anchor_of[member] = members[0] }
  }

  anchors
}
