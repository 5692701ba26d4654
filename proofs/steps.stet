// The laws of waits and steps, which let other proofs leave paths and their lengths out.

part of steps

// A set that no silent move leaves holds the ends of its members' waits.
pub proof fn waits_stay_in<Tag: Key + Copy + Owned, Label: Key + Copy + Owned>(
  graph: Graph<Tag, Label>,
  hidden: [Label],
  is_in: fn(Int) -> Bool,
) {
  require every from, node in graph.nodes {
    every move in node.moves {
      if is_in(from) and seen_as(graph, hidden, from, move) is :wait { is_in(move.to) }
    }
  }

  claim every from in 0..graph.nodes.size {
    every to in 0..graph.nodes.size {
      if is_in(from) and waits(graph, hidden, from, to) { is_in(to) }
    }
  }

  prove every length: Length {
    every from in 0..graph.nodes.size {
      every to in 0..graph.nodes.size {
        if is_in(from) and waits_within(graph, hidden, length.count, from, to) { is_in(to) }
      }
    }
  } by {
    short_waits_stay_in(graph, hidden, is_in, length.count)
  }
}

proof fn short_waits_stay_in<Tag: Key + Copy + Owned, Label: Key + Copy + Owned>(
  graph: Graph<Tag, Label>,
  hidden: [Label],
  is_in: fn(Int) -> Bool,
  count: Int,
) {
  require every from, node in graph.nodes {
    every move in node.moves {
      if is_in(from) and seen_as(graph, hidden, from, move) is :wait { is_in(move.to) }
    }
  }

  decreases count

  claim every from in 0..graph.nodes.size {
    every to in 0..graph.nodes.size {
      if is_in(from) and waits_within(graph, hidden, count, from, to) { is_in(to) }
    }
  }

  if count > 0 { short_waits_stay_in(graph, hidden, is_in, count - 1) }
}

pub proof fn waits_can_be_empty<Tag: Key + Copy + Owned, Label: Key + Copy + Owned>(
  graph: Graph<Tag, Label>,
  hidden: [Label],
) {
  claim every node in 0..graph.nodes.size { waits(graph, hidden, node, node) }
}

proof fn is_wait<Tag: Key + Copy + Owned, Label: Key + Copy + Owned>(
  graph: Graph<Tag, Label>,
  hidden: [Label],
  length: Length,
  from: Int,
  to: Int,
) {
  require waits_within(graph, hidden, length.count, from, to)

  claim waits(graph, hidden, from, to)
}

proof fn waits_can_grow<Tag: Key + Copy + Owned, Label: Key + Copy + Owned>(
  graph: Graph<Tag, Label>,
  hidden: [Label],
  from: Int,
  move: Move<Label>,
  to: Int,
) {
  require 0 <= from < graph.nodes.size, graph.nodes[from].moves.has(move)

  claim if seen_as(graph, hidden, from, move) is :wait and waits(graph, hidden, move.to, to) {
    waits(graph, hidden, from, to)
  }

  prove every length: Length {
    if seen_as(graph, hidden, from, move) is :wait
        and waits_within(graph, hidden, length.count, move.to, to) {
      waits(graph, hidden, from, to)
    }
  } by {
    is_wait(graph, hidden, Length { count: max(length.count, 0) + 1 }, from, to)
  }
}

pub proof fn waits_join<Tag: Key + Copy + Owned, Label: Key + Copy + Owned>(
  graph: Graph<Tag, Label>,
  hidden: [Label],
) {
  claim every to in 0..graph.nodes.size {
    every from in 0..graph.nodes.size {
      every middle in 0..graph.nodes.size {
        if waits(graph, hidden, from, middle) and waits(graph, hidden, middle, to) {
          waits(graph, hidden, from, to)
        }
      }
    }
  }

  prove every to in 0..graph.nodes.size {
    every from in 0..graph.nodes.size {
      every middle in 0..graph.nodes.size {
        if waits(graph, hidden, from, middle) and waits(graph, hidden, middle, to) {
          waits(graph, hidden, from, to)
        }
      }
    }
  } by {
    prove every before, node in graph.nodes {
      every move in node.moves {
        if seen_as(graph, hidden, before, move) is :wait and waits(graph, hidden, move.to, to) {
          waits(graph, hidden, before, to)
        }
      }
    } by {
      waits_can_grow(graph, hidden, before, move, to)
    }

    waits_stay_in(graph, hidden, node => not waits(graph, hidden, node, to))
  }
}

// One move is a wait or a step by itself.
pub proof fn moves_lead<Tag: Key + Copy + Owned, Label: Key + Copy + Owned>(
  graph: Graph<Tag, Label>,
  hidden: [Label],
) {
  claim every from, node in graph.nodes {
    every move in node.moves {
      leads(graph, hidden, from, seen_as(graph, hidden, from, move), move.to)
    }
  }

  prove every from, node in graph.nodes {
    every move in node.moves {
      leads(graph, hidden, from, seen_as(graph, hidden, from, move), move.to)
    }
  } by {
    waits_can_grow(graph, hidden, from, move, move.to)
  }
}

// Waiting before or after an action makes the same action.
pub proof fn actions_take_in_waits<Tag: Key + Copy + Owned, Label: Key + Copy + Owned>(
  graph: Graph<Tag, Label>,
  hidden: [Label],
  action: Action<Label>,
) {
  claim every from in 0..graph.nodes.size {
    every middle in 0..graph.nodes.size {
      every to in 0..graph.nodes.size {
        if waits(graph, hidden, from, middle) and leads(graph, hidden, middle, action, to) {
          leads(graph, hidden, from, action, to)
        }
      }
    }
  }

  claim every from in 0..graph.nodes.size {
    every middle in 0..graph.nodes.size {
      every to in 0..graph.nodes.size {
        if leads(graph, hidden, from, action, middle) and waits(graph, hidden, middle, to) {
          leads(graph, hidden, from, action, to)
        }
      }
    }
  }

  waits_join(graph, hidden)
}

// With nothing hidden, a wait stays put and a step is one move.
pub proof fn steps_are_moves<Tag: Key + Copy + Owned, Label: Key + Copy + Owned>(
  graph: Graph<Tag, Label>,
  hidden: [Label],
) {
  require hidden.is_empty()

  claim every action: Action<Label> {
    every from in 0..graph.nodes.size {
      every to in 0..graph.nodes.size {
        leads(graph, hidden, from, action, to) == match action {
          :wait => from == to
          :hidden => false
          :labeled(label) => graph.has_move(from, label, to)
        }
      }
    }
  }
}

// The order and the repeats of the hidden labels make no difference.
pub proof fn same_labels_lead_alike<Tag: Key + Copy + Owned, Label: Key + Copy + Owned>(
  graph: Graph<Tag, Label>,
  hidden: [Label],
  others: [Label],
) {
  require are_same_labels(hidden, others)

  claim every action: Action<Label> {
    every from in 0..graph.nodes.size {
      every to in 0..graph.nodes.size {
        leads(graph, hidden, from, action, to) == leads(graph, others, from, action, to)
      }
    }
  }

  prove every length: Length {
    every from in 0..graph.nodes.size {
      every to in 0..graph.nodes.size {
        waits_within(graph, hidden, length.count, from, to)
          == waits_within(graph, others, length.count, from, to)
      }
    }
  }
}

pub proof fn waits_keep_tags<Tag: Key + Copy + Owned, Label: Key + Copy + Owned>(
  graph: Graph<Tag, Label>,
  hidden: [Label],
  from: Int,
) {
  require 0 <= from < graph.nodes.size

  claim every to in 0..graph.nodes.size {
    if waits(graph, hidden, from, to) { graph.has_same_tag(from, to) }
  }

  waits_stay_in(graph, hidden, to => graph.has_same_tag(from, to))
}
