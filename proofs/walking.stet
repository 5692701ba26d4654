// Why a walk misses no move, and why the places that it leaves together are a loop.

part of walking

pub spec fn next_place<Tag: Key + Copy + Owned, Label: Key + Copy + Owned>(
  graph: Graph<Tag, Label>,
  hidden: [Label],
  action: Action<Label>,
  place: Place,
  move: Move<Label>,
) -> Place? {
  seen = seen_as(graph, hidden, place.node, move)
  if seen is :wait { return Place { node: move.to, can_end: place.can_end } }
  if place.can_end or seen != action { none } else { Place { node: move.to, can_end: true } }
}

// Some way of doing the action passes through the one place and then the other.
pub spec fn connects<Tag: Key + Copy + Owned, Label: Key + Copy + Owned>(
  graph: Graph<Tag, Label>,
  hidden: [Label],
  action: Action<Label>,
  from: Place,
  to: Place,
) -> Bool {
  opaque

  from.node < graph.nodes.size
    and to.node < graph.nodes.size
    and if from.can_end == to.can_end {
      waits(graph, hidden, from.node, to.node)
    } else {
      to.can_end and action is not :wait and leads(graph, hidden, from.node, action, to.node)
    }
}

pub spec fn is_loop<Tag: Key + Copy + Owned, Label: Key + Copy + Owned>(
  graph: Graph<Tag, Label>,
  hidden: [Label],
  action: Action<Label>,
  places: [Place],
) -> Bool {
  places.size > 0 and every from in places {
    every to in places { connects(graph, hidden, action, from, to) }
  }
}

pub spec fn lead_only_to<Tag: Key + Copy + Owned, Label: Key + Copy + Owned>(
  graph: Graph<Tag, Label>,
  hidden: [Label],
  action: Action<Label>,
  places: [Place],
  targets: [Place],
) -> Bool {
  every place in places {
    place.node < graph.nodes.size and every move in graph.nodes[place.node].moves {
      if next_place(graph, hidden, action, place, move) is some(target) { targets.has(target) }
    }
  }
}

pub spec fn Walk.passed_places(self) -> [Place] { @passed }

pub spec fn Walk.is_new(self) -> Bool {
  @open.is_empty() and @loop_starts.is_empty() and @path.is_empty() and @passed.is_empty()
}

pub spec fn Walk.depth(self) -> Int { @path.size }

pub spec fn Walk.moves_left<Label: Key + Copy + Owned, Tag: Key + Copy + Owned>(
  self,
  graph: Graph<Tag, Label>,
) -> Int {
  claim result >= 0

  frame = @path.last() else return 0
  place = @open.get(frame.at) else return 0
  node = graph.nodes.get(place.node) else return 0
  max(node.moves.size - frame.done, 0)
}

pub spec fn Walk.can_enter<Label: Key + Copy + Owned, Tag: Key + Copy + Owned>(
  self,
  graph: Graph<Tag, Label>,
  hidden: [Label],
  place: Place,
) -> Bool {
  place.node < graph.nodes.size and every other in @open {
    other != place and connects(graph, hidden, @action, other, place)
  }
}

pub spec fn Walk.is_valid<Label: Key + Copy + Owned, Tag: Key + Copy + Owned>(
  self,
  graph: Graph<Tag, Label>,
  hidden: [Label],
) -> Bool {
  @is_laid_out(graph) and @is_connected(graph, hidden) and @misses_nothing(graph, hidden)
}

spec fn Walk.is_laid_out<Label: Key + Copy + Owned, Tag: Key + Copy + Owned>(
  self,
  graph: Graph<Tag, Label>,
) -> Bool {
  (every at, place in @open {
    place.node < graph.nodes.size and @positions.get(place) == at
  })
    and (every i, frame in @path {
      frame.at < @open.size and every j in 0..i { @path[j].at < frame.at }
    })
    and (every i, start in @loop_starts {
      (any frame in @path { frame.at == start }) and every j in 0..i { @loop_starts[j] < start }
    })
    and (@open.is_empty() or @loop_starts.first() == 0)
}

// The second position is in the first one's loop, or in a later one.
spec fn Walk.is_no_earlier_loop(self, first: Int, second: Int) -> Bool {
  every start in @loop_starts { start > first or start <= second }
}

spec fn Walk.is_connected<Label: Key + Copy + Owned, Tag: Key + Copy + Owned>(
  self,
  graph: Graph<Tag, Label>,
  hidden: [Label],
) -> Bool {
  opaque

  every i, from in @open {
    every j, to in @open {
      if @is_no_earlier_loop(i, j) { connects(graph, hidden, @action, from, to) }
    }
  }
}

// Each move of an open place is still to be taken, or led to no open place in an earlier loop.
spec fn Walk.misses_nothing<Label: Key + Copy + Owned, Tag: Key + Copy + Owned>(
  self,
  graph: Graph<Tag, Label>,
  hidden: [Label],
) -> Bool {
  opaque

  every at, place in @open {
    place.node < graph.nodes.size and every number, move in graph.nodes[place.node].moves {
      if next_place(graph, hidden, @action, place, move) is some(target) {
        @is_pending(at, number) or @has_seen(at, target)
      }
    }
  }
}

spec fn Walk.is_pending(self, at: Int, move_number: Int) -> Bool {
  any frame in @path { frame.at == at and frame.done <= move_number }
}

spec fn Walk.has_seen(self, from: Int, target: Place) -> Bool {
  @passed.has(target)
    or any at, place in @open { place == target and @is_no_earlier_loop(from, at) }
}

pub proof fn connections_join<Tag: Key + Copy + Owned, Label: Key + Copy + Owned>(
  graph: Graph<Tag, Label>,
  hidden: [Label],
  action: Action<Label>,
  from: Place,
  middle: Place,
  to: Place,
) {
  claim if connects(graph, hidden, action, from, middle)
      and connects(graph, hidden, action, middle, to) {
    connects(graph, hidden, action, from, to)
  }

  waits_join(graph, hidden)
}

pub proof fn connects_to_itself<Tag: Key + Copy + Owned, Label: Key + Copy + Owned>(
  graph: Graph<Tag, Label>,
  hidden: [Label],
  action: Action<Label>,
  place: Place,
) {
  require place.node < graph.nodes.size

  claim connects(graph, hidden, action, place, place)
}

pub proof fn moves_connect<Tag: Key + Copy + Owned, Label: Key + Copy + Owned>(
  graph: Graph<Tag, Label>,
  hidden: [Label],
  action: Action<Label>,
  place: Place,
  move: Move<Label>,
) {
  require place.node < graph.nodes.size, graph.nodes[place.node].moves.has(move)

  claim if next_place(graph, hidden, action, place, move) is some(target) {
    connects(graph, hidden, action, place, target)
  }

  moves_lead(graph, hidden)
}

// A set of places that no move leaves holds all that its members connect to.
pub proof fn connections_stay_in<Tag: Key + Copy + Owned, Label: Key + Copy + Owned>(
  graph: Graph<Tag, Label>,
  hidden: [Label],
  action: Action<Label>,
  is_in: fn(Place) -> Bool,
  from: Place,
  to: Place,
) {
  require every place: Place {
    if place.node < graph.nodes.size and is_in(place) {
      every move in graph.nodes[place.node].moves {
        if next_place(graph, hidden, action, place, move) is some(target) { is_in(target) }
      }
    }
  }

  claim if is_in(from) and connects(graph, hidden, action, from, to) { is_in(to) }

  waits_stay_in(
    graph,
    hidden,
    node => 0 <= node < graph.nodes.size and is_in(Place { node, can_end: false }),
  )
  waits_stay_in(
    graph,
    hidden,
    node => 0 <= node < graph.nodes.size and is_in(Place { node, can_end: true }),
  )
}

pub proof fn new_walk_is_valid<Tag: Key + Copy + Owned, Label: Key + Copy + Owned>(
  walk: Walk<Label>,
  graph: Graph<Tag, Label>,
  hidden: [Label],
) {
  require walk.is_new()

  claim walk.is_valid(graph, hidden)
}

proof fn entering_is_valid<Tag: Key + Copy + Owned, Label: Key + Copy + Owned>(
  before: Walk<Label>,
  after: Walk<Label>,
  graph: Graph<Tag, Label>,
  hidden: [Label],
  place: Place,
) {
  require before.is_valid(graph, hidden), before.can_enter(graph, hidden, place)
  require after.action == before.action, after.open == before.open + [place]
  require after.loop_starts == before.loop_starts + [before.open.size]
  require after.path == before.path + [Frame { at: before.open.size }]
  require every other in before.passed { other == place or after.passed.has(other) }

  claim after.is_connected(graph, hidden) and after.misses_nothing(graph, hidden)

  connects_to_itself(graph, hidden, after.action, place)
}

// The later walk has taken one more move, which leads to this place.
spec fn has_moved<Tag: Key + Copy + Owned, Label: Key + Copy + Owned>(
  before: Walk<Label>,
  after: Walk<Label>,
  graph: Graph<Tag, Label>,
  hidden: [Label],
  target: Place?,
) -> Bool {
  frame = before.path.last() else return false
  place = before.open.get(frame.at) else return false
  node = graph.nodes.get(place.node) else return false
  move = node.moves.get(frame.done) else return false
  after.action == before.action
    and after.open == before.open
    and after.path == before.path.with_item_at(before.path.size - 1, Frame {
      at: frame.at,
      done: frame.done + 1,
    })
    and target == next_place(graph, hidden, before.action, place, move)
}

proof fn target_is_connected<Tag: Key + Copy + Owned, Label: Key + Copy + Owned>(
  before: Walk<Label>,
  after: Walk<Label>,
  graph: Graph<Tag, Label>,
  hidden: [Label],
  target: Place,
) {
  require before.is_valid(graph, hidden), has_moved(before, after, graph, hidden, target)

  claim every place in before.open { connects(graph, hidden, before.action, place, target) }

  frame = before.path[before.path.size - 1]
  top = before.open[frame.at]
  moves_connect(graph, hidden, before.action, top, graph.nodes[top.node].moves[frame.done])
  prove every at, place in before.open {
    connects(graph, hidden, before.action, place, target)
  } by {
    prove before.is_no_earlier_loop(at, frame.at)
    connections_join(graph, hidden, before.action, place, top, target)
  }
}

proof fn moving_is_valid<Tag: Key + Copy + Owned, Label: Key + Copy + Owned>(
  before: Walk<Label>,
  after: Walk<Label>,
  graph: Graph<Tag, Label>,
  hidden: [Label],
  target: Place?,
) {
  require before.is_valid(graph, hidden), has_moved(before, after, graph, hidden, target)
  require after.loop_starts == before.loop_starts
  require after.passed
    == if target is some(place) { before.passed + [place] } else { before.passed }

  claim after.is_connected(graph, hidden) and after.misses_nothing(graph, hidden)
}

proof fn looping_is_valid<Tag: Key + Copy + Owned, Label: Key + Copy + Owned>(
  before: Walk<Label>,
  after: Walk<Label>,
  graph: Graph<Tag, Label>,
  hidden: [Label],
  earlier: Size,
) {
  require before.is_valid(graph, hidden), earlier < before.open.size
  require has_moved(before, after, graph, hidden, before.open[earlier]),
    after.passed == before.passed
  require every start in after.loop_starts { start <= earlier and before.loop_starts.has(start) }
  require every start in before.loop_starts { start > earlier or after.loop_starts.has(start) }

  claim after.is_connected(graph, hidden) and after.misses_nothing(graph, hidden)

  target_is_connected(before, after, graph, hidden, before.open[earlier])
  prove every i, from in after.open {
    every j, to in after.open {
      if after.is_no_earlier_loop(i, j) { connects(graph, hidden, after.action, from, to) }
    }
  } by {
    prove before.is_no_earlier_loop(i, j) or before.is_no_earlier_loop(earlier, j)
    connections_join(graph, hidden, after.action, from, before.open[earlier], to)
  }
}

// The later walk has gone back from a place that had no moves left.
spec fn has_returned<Tag: Key + Copy + Owned, Label: Key + Copy + Owned>(
  before: Walk<Label>,
  after: Walk<Label>,
  graph: Graph<Tag, Label>,
) -> Bool {
  before.path.size > 0
    and before.moves_left(graph) == 0
    and after.action == before.action
    and after.path == before.path[..before.path.size - 1]
}

proof fn leaving_is_valid<Tag: Key + Copy + Owned, Label: Key + Copy + Owned>(
  before: Walk<Label>,
  after: Walk<Label>,
  graph: Graph<Tag, Label>,
  hidden: [Label],
  places: [Place],
) {
  require before.is_valid(graph, hidden), has_returned(before, after, graph)
  require before.path[before.path.size - 1].at == after.open.size
  require before.open == after.open + places, after.passed == before.passed + places
  require before.loop_starts == after.loop_starts + [after.open.size]

  claim after.is_connected(graph, hidden) and after.misses_nothing(graph, hidden)
  claim is_loop(graph, hidden, after.action, places)
  claim lead_only_to(graph, hidden, after.action, places, after.passed)
}
