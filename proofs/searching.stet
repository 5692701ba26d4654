// Why a search gives the answer that `holds_hiding` describes.

part of logic

spec fn Test.is_settled_by(self, graph: Graph<Tag, Label>, at: Int, node: Int) -> Bool {
  @checks.get(at) is some(check) and every part in check.parts() {
    holds_hiding(@checks, part, graph, @hidden(), node) == check.is_some()
  }
}

spec fn Test.finds(self, graph: Graph<Tag, Label>, at: Int, place: Place) -> Bool {
  opaque

  check = @checks.get(at) else return false
  action = check.action() else return false
  any node in 0..graph.nodes.size {
    connects(graph, @hidden(), action, place, Place { node, can_end: true })
      and @is_settled_by(graph, at, node)
  }
}

spec fn Test.are_found_right(self, findings: Findings, graph: Graph<Tag, Label>) -> Bool {
  every at: Size {
    every place: Place {
      if findings.get(at, place) is some(is_found) { is_found == @finds(graph, at, place) }
    }
  }
}

spec fn Findings.adds(
  self,
  earlier: Findings,
  check: Size,
  places: [Place],
  is_found: Bool,
) -> Bool {
  every at: Size {
    every place: Place {
      @get(at, place)
        == if at == check and places.has(place) { some(is_found) } else { earlier.get(at, place) }
    }
  }
}

spec fn Findings.keeps(self, earlier: Findings) -> Bool {
  every at: Size {
    every place: Place {
      earlier.get(at, place) is none or @get(at, place) is not none
    }
  }
}

spec fn Test.is_finished(self, findings: Findings, at: Size, node: Size) -> Bool {
  check = @checks.get(at) else return false
  action = check.action() else return true
  findings.get(at, start_of(action, node)) is not none
}

spec fn Search.is_for(self, key: (Size, Size)) -> Bool { @check == key.0 and @node == key.1 }

// The walk has yet to leave the place where it starts.
spec fn Search.is_unfinished(self) -> Bool {
  (@walk.open.first() else @arrival) == start_of(@walk.action, @node)
}

spec fn Search.is_over(self) -> Bool { @walk.open.is_empty() and @arrival is none }

spec fn Test.is_searching(self, search: Search<Label>, graph: Graph<Tag, Label>) -> Bool {
  opaque

  search.is_unfinished() and @is_on_course(search, graph)
}

// No place that the walk has entered settles the check, and none that it has passed leads to one.
spec fn Test.is_on_course(self, search: Search<Label>, graph: Graph<Tag, Label>) -> Bool {
  search.check < @checks.size
    and @checks[search.check].action() == search.walk.action
    and search.walk.is_valid(graph, @hidden())
    and search.tries.fits(@parts_to_try(search.check).size)
    and (every place in search.walk.open {
      not (place.can_end and @is_settled_by(graph, search.check, place.node))
    })
    and (every place in search.walk.passed_places() {
      search.arrival == place or not @finds(graph, search.check, place)
    })
    and if search.arrival is some(place) {
      search.walk.can_enter(graph, @hidden(), place)
        and @has_tried(graph, search.check, place.node, search.tries)
    } else {
      search.tries.done == 0
    }
}

spec fn Tries.fits(self, part_count: Int) -> Bool { @first <= part_count and @done <= part_count }

// None of the parts that have been asked rules the node out.
spec fn Test.has_tried(self, graph: Graph<Tag, Label>, at: Size, node: Int, tries: Tries) -> Bool {
  at < @checks.size and every tried, part in @parts_to_try(at) {
    if tries.first <= tried < tries.first + tries.done
        or tried + @parts_to_try(at).size < tries.first + tries.done {
      holds_hiding(@checks, part, graph, @hidden(), node) == @checks[at].is_some()
    }
  }
}

proof fn places_are_few(places: [Place], node_count: Size) {
  require places.all_distinct(place => place), every place in places { place.node < node_count }

  claim places.size <= 2 * node_count

  pigeonhole_in_range(places, place => 2 * place.node + Int(place.can_end), 0, 2 * node_count)
}

proof fn finding_is_answer<Tag: Key + Copy + Owned, Label: Key + Copy + Owned>(
  test: Test<Tag, Label>,
  graph: Graph<Tag, Label>,
  at: Size,
  node: Size,
) {
  require at < test.checks.size, node < graph.nodes.size

  claim if test.checks[at].action() is some(action) {
    holds_hiding(test.checks, at, graph, test.hidden(), node)
      == (test.finds(graph, at, start_of(action, node)) == test.checks[at].is_some())
  }
}

proof fn open_places_find<Tag: Key + Copy + Owned, Label: Key + Copy + Owned>(
  test: Test<Tag, Label>,
  graph: Graph<Tag, Label>,
  at: Size,
  walk: Walk<Label>,
  place: Place,
) {
  require at < test.checks.size, test.checks[at].action() == walk.action
  require walk.can_enter(graph, test.hidden(), place)
  require test.finds(graph, at, place)
    or (place.can_end and test.is_settled_by(graph, at, place.node))

  claim test.finds(graph, at, place) and every other in walk.open { test.finds(graph, at, other) }

  prove every other in walk.open { test.finds(graph, at, other) } by {
    finding_spreads_back(test, graph, at, walk.action, other, place)
  }
}

proof fn dead_ends_find_nothing<Tag: Key + Copy + Owned, Label: Key + Copy + Owned>(
  test: Test<Tag, Label>,
  graph: Graph<Tag, Label>,
  at: Size,
  walk: Walk<Label>,
  places: [Place],
) {
  require at < test.checks.size, test.checks[at].action() == walk.action
  require lead_only_to(graph, test.hidden(), walk.action, places, walk.passed_places())
  require every place in places {
    not (place.can_end and test.is_settled_by(graph, at, place.node))
  }

  require every place in walk.passed_places() {
    places.has(place) or not test.finds(graph, at, place)
  }

  claim every place in places { not test.finds(graph, at, place) }

  prove every place: Place {
    if place.node < graph.nodes.size and not test.finds(graph, at, place) {
      every move in graph.nodes[place.node].moves {
        if next_place(graph, test.hidden(), walk.action, place, move) is some(target) {
          not test.finds(graph, at, target)
        }
      }
    }
  } by {
    prove every move in graph.nodes[place.node].moves {
      if next_place(graph, test.hidden(), walk.action, place, move) is some(target) {
        not test.finds(graph, at, target)
      }
    } by {
      moves_connect(graph, test.hidden(), walk.action, place, move)
      if next_place(graph, test.hidden(), walk.action, place, move) is some(target) {
        finding_spreads_back(test, graph, at, walk.action, place, target)
      }
    }
  }

  prove every place in places {
    every node in 0..graph.nodes.size {
      if connects(graph, test.hidden(), walk.action, place, Place { node, can_end: true }) {
        not test.is_settled_by(graph, at, node)
      }
    }
  } by {
    connections_stay_in(
      graph,
      test.hidden(),
      walk.action,
      other => places.has(other) or not test.finds(graph, at, other),
      place,
      Place { node, can_end: true },
    )
    connects_to_itself(graph, test.hidden(), walk.action, Place { node, can_end: true })
  }
}

proof fn finding_spreads_back<Tag: Key + Copy + Owned, Label: Key + Copy + Owned>(
  test: Test<Tag, Label>,
  graph: Graph<Tag, Label>,
  at: Size,
  action: Action<Label>,
  from: Place,
  to: Place,
) {
  require at < test.checks.size, test.checks[at].action() == action
  require connects(graph, test.hidden(), action, from, to)

  claim if test.finds(graph, at, to) { test.finds(graph, at, from) }

  prove every node in 0..graph.nodes.size {
    if connects(graph, test.hidden(), action, to, Place { node, can_end: true }) {
      connects(graph, test.hidden(), action, from, Place { node, can_end: true })
    }
  } by {
    connections_join(graph, test.hidden(), action, from, to, Place { node, can_end: true })
  }
}
