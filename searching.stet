// Runs a test that speaks of waits and steps, without listing them. Each check walks through a node
// at most twice, before and after a step's move, however many nodes it's asked of.

part of logic

// A walk that looks for a node which settles a check. For a `some` check that's one which passes
// all of the parts, and for an `every` check it's one which fails them all.
type Search<Label: Key + Copy + Owned> {
  check: Size,
  walk: Walk<Label>,
  // The place that the walk has reached and not yet entered, and the part to ask of it next.
  arrival: Place?,
  part: Size = 0,
}

// By check and place, whether the rest of the action can lead to a node that settles the check.
type Findings { answers: Answers = Answers() }

fn Findings.get(self, check: Size, place: Place) -> Bool? {
  @answers.get(check, 2 * place.node + Int(place.can_end))
}

fn Findings.put_all(edit self, check: Size, places: [Place], is_found: Bool) {
  for place in places {
    @answers.put(check, 2 * place.node + Int(place.can_end), is_found)
  }
}

fn Test.search(self, graph: Graph<Tag, Label>, node: Size) -> Bool {
  outermost = @checks.size - 1
  var findings = Findings {}, searches = List<Search<Label>>()
  if @recall(findings, graph, outermost, node) is none { searches.push(@begin(outermost, node)) }
  while searches.pop() is some(popped) {
    var search = popped
    (part, target) = @pursue(graph, edit findings, edit search) else continue
    searches.push(search)
    searches.push(@begin(part, target))
  }

  @recall(findings, graph, outermost, node) else panic("the first search is the last to finish")
}

fn Test.begin(self, at: Size, node: Size) -> Search<Label> {
  action = @checks[at].action() else panic("a tag needs no search")
  Search { check: at, arrival: start_of(action, node), walk: Walk.new(action) }
}

// Whether the node passes the check at this position, or none if that takes a search.
fn Test.recall(self, findings: Findings, graph: Graph<Tag, Label>, at: Size, node: Size) -> Bool? {
  check = @checks[at]
  if check is :has_tag(tag) { return graph.nodes[node].tag == tag }
  is_found = try findings.get(at, start_of(try check.action(), node))
  is_found == check.is_some()
}

// Takes a search to its end, or else returns a part and a node that need a search first.
fn Test.pursue(
  self,
  graph: Graph<Tag, Label>,
  edit findings: Findings,
  edit search: Search<Label>,
) -> (Size, Size)? {
  sought = @checks[search.check].is_some()
  parts = @parts_to_try(search.check)
  loop {
    if search.arrival is some(place) {
      known = findings.get(search.check, place)
      var is_found =
        known else (place.can_end and not @accepts_tag(search.check, graph, place.node))
      while known is none and is_found and search.part < parts.size {
        part = parts[search.part]
        passes = @recall(findings, graph, part, place.node) else return (part, place.node)
        if passes == sought { search.part += 1 } else { is_found = false }
      }

      if is_found {
        findings.put_all(search.check, search.walk.open + [place], true)
        return none
      }

      if known is none { search.walk.enter(place) }
      search.arrival = none
      search.part = 0
    }

    if search.walk.open.is_empty() { return none }
    match search.walk.turn(graph, @hiding) {
      :reached(place) => search.arrival = place
      :left(places) => findings.put_all(search.check, places, false)
      :carried_on => {}
    }
  }
}
