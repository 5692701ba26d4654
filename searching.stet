// Runs a test that speaks of waits and steps, without listing them. Each check walks through a node
// at most twice, before and after a step's move, however many nodes it's asked of.

part of logic

// A walk that looks for a node which settles a check. For a `some` check that's one which passes
// all of the parts, and for an `every` check it's one which fails them all.
type Search<Label: Key + Copy + Owned> {
  check: Size,
  walk: Walk<Label>,
  // The place that the walk has reached and not yet entered.
  arrival: Place?,
  tries: Tries = Tries {},
}

// How many parts have been asked of a node. They go round from the one that ruled out the last
// node, since that or the next one tends to rule out this one too.
type Tries { first: Size = 0, done: Size = 0 }

fn Tries.next(self, part_count: Size) -> Size {
  if @first + @done < part_count { @first + @done } else { @first + @done - part_count }
}

// By check and place, whether the rest of the action can lead to a node that settles the check.
type Findings { answers: Answers = Answers() }

fn Findings.get(self, check: Size, place: Place) -> Bool? {
  @answers.get(check, 2 * place.node + Int(place.can_end))
}

fn Findings.put_all(edit self, check: Size, places: [Place], is_found: Bool) {
  for place in places {
    @answers.put(check, 2 * place.node + Int(place.can_end), is_found)
  }
}

fn Test.search(self, graph: Graph<Tag, Label>, node: Size) -> Bool {
  outermost = @checks.size - 1
  var findings = Findings {}, searches = List<Search<Label>>()
  if @recall(findings, graph, outermost, node) is none { searches.push(@begin(outermost, node)) }
  while searches.pop() is some(popped) {
    var search = popped
    (part, target) = @pursue(graph, edit findings, edit search) else continue
    searches.push(search)
    searches.push(@begin(part, target))
  }

  @recall(findings, graph, outermost, node) else panic("the first search is the last to finish")
}

fn Test.begin(self, at: Size, node: Size) -> Search<Label> {
  action = @checks[at].action() else panic("a tag needs no search")
  Search { check: at, arrival: start_of(action, node), walk: Walk.new(action) }
}

// Whether the node passes the check at this position, or none if that takes a search.
fn Test.recall(self, findings: Findings, graph: Graph<Tag, Label>, at: Size, node: Size) -> Bool? {
  check = @checks[at]
  if check is :has_tag(tag) { return graph.nodes[node].tag == tag }
  is_found = try findings.get(at, start_of(try check.action(), node))
  is_found == check.is_some()
}

// Takes a search to its end, or else returns a part and a node that need a search first.
fn Test.pursue(
  self,
  graph: Graph<Tag, Label>,
  edit findings: Findings,
  edit search: Search<Label>,
) -> (Size, Size)? {
  loop {
    if search.arrival is some(place) {
      known = findings.get(search.check, place)
      var is_found = known == true
      if known is none and place.can_end {
        match @try_parts(graph, findings, search.check, place.node, edit search.tries) {
          :answered(settles) => is_found = settles
          :needs(part, target) => return (part, target)
        }
      }

      if is_found {
        findings.put_all(search.check, search.walk.open + [place], true)
        return none
      }

      if known is none { search.walk.enter(place) }
      search.arrival = none
      search.tries.done = 0
    }

    if search.walk.open.is_empty() { return none }
    match search.walk.turn(graph, @hiding) {
      :reached(place) => search.arrival = place
      :left(places) => findings.put_all(search.check, places, false)
      :carried_on => {}
    }
  }
}

// Whether the node settles the check at this position.
fn Test.try_parts(
  self,
  graph: Graph<Tag, Label>,
  findings: Findings,
  at: Size,
  node: Size,
  edit tries: Tries,
) -> Progress {
  if @accepts_tag(at, graph, node) { return :answered(false) }
  parts = @parts_to_try(at)
  while tries.done < parts.size {
    tried = tries.next(parts.size)
    passes = @recall(findings, graph, parts[tried], node) else return :needs(parts[tried], node)
    if passes != @checks[at].is_some() {
      tries = Tries { first: tried }
      return :answered(false)
    }

    tries.done += 1
  }

  :answered(true)
}
