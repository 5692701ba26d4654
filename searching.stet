// Runs a test that speaks of waits and steps, without listing them. Each check walks through a node
// at most twice, before and after a step's move, however many nodes it's asked of.

part of logic

// A walk that looks for a node which settles a check. For a `some` check that's one which passes
// all of the parts, and for an `every` check it's one which fails them all.
type Search<Label: Key + Copy + Owned> {
  check: Size,
  walk: Walk<Label>,
  // The place that the walk has reached and not yet entered.
  arrival: Place?,
  tries: Tries = Tries {},
  // The node that the check is asked of.
  node: ProofOnly<Size>,
}

// How many parts have been asked of a node. They go round from the one that ruled out the last
// node, since that or the next one tends to rule out this one too.
type Tries { first: Size = 0, done: Size = 0 }

fn Tries.next(self, part_count: Size) -> Size {
  if @first + @done < part_count { @first + @done } else { @first + @done - part_count }
}

// By check and place, whether the rest of the action can lead to a node that settles the check.
type Findings { before_move: Answers = Answers(), at_end: Answers = Answers() }

fn Findings.get(self, check: Size, place: Place) -> Bool? {
  if place.can_end { @at_end.get(check, place.node) } else { @before_move.get(check, place.node) }
}

fn Findings.put_all(edit self, check: Size, places: [Place], is_found: Bool) {
  claim never panics
  claim @adds(old self, check, places, is_found)

  for done, place in places {
    invariant @adds(old self, check, places[..done], is_found)

    edit answers = if place.can_end { @at_end } else { @before_move }
    answers.put(check, place.node, is_found)
  }
}

fn Test.search(self, graph: Graph<Tag, Label>, node: Size) -> Bool {
  proved require node < graph.nodes.size

  claim terminates
  claim never panics
  claim result == @is_true_of(graph, node)

  outermost = @checks.size - 1
  var findings = Findings {}, searches = List<Search<Label>>()
  if @recall(findings, graph, outermost, node) is some(passes) { return passes }
  searches.push(@begin(outermost, node, proof_only(graph)))
  spec var begun: List<(Size, Size)> = [(outermost, node)]
  while searches.pop() is some(popped) {
    invariant @are_found_right(findings, graph)
    invariant every at, search in searches {
      @is_searching(search, graph) and every below in 0..at { searches[below].check > search.check }
    }

    invariant begun.has((outermost, node)) and begun.all_distinct(key => key)
    invariant every key in begun {
      key.0 < @checks.size
        and key.1 < graph.nodes.size
        and (@is_finished(findings, key.0, key.1) or any search in searches { search.is_for(key) })
    }

    // Each pass begins a new search, or else finishes one.
    decreases (@checks.size * graph.nodes.size - begun.size, searches.size)

    var search = popped
    proof pairs_are_few(begun, @checks.size, graph.nodes.size)
    (part, target) = @pursue(graph, edit findings, edit search) else continue
    searches.push(search)
    searches.push(@begin(part, target, proof_only(graph)))
    spec begun = begun + [(part, target)]
    proof pairs_are_few(begun, @checks.size, graph.nodes.size)
  }

  @recall(findings, graph, outermost, node) else panic("the first search is the last to finish")
}

fn Test.begin(self, at: Size, node: Size, graph: ProofOnly<Graph<Tag, Label>>) -> Search<Label> {
  proved require at < @checks.size, node < graph.nodes.size, @checks[at] is not :has_tag(_)

  claim never panics
  claim result.is_for((at, node)) and @is_searching(result, graph)

  action = @checks[at].action() else panic("a tag needs no search")
  walk = Walk.new(action)
  proof new_walk_is_valid(walk, graph, @hidden())
  Search { check: at, walk, arrival: start_of(action, node), node: proof_only(node) }
}

// Whether the node passes the check at this position, or none if that takes a search.
fn Test.recall(self, findings: Findings, graph: Graph<Tag, Label>, at: Size, node: Size) -> Bool? {
  proved require at < @checks.size, node < graph.nodes.size, @are_found_right(findings, graph)

  claim never panics
  claim (result is not none) == @is_finished(findings, at, node)
  claim if result is some(passes) { passes == holds_hiding(@checks, at, graph, @hidden(), node) }

  proof finding_is_answer(self, graph, at, node)
  check = @checks[at]
  if check is :has_tag(tag) { return graph.nodes[node].tag == tag }
  is_found = try findings.get(at, start_of(try check.action(), node))
  is_found == check.is_some()
}

// Takes a search to its end, or else returns a part and a node that need a search first.
fn Test.pursue(
  self,
  graph: Graph<Tag, Label>,
  edit findings: Findings,
  edit search: Search<Label>,
) -> (Size, Size)? {
  proved require @are_found_right(findings, graph), @is_searching(search, graph)

  claim terminates
  claim never panics
  claim @are_found_right(findings, graph) and findings.keeps(old findings)
  claim search.check == old search.check and search.node == old search.node
  claim if result is some((part, target)) {
    @is_searching(search, graph)
      and part < search.check
      and target < graph.nodes.size
      and not @is_finished(findings, part, target)
  } else {
    @is_finished(findings, search.check, search.node)
  }

  spec var entered = List<Place>()
  loop {
    invariant @are_found_right(findings, graph) and findings.keeps(old findings)
    invariant search.check == old search.check and search.node == old search.node
    invariant @is_on_course(search, graph)
    invariant search.is_unfinished()
      or (search.is_over() and @is_finished(findings, search.check, search.node))
    invariant entered.all_distinct(place => place) and every place in entered {
      place.node < graph.nodes.size
        and (search.walk.open.has(place) or findings.get(search.check, place) is not none)
    }

    decreases (
      2 * graph.nodes.size - entered.size,
      search.walk.depth(),
      search.walk.moves_left(graph),
    )

    proof places_are_few(entered, graph.nodes.size)
    if search.arrival is some(place) {
      known = findings.get(search.check, place)
      var is_found = known == true
      if known is none and place.can_end {
        match @try_parts(graph, findings, search.check, place.node, edit search.tries) {
          :answered(settles) => is_found = settles
          :needs(part, target) => return (part, target)
        }
      }

      if is_found {
        proof open_places_find(self, graph, search.check, search.walk, place)
        found = search.walk.open + [place]
        prove if search.is_unfinished() { found.has(start_of(search.walk.action, search.node)) }
        findings.put_all(search.check, found, true)
        prove findings.get(search.check, start_of(search.walk.action, search.node)) is not none
        return none
      }

      if known is none {
        search.walk.enter<Tag>(place, proof_only(graph), proof_only(@hiding))
        spec entered = entered + [place]
        proof places_are_few(entered, graph.nodes.size)
      }

      search.arrival = none
      search.tries.done = 0
    }

    if search.walk.open.is_empty() { return none }
    match search.walk.turn(graph, @hiding) {
      :reached(place) => search.arrival = place
      :left(places) => {
        proof dead_ends_find_nothing(self, graph, search.check, search.walk, places)
        findings.put_all(search.check, places, false)
      }
      :carried_on => {}
    }
  }
}

// Whether the node settles the check at this position.
fn Test.try_parts(
  self,
  graph: Graph<Tag, Label>,
  findings: Findings,
  at: Size,
  node: Size,
  edit tries: Tries,
) -> Progress {
  proved require at < @checks.size, node < graph.nodes.size, @are_found_right(findings, graph)
  proved require tries.fits(@parts_to_try(at).size), @has_tried(graph, at, node, tries)

  claim terminates
  claim never panics
  claim tries.fits(@parts_to_try(at).size)
  claim match result {
    :answered(settles) => settles == @is_settled_by(graph, at, node)
    :needs(part, target) => part < at
      and target == node
      and not @is_finished(findings, part, node)
      and @has_tried(graph, at, node, tries)
  }

  if @accepts_tag(at, graph, node) { return :answered(false) }
  parts = @parts_to_try(at)
  while tries.done < parts.size {
    invariant tries.fits(parts.size) and @has_tried(graph, at, node, tries)
    decreases parts.size - tries.done

    tried = tries.next(parts.size)
    passes = @recall(findings, graph, parts[tried], node) else return :needs(parts[tried], node)
    if passes != @checks[at].is_some() {
      tries = Tries { first: tried }
      return :answered(false)
    }

    tries.done += 1
  }

  :answered(true)
}
