// A depth-first walk along every way of doing one action, which its caller takes a turn at a time.
//
// Silent moves can go round in a loop, and nothing can be said of one place in a loop until all of
// them have been walked. So this is Gabow's algorithm for strongly connected components, which
// keeps a loop's places open and leaves them together.

part proofs/walking

import ./graphs { Graph, Move }
import ./steps { Action, Hiding, leads, moves_lead, seen_as, waits, waits_join, waits_stay_in }

// A node that the action passes through. The action can end there once it has made its one move
// that isn't silent, and a wait has no such move to make.
pub data Place { node: Size, can_end: Bool }

pub fn start_of<Label: Key + Copy + Owned>(action: Action<Label>, node: Size) -> Place {
  Place { node, can_end: action is :wait }
}

// A position in `open`, and how many of that place's moves have been taken.
type Frame { at: Size, done: Size = 0 }

pub type Walk<Label: Key + Copy + Owned> {
  pub readonly action: Action<Label>,
  // The places that have been entered and not left. Each leads to all of those after it.
  pub readonly open: List<Place>,
  // Where each place was put in `open`, though it may have been left since.
  positions: Map<Place, Size>,
  // Where each loop that's been found so far starts in `open`. One place can be a loop by itself.
  loop_starts: List<Size>,
  path: List<Frame>,
  // The places that have been left, or reached and not entered.
  passed: ProofOnly<List<Place>> = proof_only([]),
}

pub type Turn =
  // A move led to a place that isn't open, which the caller may now enter.
  | reached(Place)
  // These places are a loop, and all of their moves have been taken.
  | left(List<Place>)
  | carried_on

pub fn Walk.new(take action: Action<Label>) -> Walk<Label> {
  claim result.action == old action and result.is_new()

  Walk { action, open: [], positions: Map(), loop_starts: [], path: [] }
}

pub fn Walk.enter<Label: Key + Copy + Owned, Tag: Key + Copy + Owned>(
  edit self,
  place: Place,
  graph: ProofOnly<Graph<Tag, Label>>,
  hiding: ProofOnly<Hiding<Label>>,
) {
  proved require @is_valid(graph, hiding.labels), @can_enter(graph, hiding.labels, place)

  claim never panics
  claim @is_valid(graph, hiding.labels)
  claim @action == old @action and @open == old @open + [place]
  claim every other in @passed_places() { other != place and (old self).passed_places().has(other) }

  @positions[place] = @open.size
  @loop_starts.push(@open.size)
  @path.push(Frame { at: @open.size })
  @open.push(place)
  @passed = proof_only(@passed.filter(other => other != place))
  proof entering_is_valid(old self, self, graph, hiding.labels, place)
}

// Takes the next move of the place that the walk is at, or else goes back. A place has to be open.
pub fn Walk.turn<Label: Key + Copy + Owned, Tag: Key + Copy + Owned>(
  edit self,
  graph: Graph<Tag, Label>,
  hiding: Hiding<Label>,
) -> Turn {
  proved require @is_valid(graph, hiding.labels), not @open.is_empty()

  claim terminates
  claim never panics
  claim @is_valid(graph, hiding.labels) and @action == old @action
  claim @depth() < (old self).depth()
    or (@depth() == (old self).depth() and @moves_left(graph) < (old self).moves_left(graph))
  claim match result {
    :reached(place) => @open == old @open
      and @passed_places() == (old self).passed_places() + [place]
      and @can_enter(graph, hiding.labels, place)
    :left(places) => old @open == @open + places
      and @passed_places() == (old self).passed_places() + places
      and is_loop(graph, hiding.labels, @action, places)
      and lead_only_to(graph, hiding.labels, @action, places, @passed_places())
    :carried_on => @open == old @open and @passed_places() == (old self).passed_places()
  }

  Frame { at, done } = @path[@path.size - 1]
  place = @open[at]
  if graph.nodes[place.node].moves.get(done) is some(move) {
    @path[@path.size - 1].done += 1
    target = place_after(graph, hiding, @action, place, move) else {
      proof moving_is_valid(old self, self, graph, hiding.labels, none)
      return :carried_on
    }

    earlier = @position_of(target) else {
      @passed = proof_only(@passed + [target])
      proof target_is_connected(old self, self, graph, hiding.labels, target)
      return :reached(target)
    }

    // All that's been opened since the target is in a loop with it.
    @loop_starts.truncate(@loop_starts.partition_point(start => start <= earlier))
    proof looping_is_valid(old self, self, graph, hiding.labels, earlier)
    return :carried_on
  }

  _ = @path.pop()
  if @loop_starts.last() != at { return :carried_on }

  _ = @loop_starts.pop()
  places = @open.split_off(at)
  @passed = proof_only(@passed + places)
  proof leaving_is_valid(old self, self, graph, hiding.labels, places)
  :left(places)
}

fn Walk.position_of(self, place: Place) -> Size? {
  at = try @positions.get(place)
  if @open.get(at) == place { at } else { none }
}

// Where a move leads, or none if it's no part of the action.
fn place_after<Tag: Key + Copy + Owned, Label: Key + Copy + Owned>(
  graph: Graph<Tag, Label>,
  hiding: Hiding<Label>,
  action: Action<Label>,
  place: Place,
  move: Move<Label>,
) -> Place? {
  proved require graph.has(place.node), graph.has(move.to)

  claim result == next_place(graph, hiding.labels, action, place, move)

  if hiding.is_silent(graph, place.node, move) { return Place { ..place, node: move.to } }
  if place.can_end or hiding.action_of(graph, place.node, move) != action { return none }
  Place { node: move.to, can_end: true }
}
