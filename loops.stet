// Finds the sets of nodes that can all silently reach each other, and so behave alike.

import ./graphs { Graph }
import ./steps { Hiding, waits }
import ./walking { Place, Walk }

// Each node is in one loop, if only by itself. A loop comes after those that it silently leads to.
pub fn silent_loops<Tag: Key + Copy + Owned, Label: Key + Copy + Owned>(
  graph: Graph<Tag, Label>,
  hiding: Hiding<Label>,
) -> List<List<Size>> {
  claim terminates
  claim never panics
  claim every members in result { is_silent_loop(graph, hiding.labels, members) }

  var loops = List<List<Size>>(), walk = Walk<Label>.new(:wait)
  var is_entered = List.filled(graph.nodes.size, false)
  for start in 0..graph.nodes.size {
    var arrival: Place? = Place { node: start, can_end: true }
    loop {
      invariant if arrival is some(place) { walk.can_enter(graph, hiding.labels, place) }
      invariant every members in loops { is_silent_loop(graph, hiding.labels, members) }
      decreases (is_entered.count(entered => not entered), walk.depth(), walk.moves_left(graph))

      if arrival.take() is some(place) and not is_entered[place.node] {
        is_entered[place.node] = true
        walk.enter<Tag>(place, proof_only(graph), proof_only(hiding))
      }

      if walk.open.is_empty() { break }
      match walk.turn(graph, hiding) {
        :reached(place) => arrival = place
        :left(places) => loops.push(places.map(place => place.node))
        :carried_on => {}
      }
    }
  }

  loops
}

pub spec fn is_silent_loop<Tag: Key + Copy + Owned, Label: Key + Copy + Owned>(
  graph: Graph<Tag, Label>,
  hidden: [Label],
  members: [Size],
) -> Bool {
  members.size > 0 and every from in members {
    from < graph.nodes.size and every to in members { waits(graph, hidden, from, to) }
  }
}
