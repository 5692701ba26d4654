// Finds the sets of nodes that can all silently reach each other, and so behave alike.

import ./graphs { Graph }
import ./steps { Hiding }
import ./walking { Place, Walk }

// Each node is in one loop, if only by itself. A loop comes after those that it silently leads to.
pub fn silent_loops<Tag: Key + Copy + Owned, Label: Key + Copy + Owned>(
  graph: Graph<Tag, Label>,
  hiding: Hiding<Label>,
) -> List<List<Size>> {
  var loops = List<List<Size>>(), walk = Walk<Label>.new(:wait)
  var is_entered = List.filled(graph.nodes.size, false)
  for start in 0..graph.nodes.size {
    var arrival: Place? = Place { node: start, can_end: true }
    loop {
      if arrival.take() is some(place) and not is_entered[place.node] {
        is_entered[place.node] = true
        walk.enter(place)
      }

      if walk.open.is_empty() { break }
      match walk.turn(graph, hiding) {
        :reached(place) => arrival = place
        :left(places) => loops.push(places.map(place => place.node))
        :carried_on => {}
      }
    }
  }

  loops
}
