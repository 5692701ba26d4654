// Finds the nodes that behave alike when labels are hidden, a relation called weak bisimulation.
//
// It's the same as bisimulation in the graph that has a move for each wait and step, so that graph
// is merged and explained like any other. That graph can be quadratic in the length of a silent
// run, so nodes that behave alike are folded together first. There are two ways to find those. The
// guesser suits most graphs, and the splitter suits any that has few groups.
//
// They take turns until one is done, so a graph is only slow if it's slow for both. The guesser
// goes first. After each guess that's wrong or is cut short, the splitter carries on for about as
// long as that guess took, or for as long as it has few blocks and labels. The two can lead to
// different tests for the same nodes, so a change to the turns can change a test's text.

import ./allowances { Allowance }
import ./folding { Kept }
import ./graphs { Graph }
import ./guessing { Guesser }
import ./observations { Observation, has_distinct_groups, lists_actions }
import ./reducing { Reduction, reduce, reduce_blocks }
import ./saturation { saturate }
import ./splitting { Splitter }
import ./steps { Hiding }

// The splitter can read about this many nodes and moves in the time that a guess takes over one.
const splitter_speed = 8

// Groups the nodes that behave alike. The graph that's returned has each group's waits and steps.
pub fn observe<Tag: Key + Copy + Owned, Label: Key + Copy + Owned>(
  graph: Graph<Tag, Label>,
  hiding: Hiding<Label>,
) -> Observation<Tag, Label> {
  claim terminates
  claim never panics
  claim has_distinct_groups(result)
  claim lists_actions(result.graph, graph, hiding.labels, result.group_of)

  // The first guess is usually right, so the splitter isn't made until it has a turn.
  var guesser = Guesser.new(graph, hiding), paused_splitter: Splitter<Tag, Label>? = none
  while guesser.can_guess() {
    // Each carries on from where its last turn left off.
    invariant guesser.is_for(graph, hiding.labels)
    invariant if paused_splitter is some(splitter) { splitter.is_for(graph, hiding) }
    decreases (graph.nodes.size - guesser.caution, Int.max_value() - guesser.work_limit)

    turn = match guesser.guess(graph, hiding) {
      :right(seen) => return seen
      :wasted(work) => Allowance.of(work.saturating_mul(splitter_speed))
    }

    var splitter = paused_splitter.take() else Splitter<Tag, Label>.new(graph, hiding)
    if splitter.advance(turn) is some(block_of) {
      return observe_in_full(reduce_blocks(graph, hiding, block_of, kept: :all), graph, hiding)
    }

    paused_splitter = splitter
  }

  observe_in_full(reduce(graph, hiding), graph, hiding)
}

// Groups the nodes by a reduction that kept all of their moves, however long that takes.
fn observe_in_full<Tag: Key + Copy + Owned, Label: Key + Copy + Owned>(
  reduced: Reduction<Tag, Label>,
  graph: Graph<Tag, Label>,
  hiding: Hiding<Label>,
) -> Observation<Tag, Label> {
  proved require reduced.stands_for(graph, hiding.labels, :all)

  claim terminates
  claim never panics
  claim has_distinct_groups(result)
  claim lists_actions(result.graph, graph, hiding.labels, result.group_of)

  actions = saturate(reduced.graph, hiding)
  reduced.observe(actions, proof_only(graph), proof_only(hiding), proof_only(Kept.all))
}
