// Finds the nodes that behave alike when labels are hidden, a relation called weak bisimulation.
//
// It's the same as bisimulation in the graph that has a move for each wait and step, so that graph
// is merged and explained like any other.

import ./explaining { Pair }
import ./graphs { Graph }
import ./history { History }
import ./logic { Check, Test }
import ./quotient { Quotient }
import ./refinement
import ./saturation { saturate }
import ./steps { Action, Hiding }

// Groups the nodes that behave alike. The graph that's returned has each group's waits and steps.
pub fn observe<Tag: Key + Copy + Owned, Label: Key + Copy + Owned>(
  graph: Graph<Tag, Label>,
  hiding: Hiding<Label>,
) -> Quotient<Tag, Action<Label>> {
  actions = saturate(graph, hiding)
  quotient.merge(actions, refinement.refine(actions))
}

// Returns a test that hides these labels, and tells apart two groups that `observe` made.
pub fn explain<Tag: Key + Copy + Owned, Label: Key + Copy + Owned>(
  actions: Graph<Tag, Action<Label>>,
  history: History,
  hidden: [Label],
  pair: Pair,
) -> Test<Tag, Label> {
  test = explaining.explain(actions, history, pair)
  Test.of(test.checks.map(check => reworded(check)), hidden) else panic("the parts are the same")
}

fn reworded<Tag: Key + Copy + Owned, Label: Key + Copy + Owned>(
  check: Check<Tag, Action<Label>>,
) -> Check<Tag, Label> {
  match check {
    :has_tag(tag) => :has_tag(tag)
    :some_move(action, parts) => match action {
      :wait => :some_wait(parts)
      :hidden => :some_hidden(parts)
      :labeled(label) => :some_move(label, parts)
    }
    :every_move(action, parts) => match action {
      :wait => :every_wait(parts)
      :hidden => :every_hidden(parts)
      :labeled(label) => :every_move(label, parts)
    }
    else => panic("an explanation has only plain checks")
  }
}
