// Tells two groups apart when labels are hidden. It explains them in the graph that has a move for
// each wait and step, and then rewords that test's checks to speak of the waits and steps.

part proofs/rewording

import ./explaining { Pair, explain, pair_count }
import ./graphs { Graph }
import ./history { History }
import ./logic { Check, Test, holds, holds_hiding, looks_within, plain_checks_hold }
import ./narrowing { can_do_all, only_loses_choices }
import ./saturation { is_saturation }
import ./steps {
  Action, actions_take_in_waits, are_listed_once, same_labels_lead_alike, waits_keep_tags,
}

// Returns a test that hides these labels, and tells apart two groups of the graph. `actions` has
// the groups' waits and steps, and the history is of how those were split.
pub fn explain_hiding<Tag: Key + Copy + Owned, Label: Key + Copy + Owned>(
  actions: Graph<Tag, Action<Label>>,
  history: History,
  hidden: [Label],
  pair: Pair,
  graph: ProofOnly<Graph<Tag, Label>>,
) -> Test<Tag, Label> {
  proved require history.describes(actions),
    pair.is_apart(history),
    is_saturation(actions, graph, hidden)

  claim terminates
  claim never panics
  claim are_listed_once(result.hidden(), hidden)
  claim result.checks.size <= pair_count(actions.nodes.size)
  claim result.is_true_of(graph, pair.passer) and not result.is_true_of(graph, pair.failer)
  claim every depth: Size {
    history.are_together(depth, pair.passer, pair.failer) or result.is_within(depth)
  }

  proof waits_lose_choices(actions, graph, hidden)
  plain = explain(actions, history, pair, Action<Label>.wait)
  test =
    Test.of(plain.checks.map(check => reworded(check)), hidden) else panic("the parts are the same")
  proof plain_checks_hold(plain.checks, actions, plain.hidden(), plain.checks.size - 1)
  proof same_labels_lead_alike(graph, hidden, test.hidden())
  proof rewording_keeps_meaning(
    plain.checks,
    test.checks,
    actions,
    graph,
    test.hidden(),
    plain.checks.size - 1,
  )
  test
}

fn reworded<Tag: Key + Copy + Owned, Label: Key + Copy + Owned>(
  check: Check<Tag, Action<Label>>,
) -> Check<Tag, Label> {
  proved require check.is_plain()

  claim never panics
  claim is_rewording(result, check)

  match check {
    :has_tag(tag) => :has_tag(tag)
    :some_move(action, parts) => match action {
      :wait => :some_wait(parts)
      :hidden => :some_hidden(parts)
      :labeled(label) => :some_move(label, parts)
    }
    :every_move(action, parts) => match action {
      :wait => :every_wait(parts)
      :hidden => :every_hidden(parts)
      :labeled(label) => :every_move(label, parts)
    }
    else => panic("an explanation has only plain checks")
  }
}
