// Tests that a node passes or fails, which are the formulas of Hennessy-Milner logic.
//
// This file says what a test means. trials.stet runs a plain one, searching.stet runs any other,
// and running.stet has what those two share.

part running, searching, trials, proofs/logic, proofs/searching, proofs/trials

import ./answers { Answers }
import ./graphs { Graph, UnknownNode }
import ./pairs { pairs_are_few }
import ./steps { Action, Hiding, are_listed_once, leads, steps_are_moves }
import ./walking {
  Place, Walk, connections_join, connections_stay_in, connects, connects_to_itself, lead_only_to,
  moves_connect, next_place, new_walk_is_valid, start_of,
}
import ./wording

// One question about a node. The numbers are its parts: the positions of earlier checks in the same
// test, which are asked of the nodes that the moves lead to. If the test hides labels, a move here
// means a step, and a check that names a hidden label finds none.
pub type Check<Tag: Key + Copy + Owned, Label: Key + Copy + Owned> =
  // The node has this tag.
  | has_tag(Tag)
  // Some move with this label leads to a node that passes all of the parts.
  | some_move(Label, List<Size>)
  // Every move with this label leads to a node that passes at least one of the parts.
  | every_move(Label, List<Size>)
  // The same two, of waits.
  | some_wait(List<Size>)
  | every_wait(List<Size>)
  // The same two, of the steps that have any hidden label.
  | some_hidden(List<Size>)
  | every_hidden(List<Size>)

pub fn Check.parts(self) -> [Size] {
  match self {
    :has_tag(_) => []
    :some_move(_, parts) | :every_move(_, parts) => parts
    :some_wait(parts) | :every_wait(parts) | :some_hidden(parts) | :every_hidden(parts) => parts
  }
}

// What a node does before the parts are asked, or none for a tag.
internal fn Check.action(self) -> Action<Label>? {
  match self {
    :has_tag(_) => none
    :some_move(label, _) | :every_move(label, _) => :labeled(label)
    :some_wait(_) | :every_wait(_) => :wait
    :some_hidden(_) | :every_hidden(_) => :hidden
  }
}

internal fn Check.is_some(self) -> Bool {
  self is :some_move(_, _) | :some_wait(_) | :some_hidden(_)
}

// It asks about neither waits nor hidden steps.
internal fn Check.is_plain(self) -> Bool {
  self is :has_tag(_) | :some_move(_, _) | :every_move(_, _)
}

// A nested test, whose outermost check is the last. It's a list and not a tree so that checks can
// share their parts, without which a test could be exponentially larger than its graph.
pub type Test<Tag: Key + Copy + Owned, Label: Key + Copy + Owned> {
  pub readonly checks: List<Check<Tag, Label>>,
  hiding: Hiding<Label>,
  // Nothing is hidden and every check is plain, so the test can be run a move at a time.
  is_plain: Bool,
  // An index of each `every_move` that accepts several tags, by its position.
  choices: Map<Size, Choice<Tag>>,
}
  claim @checks.size > 0
  claim every at, check in @checks {
    every part in check.parts() { part < at }
  }
  claim @is_plain == (@hiding.labels.is_empty() and @checks.all(check => check.is_plain()))
  claim every at, choice in @choices { choice.stands_for(@checks, at) }

pub Test is Equal

Test<Tag: Key + Copy + Owned + Shown, Label: Key + Copy + Owned + Shown> is Shown {
  fn text(self) -> Text {
    claim terminates
    claim never panics

    wording.describe(@checks, @hiding.labels)
  }
}

// Returns none if there are no checks, or if one has a part that doesn't come before it.
pub fn Test.of(take checks: List<Check<Tag, Label>>, hiding: [Label] = []) -> Test<Tag, Label>? {
  claim terminates
  claim never panics
  claim (result is not none)
    == ((old checks).size > 0 and every at, check in old checks {
      every part in check.parts() { part < at }
    })

  claim if result is some(test) {
    test.checks == old checks and are_listed_once(test.hidden(), hiding)
  }

  if checks.is_empty() { return none }
  var choices = Map<Size, Choice<Tag>>()
  for at, check in checks {
    if check.parts().any(part => part >= at) { return none }
    if check is :every_move(_, parts)
        and parts.count(part => checks[part] is :has_tag(_)) > few_parts {
      choices[at] = choice_of(checks, parts)
    }
  }

  is_plain = hiding.is_empty() and checks.all(check => check.is_plain())
  Test { checks, hiding: Hiding.of(hiding), is_plain, choices }
}

// The labels that the test hides, each once and in the order that they were given.
pub fn Test.hidden(self) -> [Label] { @hiding.labels }

// Whether the node passes this test.
pub fn Test.is_passed_by(self, graph: Graph<Tag, Label>, node: Int) -> Bool fails UnknownNode {
  claim terminates
  claim never panics
  claim succeeds == graph.has(node)
  claim if succeeds { result == @is_true_of(graph, node) }

  if not graph.has(node) { fail UnknownNode { node } }
  if not @is_plain { return @search(graph, node) }

  proof plain_checks_hold(@checks, graph, @hidden(), @checks.size - 1)
  @run_trials(graph, node)
}

// What a check means: whether the node passes the check at this position.
pub spec fn holds_hiding<Tag: Key + Copy + Owned, Label: Key + Copy + Owned>(
  checks: [Check<Tag, Label>],
  at: Int,
  graph: Graph<Tag, Label>,
  hidden: [Label],
  node: Int,
) -> Bool {
  decreases at

  if not (0 <= at < checks.size and 0 <= node < graph.nodes.size) { return false }
  (is_some, action, parts) =
    question_of(checks[at]) else return checks[at] is :has_tag(tag) and graph.nodes[node].tag == tag
  if is_some {
    any to in 0..graph.nodes.size {
      leads(graph, hidden, node, action, to)
        and every part in parts { part < at and holds_hiding(checks, part, graph, hidden, to) }
    }
  } else {
    every to in 0..graph.nodes.size {
      not leads(graph, hidden, node, action, to)
        or any part in parts { part < at and holds_hiding(checks, part, graph, hidden, to) }
    }
  }
}

// Whether a check asks about some or every way of doing an action, that action, and the parts. It
// doesn't call Check's methods, so that a slip in one of those can't change what a check means.
pub spec fn question_of<Tag: Key + Copy + Owned, Label: Key + Copy + Owned>(
  check: Check<Tag, Label>,
) -> (Bool, Action<Label>, [Size])? {
  match check {
    :has_tag(_) => none
    :some_move(label, parts) => (true, :labeled(label), parts)
    :every_move(label, parts) => (false, :labeled(label), parts)
    :some_wait(parts) => (true, :wait, parts)
    :every_wait(parts) => (false, :wait, parts)
    :some_hidden(parts) => (true, :hidden, parts)
    :every_hidden(parts) => (false, :hidden, parts)
  }
}

// What that comes to for plain checks when nothing is hidden, so that each step is one move.
pub spec fn holds<Tag: Key + Copy + Owned, Label: Key + Copy + Owned>(
  checks: [Check<Tag, Label>],
  at: Int,
  graph: Graph<Tag, Label>,
  node: Int,
) -> Bool {
  decreases at

  if not (0 <= at < checks.size and 0 <= node < graph.nodes.size) { return false }
  match checks[at] {
    :has_tag(tag) => graph.nodes[node].tag == tag
    :some_move(label, parts) => any move in graph.nodes[node].moves {
      move.label == label
        and every part in parts { part < at and holds(checks, part, graph, move.to) }
    }
    :every_move(label, parts) => every move in graph.nodes[node].moves {
      move.label != label or any part in parts { part < at and holds(checks, part, graph, move.to) }
    }
    else => false
  }
}

pub spec fn Test.is_true_of(self, graph: Graph<Tag, Label>, node: Int) -> Bool {
  holds_hiding(@checks, @checks.size - 1, graph, @hidden(), node)
}

// The check at this position looks no more than this many moves ahead. A step or a wait counts as
// one.
pub spec fn looks_within<Tag: Key + Copy + Owned, Label: Key + Copy + Owned>(
  checks: [Check<Tag, Label>],
  at: Int,
  depth: Int,
) -> Bool {
  decreases at

  if not (0 <= at < checks.size) { return false }
  (_, _, parts) = question_of(checks[at]) else return depth >= 0
  depth >= 1 and every part in parts { part < at and looks_within(checks, part, depth - 1) }
}

pub spec fn Test.is_within(self, depth: Int) -> Bool {
  looks_within(@checks, @checks.size - 1, depth)
}
