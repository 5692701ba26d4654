// Tests that a node passes or fails, which are the formulas of Hennessy-Milner logic.

import ./graphs { Graph, UnknownNode }
import ./wording

// One question about a node. The numbers are its parts: the positions of earlier checks in the same
// test, which are asked of the nodes that the moves lead to.
pub type Check<Tag: Key + Copy + Owned, Label: Key + Copy + Owned> =
  // The node has this tag.
  | has_tag(Tag)
  // Some move with this label leads to a node that passes all of the parts.
  | some_move(Label, List<Size>)
  // Every move with this label leads to a node that passes at least one of the parts.
  | every_move(Label, List<Size>)

pub fn Check.parts(self) -> [Size] {
  match self {
    :has_tag(_) => []
    :some_move(_, parts) | :every_move(_, parts) => parts
  }
}

// A nested test, whose outermost check is the last. It's a list and not a tree so that checks can
// share their parts, without which a test could be exponentially larger than its graph.
pub type Test<Tag: Key + Copy + Owned, Label: Key + Copy + Owned> {
  pub readonly checks: List<Check<Tag, Label>>,
}
  claim @checks.size > 0
  claim every at, check in @checks {
    every part in check.parts() { part < at }
  }

pub Test is Equal

Test<Tag: Key + Copy + Owned + Shown, Label: Key + Copy + Owned + Shown> is Shown {
  fn text(self) -> Text { wording.describe(@checks) }
}

// Returns none if there are no checks, or if one has a part that doesn't come before it.
pub fn Test.of(take checks: List<Check<Tag, Label>>) -> Test<Tag, Label>? {
  claim (result is not none)
    == ((old checks).size > 0 and every at, check in old checks {
      every part in check.parts() { part < at }
    })

  claim if result is some(test) { test.checks == old checks }

  if checks.is_empty() { return none }
  for at, check in checks {
    if check.parts().any(part => part >= at) { return none }
  }

  Test { checks }
}

// What a check means: whether the node passes the check at this position.
pub spec fn holds<Tag: Key + Copy + Owned, Label: Key + Copy + Owned>(
  checks: [Check<Tag, Label>],
  at: Int,
  graph: Graph<Tag, Label>,
  node: Int,
) -> Bool {
  decreases at

  if not (0 <= at < checks.size and 0 <= node < graph.nodes.size) { return false }
  match checks[at] {
    :has_tag(tag) => graph.nodes[node].tag == tag
    :some_move(label, parts) => any move in graph.nodes[node].moves {
      move.label == label
        and every part in parts { part < at and holds(checks, part, graph, move.to) }
    }
    :every_move(label, parts) => every move in graph.nodes[node].moves {
      move.label != label or any part in parts { part < at and holds(checks, part, graph, move.to) }
    }
  }
}

pub spec fn Test.is_true_of(self, graph: Graph<Tag, Label>, node: Int) -> Bool {
  holds(@checks, @checks.size - 1, graph, node)
}

// A check that's being worked out for a node, with the move and the part that it has reached.
type Trial { check: Size, node: Size, move: Size = 0, part: Size = 0 }

// The answers so far, by check and node.
type Answers = Map<(Size, Size), Bool>

type Progress = answered(Bool) | needs(Size, Size)

// Whether the node passes this test. No check is worked out twice for the same node.
pub fn Test.is_passed_by(self, graph: Graph<Tag, Label>, node: Int) -> Bool fails UnknownNode {
  claim succeeds == graph.has(node)
  claim if succeeds { result == @is_true_of(graph, node) }

  if not graph.has(node) { fail UnknownNode { node } }

  // A test can be as deep as its graph is large, which is too deep for recursion.
  outermost = @checks.size - 1
  var answers = Answers(), trials: List<Trial> = [Trial { check: outermost, node }]
  while trials.pop() is some(popped) {
    invariant @are_right(answers, graph)
    invariant every trial in trials { @is_on_track(trial, graph) }

    var trial = popped
    match @advance(graph, answers, edit trial) {
      :answered(passes) => answers[(trial.check, trial.node)] = passes
      :needs(part, target) => {
        trials.push(trial)
        trials.push(Trial { check: part, node: target })
      }
    }
  }

  answers[(outermost, node)]
}

// Takes a trial as far as the answers so far allow.
fn Test.advance(self, graph: Graph<Tag, Label>, answers: Answers, edit trial: Trial) -> Progress {
  proved require @are_right(answers, graph), @is_on_track(trial, graph)

  claim trial.check == old trial.check and trial.node == old trial.node
  claim @is_on_track(trial, graph)
  claim match result {
    :answered(passes) => passes == holds(@checks, trial.check, graph, trial.node)
    :needs(part, target) => part < trial.check and target < graph.nodes.size
  }

  // Both kinds of check look for a move that settles them. For `some_move` it's one that passes all
  // of the parts, and for `every_move` it's one that fails them all.
  check = @checks[trial.check]
  sought = check is :some_move(_, _)
  match check {
    :has_tag(tag) => :answered(graph.nodes[trial.node].tag == tag)
    :some_move(label, parts) | :every_move(label, parts) => {
      moves = graph.nodes[trial.node].moves
      while trial.move < moves.size {
        invariant trial.check == old trial.check and trial.node == old trial.node
        invariant @is_on_track(trial, graph)

        move = moves[trial.move]
        if move.label == label {
          if trial.part == parts.size { return :answered(sought) }
          part = parts[trial.part]
          passes = answers.get((part, move.to)) else return :needs(part, move.to)
          if passes == sought {
            trial.part += 1
            continue
          }
        }

        trial.move += 1
        trial.part = 0
      }

      :answered(not sought)
    }
  }
}

spec fn Test.are_right(self, answers: Answers, graph: Graph<Tag, Label>) -> Bool {
  every key, passes in answers { passes == holds(@checks, key.0, graph, key.1) }
}

// No move that the trial has left behind settles its check, and the move that it's at still might.
spec fn Test.is_on_track(self, trial: Trial, graph: Graph<Tag, Label>) -> Bool {
  if trial.check >= @checks.size or trial.node >= graph.nodes.size { return false }
  moves = graph.nodes[trial.node].moves
  sought = @checks[trial.check] is :some_move(_, _)
  match @checks[trial.check] {
    :has_tag(_) => true
    :some_move(label, parts) | :every_move(label, parts) => trial.move <= moves.size
      and trial.part <= parts.size
      and (every i in 0..trial.move {
        moves[i].label != label
          or any part in parts { holds(@checks, part, graph, moves[i].to) != sought }
      })
      and (trial.move == moves.size or every j in 0..trial.part {
        holds(@checks, parts[j], graph, moves[trial.move].to) == sought
      })
  }
}
