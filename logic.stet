// Tests that a node passes or fails, which are the formulas of Hennessy-Milner logic.

part searching, proofs/searching

import ./answers { Answers }
import ./graphs { Graph, UnknownNode }
import ./pairs { pairs_are_few }
import ./steps { Action, Hiding, are_listed_once, leads, steps_are_moves }
import ./walking {
  Place, Walk, connections_join, connections_stay_in, connects, connects_to_itself, lead_only_to,
  moves_connect, next_place, new_walk_is_valid, start_of,
}
import ./wording

// One question about a node. The numbers are its parts: the positions of earlier checks in the same
// test, which are asked of the nodes that the moves lead to. If the test hides labels, a move here
// means a step, and a check that names a hidden label finds none.
pub type Check<Tag: Key + Copy + Owned, Label: Key + Copy + Owned> =
  // The node has this tag.
  | has_tag(Tag)
  // Some move with this label leads to a node that passes all of the parts.
  | some_move(Label, List<Size>)
  // Every move with this label leads to a node that passes at least one of the parts.
  | every_move(Label, List<Size>)
  // The same two, of waits.
  | some_wait(List<Size>)
  | every_wait(List<Size>)
  // The same two, of the steps that have any hidden label.
  | some_hidden(List<Size>)
  | every_hidden(List<Size>)

pub fn Check.parts(self) -> [Size] {
  match self {
    :has_tag(_) => []
    :some_move(_, parts) | :every_move(_, parts) => parts
    :some_wait(parts) | :every_wait(parts) | :some_hidden(parts) | :every_hidden(parts) => parts
  }
}

// What a node does before the parts are asked, or none for a tag.
internal fn Check.action(self) -> Action<Label>? {
  match self {
    :has_tag(_) => none
    :some_move(label, _) | :every_move(label, _) => :labeled(label)
    :some_wait(_) | :every_wait(_) => :wait
    :some_hidden(_) | :every_hidden(_) => :hidden
  }
}

internal fn Check.is_some(self) -> Bool {
  self is :some_move(_, _) | :some_wait(_) | :some_hidden(_)
}

// It asks about neither waits nor hidden steps.
internal fn Check.is_plain(self) -> Bool {
  self is :has_tag(_) | :some_move(_, _) | :every_move(_, _)
}

// A nested test, whose outermost check is the last. It's a list and not a tree so that checks can
// share their parts, without which a test could be exponentially larger than its graph.
pub type Test<Tag: Key + Copy + Owned, Label: Key + Copy + Owned> {
  pub readonly checks: List<Check<Tag, Label>>,
  hiding: Hiding<Label>,
  // Nothing is hidden and every check is plain, so the test can be run a move at a time.
  is_plain: Bool,
  // An index of each `every_move` that accepts several tags, by its position.
  choices: Map<Size, Choice<Tag>>,
}
  claim @checks.size > 0
  claim every at, check in @checks {
    every part in check.parts() { part < at }
  }
  claim @is_plain == (@hiding.labels.is_empty() and @checks.all(check => check.is_plain()))
  claim every at, choice in @choices { choice.stands_for(@checks, at) }

pub Test is Equal

// Up to this many parts are just tried in turn, since a shortcut would cost more than it saves.
const few_parts = 2

// The parts of an `every_move`, with those that ask for a tag in a set. A node with very many moves
// can need a tag for each, and trying each tag on each move would take quadratic time.
type Choice<Tag: Key + Copy + Owned> { tags: Set<Tag>, other_parts: List<Size> }

Choice is Equal

Test<Tag: Key + Copy + Owned + Shown, Label: Key + Copy + Owned + Shown> is Shown {
  fn text(self) -> Text {
    claim terminates
    claim never panics

    wording.describe(@checks, @hiding.labels)
  }
}

// Returns none if there are no checks, or if one has a part that doesn't come before it.
pub fn Test.of(take checks: List<Check<Tag, Label>>, hiding: [Label] = []) -> Test<Tag, Label>? {
  claim terminates
  claim never panics
  claim (result is not none)
    == ((old checks).size > 0 and every at, check in old checks {
      every part in check.parts() { part < at }
    })

  claim if result is some(test) {
    test.checks == old checks and are_listed_once(test.hidden(), hiding)
  }

  if checks.is_empty() { return none }
  var choices = Map<Size, Choice<Tag>>()
  for at, check in checks {
    if check.parts().any(part => part >= at) { return none }
    if check is :every_move(_, parts)
        and parts.count(part => checks[part] is :has_tag(_)) > few_parts {
      choices[at] = choice_of(checks, parts)
    }
  }

  is_plain = hiding.is_empty() and checks.all(check => check.is_plain())
  Test { checks, hiding: Hiding.of(hiding), is_plain, choices }
}

// The labels that the test hides, each once and in the order that they were given.
pub fn Test.hidden(self) -> [Label] { @hiding.labels }

fn choice_of<Tag: Key + Copy + Owned, Label: Key + Copy + Owned>(
  checks: [Check<Tag, Label>],
  parts: [Size],
) -> Choice<Tag> {
  proved require every part in parts { part < checks.size }

  claim result.lists(checks, parts)

  var choice = Choice<Tag> { tags: Set(), other_parts: [] }
  for part in parts {
    if checks[part] is :has_tag(tag) { choice.tags.add(tag) } else { choice.other_parts.push(part) }
  }

  choice
}

// What a check means: whether the node passes the check at this position.
pub spec fn holds_hiding<Tag: Key + Copy + Owned, Label: Key + Copy + Owned>(
  checks: [Check<Tag, Label>],
  at: Int,
  graph: Graph<Tag, Label>,
  hidden: [Label],
  node: Int,
) -> Bool {
  decreases at

  if not (0 <= at < checks.size and 0 <= node < graph.nodes.size) { return false }
  (is_some, action, parts) =
    question_of(checks[at]) else return checks[at] is :has_tag(tag) and graph.nodes[node].tag == tag
  if is_some {
    any to in 0..graph.nodes.size {
      leads(graph, hidden, node, action, to)
        and every part in parts { part < at and holds_hiding(checks, part, graph, hidden, to) }
    }
  } else {
    every to in 0..graph.nodes.size {
      not leads(graph, hidden, node, action, to)
        or any part in parts { part < at and holds_hiding(checks, part, graph, hidden, to) }
    }
  }
}

// Whether a check asks about some or every way of doing an action, that action, and the parts. It
// doesn't call Check's methods, so that a slip in one of those can't change what a check means.
pub spec fn question_of<Tag: Key + Copy + Owned, Label: Key + Copy + Owned>(
  check: Check<Tag, Label>,
) -> (Bool, Action<Label>, [Size])? {
  match check {
    :has_tag(_) => none
    :some_move(label, parts) => (true, :labeled(label), parts)
    :every_move(label, parts) => (false, :labeled(label), parts)
    :some_wait(parts) => (true, :wait, parts)
    :every_wait(parts) => (false, :wait, parts)
    :some_hidden(parts) => (true, :hidden, parts)
    :every_hidden(parts) => (false, :hidden, parts)
  }
}

// What that comes to for plain checks when nothing is hidden, so that each step is one move.
pub spec fn holds<Tag: Key + Copy + Owned, Label: Key + Copy + Owned>(
  checks: [Check<Tag, Label>],
  at: Int,
  graph: Graph<Tag, Label>,
  node: Int,
) -> Bool {
  decreases at

  if not (0 <= at < checks.size and 0 <= node < graph.nodes.size) { return false }
  match checks[at] {
    :has_tag(tag) => graph.nodes[node].tag == tag
    :some_move(label, parts) => any move in graph.nodes[node].moves {
      move.label == label
        and every part in parts { part < at and holds(checks, part, graph, move.to) }
    }
    :every_move(label, parts) => every move in graph.nodes[node].moves {
      move.label != label or any part in parts { part < at and holds(checks, part, graph, move.to) }
    }
    else => false
  }
}

pub spec fn Test.is_true_of(self, graph: Graph<Tag, Label>, node: Int) -> Bool {
  holds_hiding(@checks, @checks.size - 1, graph, @hidden(), node)
}

// The check at this position looks no more than this many moves ahead. A step or a wait counts as
// one.
pub spec fn looks_within<Tag: Key + Copy + Owned, Label: Key + Copy + Owned>(
  checks: [Check<Tag, Label>],
  at: Int,
  depth: Int,
) -> Bool {
  decreases at

  if not (0 <= at < checks.size) { return false }
  (_, _, parts) = question_of(checks[at]) else return depth >= 0
  depth >= 1 and every part in parts { part < at and looks_within(checks, part, depth - 1) }
}

pub spec fn Test.is_within(self, depth: Int) -> Bool {
  looks_within(@checks, @checks.size - 1, depth)
}

// A check that's being worked out for a node, with the move and the part that it has reached.
type Trial {
  check: Size,
  node: Size,
  move: Size = 0,
  part: Size = 0,
  // The part after the one that ruled out the last move. An explanation's parts tend to be in the
  // order of the moves that need them, so this is tried first.
  guess: Size = 0,
}

type Progress = answered(Bool) | needs(Size, Size)

// Whether the node passes this test. Only the quickest checks are worked out twice for a node.
pub fn Test.is_passed_by(self, graph: Graph<Tag, Label>, node: Int) -> Bool fails UnknownNode {
  claim terminates
  claim never panics
  claim succeeds == graph.has(node)
  claim if succeeds { result == @is_true_of(graph, node) }

  if not graph.has(node) { fail UnknownNode { node } }
  if not @is_plain { return @search(graph, node) }

  proof plain_checks_hold(@checks, graph, @hidden(), @checks.size - 1)

  // A test can be as deep as its graph is large, which is too deep for recursion.
  outermost = @checks.size - 1
  var answers = Answers(), ruled_out = Answers()
  var trials: List<Trial> = [Trial { check: outermost, node }]
  spec var finished = List<(Size, Size)>()
  while trials.pop() is some(popped) {
    invariant @are_right(answers, graph) and @are_ruled_out(ruled_out, graph)
    invariant every trial in trials { @is_on_track(trial, graph) }

    invariant finished.all_distinct(key => key) and every key in finished {
      key.0 < @checks.size and key.1 < graph.nodes.size and answers.get(key.0, key.1) is not none
    }

    invariant are_pending(trials, answers)
    invariant if trials.first() is some(first) {
      first.check == outermost and first.node == node
    } else {
      answers.get(outermost, node) is not none
    }

    // Each pass finds a new answer, or else turns to an earlier check.
    decreases (@checks.size * graph.nodes.size - finished.size, trials.last()?.check else 0)

    proof pairs_are_few(finished, @checks.size, graph.nodes.size)
    var trial = popped
    match @advance(graph, answers, edit ruled_out, edit trial) {
      :answered(passes) => {
        answers.put(trial.check, trial.node, passes)
        spec finished = finished + [(trial.check, trial.node)]
      }
      :needs(part, target) => {
        trials.push(trial)
        trials.push(Trial { check: part, node: target })
      }
    }
  }

  answers.get(outermost, node) else panic("the first trial is the last to finish")
}

// Takes a trial as far as the answers so far allow. When a check with many parts rules out a move,
// it notes the target in `ruled_out`, so that other moves to that node needn't try the parts again.
fn Test.advance(
  self,
  graph: Graph<Tag, Label>,
  answers: Answers,
  edit ruled_out: Answers,
  edit trial: Trial,
) -> Progress {
  proved require @is_plain,
    @are_right(answers, graph),
    @are_ruled_out(ruled_out, graph),
    @is_on_track(trial, graph)

  claim terminates
  claim never panics
  claim trial.check == old trial.check and trial.node == old trial.node
  claim @is_on_track(trial, graph) and @are_ruled_out(ruled_out, graph)
  claim match result {
    :answered(passes) => passes == holds(@checks, trial.check, graph, trial.node)
    :needs(part, target) =>
      part < trial.check and target < graph.nodes.size and answers.get(part, target) is none
  }

  // Both kinds of check look for a move that settles them. For `some_move` it's one that passes all
  // of the parts, and for `every_move` it's one that fails them all.
  check = @checks[trial.check]
  sought = check is :some_move(_, _)
  match check {
    :has_tag(tag) => :answered(graph.nodes[trial.node].tag == tag)
    :some_move(label, _) | :every_move(label, _) => {
      moves = graph.nodes[trial.node].moves
      parts = @parts_to_try(trial.check)
      has_many_parts = parts.size > few_parts
      while trial.move < moves.size {
        invariant trial.check == old trial.check and trial.node == old trial.node
        invariant @is_on_track(trial, graph) and @are_ruled_out(ruled_out, graph)

        decreases (moves.size - trial.move, parts.size - trial.part, trial.guess)

        move = moves[trial.move]
        is_ruled_out =
          has_many_parts and trial.part == 0 and ruled_out.get(trial.check, move.to) == true
        if move.label == label
            and not is_ruled_out
            and not @accepts_tag(trial.check, graph, move.to) {
          if trial.part == parts.size { return :answered(sought) }
          tried = if trial.has_guess(parts.size) { trial.guess } else { trial.part }
          part = parts[tried]
          passes = answers.get(part, move.to)
            else @glance(part, graph, move.to)
            else return :needs(part, move.to)
          if passes == sought {
            if tried == trial.part { trial.part += 1 } else { trial.guess = 0 }
            continue
          }

          prove @cannot_settle(trial.check, graph, move.to)
          trial.guess = tried + 1
          if has_many_parts { ruled_out.put(trial.check, move.to, true) }
        }

        prove move.label != label or @cannot_settle(trial.check, graph, move.to)
        trial.move += 1
        trial.part = 0
      }

      :answered(not sought)
    }
    else => panic("the test is plain")
  }
}

// Answers a check that has no parts, unless that means going through many moves. Such an answer is
// as quick to find again as to look up, and keeping them all could take quadratic memory.
fn Test.glance(self, at: Size, graph: Graph<Tag, Label>, node: Size) -> Bool? {
  proved require at < @checks.size, node < graph.nodes.size

  claim if result is some(passes) { passes == holds(@checks, at, graph, node) }

  moves = graph.nodes[node].moves
  match @checks[at] {
    :has_tag(tag) => graph.nodes[node].tag == tag
    :some_move(label, parts) | :every_move(label, parts) => {
      if not parts.is_empty() or moves.size > few_moves { return none }
      moves.any(move => move.label == label) == (@checks[at] is :some_move(_, _))
    }
    else => none
  }
}

const few_moves = 8

fn Trial.has_guess(self, part_count: Size) -> Bool {
  part_count > few_parts and @part < @guess < part_count
}

// A check's parts, apart from any that `accepts_tag` answers for. Most tests have no choices, so
// both of these rule that out before they hash.
inline fn Test.parts_to_try(self, at: Size) -> [Size] {
  if not @choices.is_empty() and @choices.get(at) is some(choice) {
    choice.other_parts
  } else {
    @checks[at].parts()
  }
}

inline fn Test.accepts_tag(self, at: Size, graph: Graph<Tag, Label>, node: Size) -> Bool {
  not @choices.is_empty()
    and @choices.get(at) is some(choice)
    and choice.tags.has(graph.nodes[node].tag)
}

spec fn Choice.stands_for<Tag: Key + Copy + Owned, Label: Key + Copy + Owned>(
  self,
  checks: [Check<Tag, Label>],
  at: Int,
) -> Bool {
  checks.get(at) is some(:every_move(_, parts)) and @lists(checks, parts)
}

// The tags and the other parts are these parts and no more.
spec fn Choice.lists<Tag: Key + Copy + Owned, Label: Key + Copy + Owned>(
  self,
  checks: [Check<Tag, Label>],
  parts: [Size],
) -> Bool {
  (every part in @other_parts { parts.has(part) })
    and (every tag in @tags {
      any part in parts { checks.get(part) is some(:has_tag(asked)) and asked == tag }
    })
    and every part in parts {
      @other_parts.has(part) or (checks.get(part) is some(:has_tag(tag)) and @tags.has(tag))
    }
}

spec fn Test.are_right(self, answers: Answers, graph: Graph<Tag, Label>) -> Bool {
  every at: Size {
    every node: Size {
      if answers.get(at, node) is some(passes) { passes == holds(@checks, at, graph, node) }
    }
  }
}

spec fn Test.are_ruled_out(self, ruled_out: Answers, graph: Graph<Tag, Label>) -> Bool {
  every at: Size {
    every node: Size {
      if ruled_out.get(at, node) == true { @cannot_settle(at, graph, node) }
    }
  }
}

// A move to this node fails a part of a `some_move`, or passes a part of an `every_move`.
spec fn Test.cannot_settle(self, at: Int, graph: Graph<Tag, Label>, node: Int) -> Bool {
  @checks.get(at) is some(check) and any part in check.parts() {
    holds(@checks, part, graph, node) != (check is :some_move(_, _))
  }
}

// None of the trials has an answer, and each is for an earlier check than those below it.
spec fn are_pending(trials: [Trial], answers: Answers) -> Bool {
  every at, trial in trials {
    answers.get(trial.check, trial.node) is none
      and every below in 0..at { trials[below].check > trial.check }
  }
}

// No move that the trial has left behind settles its check, and the move that it's at still might.
spec fn Test.is_on_track(self, trial: Trial, graph: Graph<Tag, Label>) -> Bool {
  if trial.check >= @checks.size or trial.node >= graph.nodes.size { return false }
  moves = graph.nodes[trial.node].moves
  sought = @checks[trial.check] is :some_move(_, _)
  match @checks[trial.check] {
    :has_tag(_) => true
    :some_move(label, _) | :every_move(label, _) => trial.move <= moves.size
      and trial.part <= @parts_to_try(trial.check).size
      and (every i in 0..trial.move {
        moves[i].label != label or @cannot_settle(trial.check, graph, moves[i].to)
      })
      and (trial.move == moves.size or every j in 0..trial.part {
        holds(@checks, @parts_to_try(trial.check)[j], graph, moves[trial.move].to) == sought
      })
    else => false
  }
}
