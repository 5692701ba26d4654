// Runs a plain test, a move at a time. Only the quickest checks are worked out twice for a node.

part of logic

// A check that's being worked out for a node, with the move and the part that it has reached.
type Trial {
  check: Size,
  node: Size,
  move: Size = 0,
  part: Size = 0,
  // The part after the one that ruled out the last move. An explanation's parts tend to be in the
  // order of the moves that need them, so this is tried first.
  guess: Size = 0,
}

fn Trial.has_guess(self, part_count: Size) -> Bool {
  part_count > few_parts and @part < @guess < part_count
}

fn Test.run_trials(self, graph: Graph<Tag, Label>, node: Size) -> Bool {
  proved require @is_plain, node < graph.nodes.size

  claim terminates
  claim never panics
  claim result == holds(@checks, @checks.size - 1, graph, node)

  // A test can be as deep as its graph is large, which is too deep for recursion.
  outermost = @checks.size - 1
  var answers = Answers(), ruled_out = Answers()
  var trials: List<Trial> = [Trial { check: outermost, node }]
  spec var finished = List<(Size, Size)>()
  while trials.pop() is some(popped) {
    invariant @are_right(answers, graph) and @are_ruled_out(ruled_out, graph)
    invariant every trial in trials { @is_on_track(trial, graph) }

    invariant finished.all_distinct(key => key) and every key in finished {
      key.0 < @checks.size and key.1 < graph.nodes.size and answers.get(key.0, key.1) is not none
    }

    invariant are_pending(trials, answers)
    invariant if trials.first() is some(first) {
      first.check == outermost and first.node == node
    } else {
      answers.get(outermost, node) is not none
    }

    // Each pass finds a new answer, or else turns to an earlier check.
    decreases (@checks.size * graph.nodes.size - finished.size, trials.last()?.check else 0)

    proof pairs_are_few(finished, @checks.size, graph.nodes.size)
    var trial = popped
    match @advance(graph, answers, edit ruled_out, edit trial) {
      :answered(passes) => {
        answers.put(trial.check, trial.node, passes)
        spec finished = finished + [(trial.check, trial.node)]
      }
      :needs(part, target) => {
        trials.push(trial)
        trials.push(Trial { check: part, node: target })
      }
    }
  }

  answers.get(outermost, node) else panic("the first trial is the last to finish")
}

// Takes a trial as far as the answers so far allow. When a check with many parts rules out a move,
// it notes the target in `ruled_out`, so that other moves to that node needn't try the parts again.
fn Test.advance(
  self,
  graph: Graph<Tag, Label>,
  answers: Answers,
  edit ruled_out: Answers,
  edit trial: Trial,
) -> Progress {
  proved require @is_plain,
    @are_right(answers, graph),
    @are_ruled_out(ruled_out, graph),
    @is_on_track(trial, graph)

  claim terminates
  claim never panics
  claim trial.check == old trial.check and trial.node == old trial.node
  claim @is_on_track(trial, graph) and @are_ruled_out(ruled_out, graph)
  claim match result {
    :answered(passes) => passes == holds(@checks, trial.check, graph, trial.node)
    :needs(part, target) =>
      part < trial.check and target < graph.nodes.size and answers.get(part, target) is none
  }

  // Both kinds of check look for a move that settles them. For `some_move` it's one that passes all
  // of the parts, and for `every_move` it's one that fails them all.
  check = @checks[trial.check]
  sought = check is :some_move(_, _)
  match check {
    :has_tag(tag) => :answered(graph.nodes[trial.node].tag == tag)
    :some_move(label, _) | :every_move(label, _) => {
      moves = graph.nodes[trial.node].moves
      parts = @parts_to_try(trial.check)
      has_many_parts = parts.size > few_parts
      while trial.move < moves.size {
        invariant trial.check == old trial.check and trial.node == old trial.node
        invariant @is_on_track(trial, graph) and @are_ruled_out(ruled_out, graph)

        decreases (moves.size - trial.move, parts.size - trial.part, trial.guess)

        move = moves[trial.move]
        is_ruled_out =
          has_many_parts and trial.part == 0 and ruled_out.get(trial.check, move.to) == true
        if move.label == label
            and not is_ruled_out
            and not @accepts_tag(trial.check, graph, move.to) {
          if trial.part == parts.size { return :answered(sought) }
          tried = if trial.has_guess(parts.size) { trial.guess } else { trial.part }
          part = parts[tried]
          passes = answers.get(part, move.to)
            else @glance(part, graph, move.to)
            else return :needs(part, move.to)
          if passes == sought {
            if tried == trial.part { trial.part += 1 } else { trial.guess = 0 }
            continue
          }

          prove @cannot_settle(trial.check, graph, move.to)
          trial.guess = tried + 1
          if has_many_parts { ruled_out.put(trial.check, move.to, true) }
        }

        prove move.label != label or @cannot_settle(trial.check, graph, move.to)
        trial.move += 1
        trial.part = 0
      }

      :answered(not sought)
    }
    else => panic("the test is plain")
  }
}

const few_moves = 8

// Answers a check that has no parts, unless that means going through many moves. Such an answer is
// as quick to find again as to look up, and keeping them all could take quadratic memory.
fn Test.glance(self, at: Size, graph: Graph<Tag, Label>, node: Size) -> Bool? {
  proved require at < @checks.size, node < graph.nodes.size

  claim if result is some(passes) { passes == holds(@checks, at, graph, node) }

  moves = graph.nodes[node].moves
  match @checks[at] {
    :has_tag(tag) => graph.nodes[node].tag == tag
    :some_move(label, parts) | :every_move(label, parts) => {
      if not parts.is_empty() or moves.size > few_moves { return none }
      moves.any(move => move.label == label) == (@checks[at] is :some_move(_, _))
    }
    else => none
  }
}
