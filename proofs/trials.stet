// What stays true as the trials go on, which is why they give the answer that `holds` describes.

part of logic

spec fn Test.are_right(self, answers: Answers, graph: Graph<Tag, Label>) -> Bool {
  every at: Size {
    every node: Size {
      if answers.get(at, node) is some(passes) { passes == holds(@checks, at, graph, node) }
    }
  }
}

spec fn Test.are_ruled_out(self, ruled_out: Answers, graph: Graph<Tag, Label>) -> Bool {
  every at: Size {
    every node: Size {
      if ruled_out.get(at, node) == true { @cannot_settle(at, graph, node) }
    }
  }
}

// A move to this node fails a part of a `some_move`, or passes a part of an `every_move`.
spec fn Test.cannot_settle(self, at: Int, graph: Graph<Tag, Label>, node: Int) -> Bool {
  @checks.get(at) is some(check) and any part in check.parts() {
    holds(@checks, part, graph, node) != (check is :some_move(_, _))
  }
}

// None of the trials has an answer, and each is for an earlier check than those below it.
spec fn are_pending(trials: [Trial], answers: Answers) -> Bool {
  every at, trial in trials {
    answers.get(trial.check, trial.node) is none
      and every below in 0..at { trials[below].check > trial.check }
  }
}

// No move that the trial has left behind settles its check, and the move that it's at still might.
spec fn Test.is_on_track(self, trial: Trial, graph: Graph<Tag, Label>) -> Bool {
  if trial.check >= @checks.size or trial.node >= graph.nodes.size { return false }
  moves = graph.nodes[trial.node].moves
  sought = @checks[trial.check] is :some_move(_, _)
  match @checks[trial.check] {
    :has_tag(_) => true
    :some_move(label, _) | :every_move(label, _) => trial.move <= moves.size
      and trial.part <= @parts_to_try(trial.check).size
      and (every i in 0..trial.move {
        moves[i].label != label or @cannot_settle(trial.check, graph, moves[i].to)
      })
      and (trial.move == moves.size or every j in 0..trial.part {
        holds(@checks, @parts_to_try(trial.check)[j], graph, moves[trial.move].to) == sought
      })
    else => false
  }
}
