// Builds a test that tells two nodes apart, by following the history of their splits backward.
//
// If two nodes parted in round r, one of them has a move that the other can't match by the blocks
// of round r - 1. The test asks about that move, and its parts tell where the move leads from where
// each of the other node's replies does. Those parted in an earlier round, so this ends with tags
// or with a move that has no reply.

import ./graphs { Graph, Move }
import ./history { History }
import ./interning { intern }
import ./logic { Check, Test }

// Two nodes that need a check, which the first is to pass and the second to fail.
pub data Pair { passer: Size, failer: Size }

// What a pair's check depends on. A check that looks r moves ahead has one answer for a whole block
// of round r, so it serves every pair that parted in that round into the same two blocks.
type Parting { round: Size, passer_block: Size, failer_block: Size }

// A check whose parts are still to be made, one for each of these pairs.
type Plan<Label: Key + Copy + Owned> { is_some: Bool, label: Label, pairs: List<Pair> }

type Task<Label: Key + Copy + Owned> = start(Pair) | finish(Parting, Plan<Label>)

// The two nodes have to be in different blocks.
pub fn explain<Tag: Key + Copy + Owned, Label: Key + Copy + Owned>(
  graph: Graph<Tag, Label>,
  history: History,
  outermost: Pair,
) -> Test<Tag, Label> {
  // Checks that come out the same are kept once, and are known by their positions in this set.
  var checks = Set<Check<Tag, Label>>(), made = Map<Parting, Size>()

  // There can be as many rounds as nodes, which is too deep for recursion.
  var tasks: List<Task<Label>> = [:start(outermost)]
  while tasks.pop() is some(task) {
    match task {
      :start(pair) => {
        parting = parting_of(history, pair)
        if made.has(parting) { continue }
        if parting.round == 0 {
          made[parting] = intern(edit checks, :has_tag(graph.nodes[pair.passer].tag))
          continue
        }

        plan = plan_for(graph, history, pair, parting.round - 1)
        tasks.push(:finish(parting, plan))
        for inner in reverse plan.pairs { tasks.push(:start(inner)) }
      }
      :finish(parting, plan) => {
        var parts: List<Size> = plan.pairs.map(inner => made[parting_of(history, inner)])
        parts.sort()
        parts.dedup()
        check: Check<Tag, Label> = if plan.is_some {
          :some_move(plan.label, parts)
        } else {
          :every_move(plan.label, parts)
        }

        made[parting] = intern(edit checks, check)
      }
    }
  }

  // The outermost check is deeper than all the others, so it's new, and comes last.
  Test.of(checks.into_list()) else panic("each check is made after its parts")
}

fn parting_of(history: History, pair: Pair) -> Parting {
  round = history.parting_round(pair.passer, pair.failer) else panic("the pair is in two blocks")
  Parting {
    round,
    passer_block: history.block_after(round, pair.passer),
    failer_block: history.block_after(round, pair.failer),
  }
}

// A node's moves as a round saw them. Each key leads to a block, and its value is one of the nodes
// there that the node can really move to.
type Options<Label: Key + Copy + Owned> = Map<Move<Label>, Size>

// A move that the other node can't match, and how many options that node has with the same label.
type Challenge<Label: Key + Copy + Owned> { label: Label, to: Size, reply_count: Int }

// Of the moves that the blocks of this round leave unmatched, this picks the one with the fewest
// replies, since each reply takes a part.
fn plan_for<Tag: Key + Copy + Owned, Label: Key + Copy + Owned>(
  graph: Graph<Tag, Label>,
  history: History,
  pair: Pair,
  round: Size,
) -> Plan<Label> {
  passers = options_after(history, round, graph.nodes[pair.passer].moves)
  failers = options_after(history, round, graph.nodes[pair.failer].moves)
  by_passer = best_challenge(passers, failers)
  by_failer = best_challenge(failers, passers)
  if by_passer is some(move)
      and not (by_failer is some(other) and other.reply_count < move.reply_count) {
    pairs = replies(failers, move.label).map(reply => Pair { passer: move.to, failer: reply })
    return Plan { is_some: true, label: move.label, pairs }
  }

  move = by_failer else panic("nodes only part over a move that one of them can't match")
  pairs = replies(passers, move.label).map(reply => Pair { passer: reply, failer: move.to })
  Plan { is_some: false, label: move.label, pairs }
}

fn options_after<Label: Key + Copy + Owned>(
  history: History,
  round: Size,
  moves: [Move<Label>],
) -> Options<Label> {
  var options = Options<Label>()
  for move in moves {
    _ = options.get_or_insert(
      Move { label: move.label, to: history.block_after(round, move.to) },
      move.to,
    )
  }

  options
}

fn best_challenge<Label: Key + Copy + Owned>(
  own: Options<Label>,
  others: Options<Label>,
) -> Challenge<Label>? {
  var reply_counts = Map<Label, Int>(), best: Challenge<Label>? = none
  for option, _ in others { reply_counts.increment(option.label) }
  for option, to in own {
    reply_count = reply_counts.get(option.label) else 0
    if others.has(option) or (best is some(rival) and rival.reply_count <= reply_count) { continue }
    best = Challenge { label: option.label, to, reply_count }
  }

  best
}

fn replies<Label: Key + Copy + Owned>(options: Options<Label>, label: Label) -> List<Size> {
  options.filter_map((option, to) => if option.label == label { some(to) } else { none })
}
