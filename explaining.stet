// Builds a test that tells two nodes apart, by following the history of their splits backward.
//
// If two nodes parted in round r, one of them has a move that the other can't match by the blocks
// of round r - 1. The test asks about that move, and its parts tell where the move leads from where
// each of the other node's replies does. Those parted in an earlier round, so this ends with tags
// or with a move that has no reply.

part proofs/explaining, proofs/scheduling

import ./graphs { Graph }
import ./history { History }
import ./interning { intern }
import ./likeness { are_alike }
import ./logic { Check, Test, holds, looks_within, plain_checks_hold }
import ./narrowing { WaitCache, are_waits, is_between, needed_replies, only_loses_choices }
import ./options {
  OptionCache, Options, are_covered, are_options, best_challenge, is_sound, options_of, replies,
}

// Two nodes that need a check, which the first is to pass and the second to fail.
pub data Pair { passer: Size, failer: Size }

// What a pair's check depends on. A check that looks r moves ahead has one answer for a whole block
// of round r, so it serves every pair that parted in that round into the same two blocks.
type Parting { round: Size, passer_block: Size, failer_block: Size }

// A check whose parts are still to be made, one for each of these pairs.
type Plan<Label: Key + Copy + Owned> { is_some: Bool, label: Label, pairs: List<Pair> }

type Task<Label: Key + Copy + Owned> = start(Pair) | finish(Parting, Plan<Label>)

// The two nodes have to be in different blocks. If the graph's moves are another's waits and steps,
// `wait` is the label of the waits.
pub fn explain<Tag: Key + Copy + Owned, Label: Key + Copy + Owned>(
  graph: Graph<Tag, Label>,
  history: History,
  outermost: Pair,
  wait: Label? = none,
) -> Test<Tag, Label> {
  proved require history.describes(graph),
    outermost.is_apart(history),
    only_loses_choices(graph, wait)

  claim terminates
  claim never panics
  claim result.hidden().is_empty() and every check in result.checks { check.is_plain() }
  claim result.checks.size <= pair_count(graph.nodes.size)
  claim result.is_true_of(graph, outermost.passer)
    and not result.is_true_of(graph, outermost.failer)
  claim every depth: Size {
    history.are_together(depth, outermost.passer, outermost.failer) or result.is_within(depth)
  }

  // There can be as many rounds as nodes, which is too deep for recursion.
  var draft = Draft<Tag, Label> { checks: Set(), made: Map() }
  var tasks: List<Task<Label>> = [:start(outermost)]
  var cache = OptionCache<Label>()
  var waits = WaitCache()
  spec var opened = List<Pair>()
  while tasks.pop() is some(task) {
    invariant draft.is_right(graph, history) and draft.is_shallow()
    invariant every check in draft.checks.keys() { check.is_plain() }
    invariant is_sound(cache, graph, history) and are_waits(waits, graph)
    invariant every queued in tasks {
      if queued is :finish(parting, plan) { plan.suits(parting, graph, history) }
    }

    invariant is_orderly(tasks, draft.made, history)
      and is_due(outermost, tasks, 0, draft.made, history)
    invariant are_opened(opened, tasks, draft.made, history)
    invariant draft.checks.size + tasks.count(queued => queued is :finish(_, _)) <= opened.size
    decreases (pair_count(graph.nodes.size) - opened.size, tasks.size)

    spec rest = tasks
    spec earlier = opened
    proof opened_are_few(opened, history)
    (parting, check) = match task {
      :start(pair) => {
        started = parting_of(history, pair)
        if draft.made.has(started) {
          proof retiring_is_orderly(
            rest, task, started, draft.made, draft.made, opened, history, outermost,
          )
          continue
        }

        proof is_opened_once(rest, task, pair, started, draft.made, opened, history)
        spec opened = opened + [pair]
        if started.round > 0 {
          proof parting_has_challenge(graph, history, pair, started)
          plan = plan_for(edit cache, edit waits, graph, wait, history, pair, started.round - 1)
          proof plan_serves_blocks(graph, history, pair, started, plan)
          schedule(edit tasks, started, plan)
          proof planning_is_orderly(
            rest, tasks, pair, started, plan, draft.made, earlier, history, outermost,
          )
          continue
        }

        (started, Check<Tag, Label>.has_tag(graph.nodes[pair.passer].tag))
      }
      :finish(finished, plan) => {
        proof parts_are_made(rest, finished, plan, draft.made, history)
        (finished, draft.carry_out(plan, history, proof_only(finished), proof_only(graph)))
      }
    }

    spec before = draft
    at = intern(edit draft.checks, check)
    draft.made[parting] = at
    proof adding_keeps_right(before, draft, parting, check, at, graph, history)
    proof adding_keeps_shallow(before, draft, parting, check, at)
    proof retiring_is_orderly(
      rest, task, parting, before.made, draft.made, earlier, history, outermost,
    )
  }

  proof opened_are_few(opened, history)

  // A test ends with its outermost check.
  last = draft.made[parting_of(history, outermost)]
  var checks = draft.checks.keys()
  checks.truncate(last + 1)
  proof later_checks_are_ignored(checks, draft.checks.keys(), last, graph)
  proof later_checks_keep_depths(checks, draft.checks.keys(), last)
  test = Test.of(checks) else panic("each check is made after its parts")
  proof plain_checks_hold(test.checks, graph, test.hidden(), last)
  test
}

// The tasks are a stack, so the plan is finished after its pairs, which are started in order.
fn schedule<Label: Key + Copy + Owned>(
  edit tasks: List<Task<Label>>,
  parting: Parting,
  plan: Plan<Label>,
) {
  claim is_scheduled(tasks, old tasks, parting, plan)
  claim tasks.count(task => task is :finish(_, _))
    == (old tasks).count(task => task is :finish(_, _)) + 1

  tasks.push(:finish(parting, plan))
  for pair in reverse plan.pairs { tasks.push(:start(pair)) }
}

// The checks so far. Those that come out the same are kept once, and are known by their positions.
type Draft<Tag: Key + Copy + Owned, Label: Key + Copy + Owned> {
  checks: Set<Check<Tag, Label>>,
  made: Map<Parting, Size>,
}

// Makes a plan's check, once its pairs have theirs.
fn Draft.carry_out(
  self,
  plan: Plan<Label>,
  history: History,
  parting: ProofOnly<Parting>,
  graph: ProofOnly<Graph<Tag, Label>>,
) -> Check<Tag, Label> {
  proved require history.describes(graph),
    @is_right(graph, history),
    @is_shallow(),
    plan.suits(parting, graph, history)
  proved require every pair in plan.pairs {
    pair.is_apart(history) and is_made(pair, @made, history)
  }

  claim terminates
  claim never panics
  claim result.is_plain()
  claim can_add(@checks.keys(), result, parting, graph, history)
  claim stays_within(@checks.keys(), result, parting.round)

  var parts = List<Size>()
  for done, pair in plan.pairs {
    invariant are_parts_for(
      parts,
      plan.pairs[..done],
      @checks.keys(),
      parting.round - 1,
      graph,
      history,
    )

    invariant every part in parts { is_as_shallow_as(@checks.keys(), part, parting.round - 1) }

    inner = parting_of(history, pair)
    part = @made[inner]
    proof part_serves_later_blocks(
      graph,
      history,
      @checks.keys(),
      part,
      pair,
      inner,
      parting.round - 1,
    )
    parts.push(part)
  }

  // With its parts in order, a check is more likely to be the same as another.
  distinct = Set.of(parts).keys().sorted()
  prove are_parts_for(distinct, plan.pairs, @checks.keys(), parting.round - 1, graph, history)
  if plan.is_some { :some_move(plan.label, distinct) } else { :every_move(plan.label, distinct) }
}

fn parting_of(history: History, pair: Pair) -> Parting {
  proved require history.is_valid(), pair.is_apart(history)

  claim terminates
  claim never panics
  claim is_parting(result, pair, history)
  claim every parting: Parting { is_parting(parting, pair, history) == (parting == result) }

  round = history.parting_round(pair.passer, pair.failer) else panic("the pair is in two blocks")
  Parting {
    round,
    passer_block: history.block_after(round, pair.passer),
    failer_block: history.block_after(round, pair.failer),
  }
}

// Of the moves that the blocks of this round leave unmatched, this picks the one with the fewest
// replies, since a reply usually takes a part.
fn plan_for<Tag: Key + Copy + Owned, Label: Key + Copy + Owned>(
  edit cache: OptionCache<Label>,
  edit waits: WaitCache,
  graph: Graph<Tag, Label>,
  wait: Label?,
  history: History,
  pair: Pair,
  round: Size,
) -> Plan<Label> {
  proved require history.is_valid(),
    history.block_of.size == graph.nodes.size,
    is_sound(cache, graph, history),
    pair.is_apart(history)
  proved require only_loses_choices(graph, wait), are_waits(waits, graph)
  proved require can_challenge(graph, history, round, pair.passer, pair.failer)
    or can_challenge(graph, history, round, pair.failer, pair.passer)

  claim terminates
  claim never panics
  claim is_sound(cache, graph, history) and are_waits(waits, graph)
  claim result.pairs.all(
    inner => inner.is_apart(history) and not history.are_together(round, inner.passer, inner.failer)
  )
  claim result.lets_pass(graph, history, round, pair.passer)
    and result.makes_fail(graph, history, round, pair.failer)

  passers = options_of(edit cache, graph, history, round, pair.passer, rival: pair.failer)
  failers = options_of(edit cache, graph, history, round, pair.failer, rival: pair.passer)
  by_passer = best_challenge(passers.value, failers.value)
  by_failer = best_challenge(failers.value, passers.value)
  proof challenge_is_found(
    graph, history, round, pair.passer, pair.failer, passers.value, failers.value,
  )
  proof challenge_is_found(
    graph, history, round, pair.failer, pair.passer, failers.value, passers.value,
  )
  if by_passer is some(move)
      and not (by_failer is some(other) and other.reply_count < move.reply_count) {
    offered = replies(failers.value, move.label)
    needed = needed_replies(edit waits, graph, wait, move.to, offered)
    pairs = needed.map(reply => Pair { passer: move.to, failer: reply })
    plan = Plan { is_some: true, label: move.label, pairs }
    proof plan_is_right(graph, history, round, pair, plan, move.to, offered, needed)
    return plan
  }

  move = by_failer else panic("nodes only part over a move that one of them can't match")
  offered = replies(passers.value, move.label)
  needed = needed_replies(edit waits, graph, wait, move.to, offered)
  pairs = needed.map(reply => Pair { passer: reply, failer: move.to })
  plan = Plan { is_some: false, label: move.label, pairs }
  proof plan_is_right(graph, history, round, pair, plan, move.to, offered, needed)
  plan
}
