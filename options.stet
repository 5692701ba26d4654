// A node's moves as a round saw them, which is what two nodes are compared by.

import ./graphs { Graph, Move }
import ./history { History }

// For each label, the blocks that it leads to.
pub type Options<Label: Key + Copy + Owned> = Map<Label, Targets>

// Each key is a block, and its value is one of the nodes there that the move really leads to.
pub type Targets = Map<Size, Size>

// The options of nodes that have been compared with much narrower ones, by round and node.
pub type OptionCache<Label: Key + Copy + Owned> = Map<(Size, Size), Frozen<Options<Label>>>

// A node is wide beside another if it has this many times more moves.
const wide_ratio = 8

// A node's options, for comparing it with a rival. A wide node can have very many narrow rivals, so
// its options are kept. Any others cost little more than the rival's do, and would only fill
// memory.
pub fn options_of<Tag: Key + Copy + Owned, Label: Key + Copy + Owned>(
  edit cache: OptionCache<Label>,
  graph: Graph<Tag, Label>,
  history: History,
  round: Size,
  node: Size,
  rival: Size,
) -> Frozen<Options<Label>> {
  proved require history.is_valid(), history.block_of.size == graph.nodes.size
  proved require node < graph.nodes.size, rival < graph.nodes.size, is_sound(cache, graph, history)

  claim terminates
  claim never panics
  claim are_options(result.value, history, round, graph.nodes[node].moves)
  claim is_sound(cache, graph, history)

  if cache.get((round, node)) is some(known) { return known }
  moves = graph.nodes[node].moves
  options = Frozen.of(options_after(history, round, moves))
  if moves.size / wide_ratio > graph.nodes[rival].moves.size { cache[(round, node)] = options }
  options
}

fn options_after<Label: Key + Copy + Owned>(
  history: History,
  round: Size,
  moves: [Move<Label>],
) -> Options<Label> {
  proved require history.is_valid(), every move in moves { move.to < history.block_of.size }

  claim terminates
  claim never panics
  claim are_options(result, history, round, moves)

  var options = Options<Label>()
  for done, move in moves {
    invariant are_options(options, history, round, moves[..done])

    edit targets = options.get_or_insert(move.label, Targets())
    _ = targets.get_or_insert(history.block_after(round, move.to), move.to)
  }

  options
}

// A move that the other node can't match, and how many options that node has with the same label.
pub data Challenge<Label: Key + Copy + Owned> { label: Label, to: Size, reply_count: Size }

// Picks the unmatched option with the fewest replies. Each search ends at the first thing that the
// other node lacks, so the time depends only on the narrower of the two.
pub fn best_challenge<Label: Key + Copy + Owned>(
  own: Options<Label>,
  others: Options<Label>,
) -> Challenge<Label>? {
  claim terminates
  claim never panics
  claim (result is none) == are_covered(own, others)
  claim if result is some(move) {
    own.get(move.label) is some(targets)
      and any block, to in targets { to == move.to and not leads_to(others, move.label, block) }
  }

  var best: Challenge<Label>? = none
  for label, targets in own {
    reply_count = others.get(label)?.size else 0
    if best is some(rival) and rival.reply_count <= reply_count { continue }
    to = unmatched(targets, others, label) else continue
    best = Challenge { label, to, reply_count }
    if reply_count == 0 { break }
  }

  best
}

fn unmatched<Label: Key + Copy + Owned>(
  targets: Targets,
  others: Options<Label>,
  label: Label,
) -> Size? {
  claim (result is none) == every block, _ in targets { leads_to(others, label, block) }
  claim if result is some(found) {
    any block, to in targets { to == found and not leads_to(others, label, block) }
  }

  for block, to in targets {
    if not leads_to(others, label, block) { return to }
  }

  none
}

fn leads_to<Label: Key + Copy + Owned>(options: Options<Label>, label: Label, block: Size) -> Bool {
  options.get(label) is some(targets) and targets.has(block)
}

// A node from each block that the label leads to.
pub fn replies<Label: Key + Copy + Owned>(options: Options<Label>, label: Label) -> List<Size> {
  targets = options.get(label) else return []
  targets.values()
}

// Each option is one of the moves, and each move has an option.
pub spec fn are_options<Label: Key + Copy + Owned>(
  options: Options<Label>,
  history: History,
  round: Int,
  moves: [Move<Label>],
) -> Bool {
  (every label, targets in options {
    every block, to in targets {
      to < history.block_of.size
        and block == history.block_in(round, to)
        and any move in moves { move.label == label and move.to == to }
    }
  })
    and every move in moves {
      options.get(move.label) is some(targets)
        and any block, _ in targets { block == history.block_in(round, move.to) }
    }
}

// The other node can match each of these options.
pub spec fn are_covered<Label: Key + Copy + Owned>(
  own: Options<Label>,
  others: Options<Label>,
) -> Bool {
  every label, targets in own {
    every block, _ in targets { leads_to(others, label, block) }
  }
}

pub spec fn is_sound<Tag: Key + Copy + Owned, Label: Key + Copy + Owned>(
  cache: OptionCache<Label>,
  graph: Graph<Tag, Label>,
  history: History,
) -> Bool {
  every key, options in cache {
    graph.nodes.get(key.1) is some(node) and are_options(options.value, history, key.0, node.moves)
  }
}
