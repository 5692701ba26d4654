// Shrinks a labeled directed graph by merging the nodes that no sequence of moves can tell apart,
// and explains the difference between any two that it keeps separate.

pub module

part proofs/bisim

import ./explaining { Pair, explain }
import ./folding { fold, is_folded, mirror_keeps_actions, mirrors_hiding }
import ./graphs
import ./history { History }
import ./likeness { are_alike_hiding, are_bisimilar, behave_alike }
import ./likeness_laws {
  hiding_mirror_keeps_likeness, hiding_nothing_is_bisimulation, hiding_nothing_keeps_likeness,
  saturation_keeps_likeness,
}
import ./logic
import ./numbering { is_numbered_in_order, is_numbering, join_mappings, numberings_join }
import ./observations {
  Observation, folding_mirrors, groups_behave_alike, has_distinct_groups, lists_actions,
  merge_actions,
}
import ./observing { observe }
import ./quotient { keeps_move_order, merge, mirrors }
import ./refinement { refine }
import ./renaming {
  are_new_names, clashes, first_clash, hides_same_moves, is_action_renaming, is_first_clash,
  is_one_to_one, is_renaming, keeps_labels_apart, mirrors_join, name_after, new_action, new_name,
  relabel, renaming_keeps_action_history, renaming_keeps_history, renaming_keeps_mirror,
  renaming_keeps_saturation,
}
import ./rewording { explain_hiding }
import ./saturation { is_saturation }
import ./steps { Action, Hiding, are_listed_once, same_labels_lead_alike }

pub type Graph<Tag: Key + Copy + Owned, Label: Key + Copy + Owned> = graphs.Graph<Tag, Label>
pub type Node<Tag: Key + Copy + Owned, Label: Key + Copy + Owned> = graphs.Node<Tag, Label>
pub type Move<Label: Key + Copy + Owned> = graphs.Move<Label>
pub type UnknownNode = graphs.UnknownNode
pub type Test<Tag: Key + Copy + Owned, Label: Key + Copy + Owned> = logic.Test<Tag, Label>
pub type Check<Tag: Key + Copy + Owned, Label: Key + Copy + Owned> = logic.Check<Tag, Label>

// A renaming would have given this hidden label and a seen one the same name. It's the old name.
pub data NameClash<Label: Key + Copy + Owned> { hidden: Label }

NameClash<Label: Key + Copy + Owned + Shown> is Shown {
  fn text(self) -> Text {
    "the hidden label {@hidden} would share a name with one that's seen"
  }
}

// The smallest graph that behaves as another does, and the mapping into it.
pub type Minimized<Tag: Key + Copy + Owned, Label: Key + Copy + Owned> {
  // It has a node for each group of nodes that behave alike, in the order of their first members.
  pub readonly graph: Graph<Tag, Label>,
  // The group of each of the original graph's nodes.
  pub readonly group_of: List<Size>,
  // The labels that were hidden, each once and in the order that they were given.
  pub readonly hidden: List<Label>,
  // Each group's waits and steps, if any labels were hidden.
  actions: Graph<Tag, Action<Label>>?,
  // How the groups were split from each other.
  history: History,
}
  claim every group in @group_of { group < @graph.nodes.size }
  claim @history.block_of.all_distinct(block => block)
  claim if @actions is some(actions) {
    @history.describes(actions) and is_saturation(actions, @graph, @hidden)
  } else {
    @history.describes(@graph) and @hidden.is_empty()
  }

// Merges the nodes that no sequence of moves can tell apart, in O(m log n) time for n nodes and m
// edges. If labels are hidden, it's waits and steps that tell nodes apart, and the time also
// depends on how many of those the groups have.
pub fn minimize<Tag: Key + Copy + Owned, Label: Key + Copy + Owned>(
  graph: Graph<Tag, Label>,
  hiding: [Label] = [],
) -> Minimized<Tag, Label> {
  claim terminates
  claim never panics
  claim are_listed_once(result.hidden, hiding)
  claim mirrors_hiding(result.graph, graph, result.hidden, result.group_of)
  claim every group in 0..result.graph.nodes.size { result.group_of.has(group) }
  claim every group in result.graph.nodes { group.moves.all_distinct(move => move) }
  claim is_numbered_in_order(result.group_of)
  claim every a, first in result.group_of {
    every b, second in result.group_of {
      (first == second) == behave_alike(graph, result.hidden, a, b)
    }
  }

  claim if not hiding.is_empty() {
    is_folded(result.graph, graph, result.hidden, result.group_of)
  }

  claim if hiding.is_empty() {
    mirrors(result.graph, graph, result.group_of)
      and keeps_move_order(result.graph, graph, result.group_of)
      and every a, first in result.group_of {
        every b, second in result.group_of { (first == second) == are_bisimilar(graph, a, b) }
      }
  }

  if hiding.is_empty() {
    merged = merge(graph, refine(graph))
    hidden = List<Label>()
    proof mirror_keeps_actions(merged.graph, graph, hidden, merged.group_of)
    proof hiding_nothing_is_bisimulation(graph, hidden)
    return Minimized {
      graph: merged.graph,
      group_of: merged.group_of,
      hidden,
      actions: none,
      history: merged.history,
    }
  }

  hidden = Hiding.of(hiding)
  fold_groups(graph, hidden, observe(graph, hidden))
}

// Makes the result, once it's known which nodes behave alike with these labels hidden.
fn fold_groups<Tag: Key + Copy + Owned, Label: Key + Copy + Owned>(
  graph: Graph<Tag, Label>,
  hidden: Hiding<Label>,
  take seen: Observation<Tag, Label>,
) -> Minimized<Tag, Label> {
  proved require has_distinct_groups(seen),
    lists_actions(seen.graph, graph, hidden.labels, seen.group_of)

  claim terminates
  claim never panics
  claim result.hidden == hidden.labels and is_numbering(result.group_of, result.graph.nodes.size)
  claim mirrors_hiding(result.graph, graph, result.hidden, result.group_of)
  claim is_folded(result.graph, graph, result.hidden, result.group_of)
  claim every a, first in result.group_of {
    every b, second in result.group_of {
      (first == second) == behave_alike(graph, result.hidden, a, b)
    }
  }

  tags = seen.graph.nodes.map(group => group.tag)
  small = fold(graph, hidden, seen.group_of, tags, kept: :all)
  proof folding_mirrors(small, seen, graph, hidden.labels)
  proof groups_behave_alike(small, seen, graph, hidden.labels)
  Minimized {
    graph: small,
    group_of: seen.group_of,
    hidden: hidden.labels,
    actions: seen.graph,
    history: seen.history,
  }
}

// The original nodes in each group, in order.
pub fn Minimized.groups(self) -> List<List<Size>> {
  claim terminates
  claim never panics
  claim result.size == @graph.nodes.size
  claim every group, members in result {
    every node: Size { members.has(node) == (@group_of.get(node) == group) }
  }

  claim every members in result {
    every at in 1..members.size { members[at - 1] < members[at] }
  }

  var groups = List.filled(@graph.nodes.size, List<Size>())
  for node, group in @group_of { groups[group].push(node) }
  groups
}

// Returns a test that the first of two original nodes passes and the second fails, or none if they
// were merged. It hides the same labels, and no such test that tells them apart is nested less
// deeply.
pub fn Minimized.distinguish(self, passer: Int, failer: Int) -> Test<Tag, Label>?
    fails UnknownNode {
  claim terminates
  claim never panics
  claim succeeds == (0 <= passer < @group_of.size and 0 <= failer < @group_of.size)
  claim if succeeds { (result is none) == (@group_of[passer] == @group_of[failer]) }
  claim if succeeds and result is some(test) { are_listed_once(test.hidden(), @hidden) }
  claim if succeeds and result is some(test) {
    test.is_true_of(@graph, @group_of[passer]) and not test.is_true_of(@graph, @group_of[failer])
  }

  claim if succeeds and result is some(test) {
    every depth: Size {
      are_alike_hiding(@graph, @hidden, depth, @group_of[passer], @group_of[failer])
        or test.is_within(depth)
    }
  }

  // It has at most two checks for each pair of groups.
  claim if succeeds and result is some(test) {
    test.checks.size <= @graph.nodes.size * (@graph.nodes.size - 1)
  }

  pair = Pair {
    passer: @group_of.get(passer) else fail UnknownNode { node: passer },
    failer: @group_of.get(failer) else fail UnknownNode { node: failer },
  }

  if pair.passer == pair.failer { return none }
  proof history_shows_likeness(self)
  actions = @actions else return explain(@graph, @history, pair)
  explain_hiding<Tag, Label>(actions, @history, @hidden, pair, proof_only(@graph))
}

// Returns the result for the original graph with its labels renamed, all at once. The table gives
// old names new ones, and other labels keep theirs. Labels that end up with the same name become
// one label, and groups that then behave alike are merged. It fails if one of those labels is
// hidden and another is seen on an edge.
pub fn Minimized.renamed(self, names: Map<Label, Label>) -> Minimized<Tag, Label>
    fails NameClash<Label> {
  claim terminates
  claim never panics
  claim fails == any label in @hidden { clashes(label, names, @graph, @hidden) }
  claim if fails NameClash { hidden: label } { is_first_clash(label, names, @graph, @hidden) }
  claim if succeeds { are_new_names(result.hidden, @hidden, names) }
  claim if succeeds { hides_same_moves(result.hidden, @graph, @hidden, names) }
  claim if succeeds {
    @carries_over_to(result.graph, result.hidden, result.group_of, names)
  }

  claim if names.is_empty() { succeeds and identical(result, self) }
  claim if is_one_to_one(names, @graph, @hidden) {
    succeeds
      and is_renaming(result.graph, @graph, names)
      and result.group_of == @group_of
      and result.hidden == @hidden.map(label => name_after(names, label))
  }

  claim if succeeds and is_numbering(@group_of, @graph.nodes.size) {
    is_numbering(result.group_of, result.graph.nodes.size)
  }

  if first_clash(names, @graph, @hidden) is some(label) { fail NameClash { hidden: label } }

  // Each move is as silent as it was, so the waits and steps needn't be found again.
  graph = relabel(@graph, label => new_name(names, label))
  hidden = @hidden.map(label => new_name(names, label))
  actions = @actions.map(actions => relabel(actions, action => new_action(names, action)))
  proof renaming_keeps_fields(self, names, graph, hidden, actions)

  // If the labels stay apart, so do the groups. Merging again could explain them with other tests.
  if keeps_labels_apart(names, @graph, @hidden) {
    proof renaming_carries_over(self, names, graph, hidden)
    return Minimized { ..self, graph, hidden, actions }
  }

  // Some labels now share a name, so some groups may behave alike.
  merged = merge_again(graph, hidden, actions)
  group_of = join_mappings(@group_of, merged.group_of)
  proof merging_carries_over(self, names, graph, merged, group_of)
  Minimized { ..merged, group_of }
}

// Minimizes a result's graph, whose waits and steps are already listed if any labels are hidden.
fn merge_again<Tag: Key + Copy + Owned, Label: Key + Copy + Owned>(
  graph: Graph<Tag, Label>,
  hidden: [Label],
  actions: Graph<Tag, Action<Label>>?,
) -> Minimized<Tag, Label> {
  proved require if actions is some(listed) {
    is_saturation(listed, graph, hidden)
  } else {
    hidden.is_empty()
  }

  claim terminates
  claim never panics
  claim are_listed_once(result.hidden, hidden)
  claim is_numbering(result.group_of, result.graph.nodes.size)
  claim mirrors_hiding(result.graph, graph, result.hidden, result.group_of)

  listed = actions else return minimize(graph)
  hiding = Hiding.of(hidden)
  proof same_labels_lead_alike(graph, hidden, hiding.labels)
  seen = merge_actions<Tag, Label>(listed, proof_only(graph), proof_only(hiding))
  fold_groups(graph, hiding, seen)
}

// Whichever graph this result is for, the smaller graph, hidden labels and mapping that are given
// are for that graph with its labels renamed.
spec fn Minimized.carries_over_to(
  self,
  small: Graph<Tag, Label>,
  hidden: [Label],
  group_of: [Size],
  names: Map<Label, Label>,
) -> Bool {
  every original: Graph<Tag, Label> {
    every renamed: Graph<Tag, Label> {
      if mirrors_hiding(@graph, original, @hidden, @group_of)
          and is_renaming(renamed, original, names) {
        mirrors_hiding(small, renamed, hidden, group_of)
      }
    }
  }
}
