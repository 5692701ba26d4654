# Notes

## Open questions
None.

## Rules that must always hold
1. **Merging.** Nodes are merged just when they have the same tag and can make the same labeled
   moves into the same groups, so no two groups that remain could be merged. The smaller graph has
   its members' tags and moves, and nothing else. If I hide labels, it's waits and steps that have
   to match: a silent loop is never seen, but silently losing a choice is, and so is a change of
   tag. A test that hides the same labels gives a node and its group the same answer.
2. **Explaining.** Any two nodes that are kept apart get a test, which the first passes and the
   second fails. No test that hides the same labels and looks fewer moves ahead would serve, where a
   step or a wait counts as one move. It has at most two checks for each pair of groups. On a chain
   where each step can be silently skipped, its text grows in step with its depth.
3. **Tests.** A test remembers what it hides. Its text says what its checks do, and when I run it on
   a node, the answer is what the text says.
4. **Renaming.** Each label has its new name everywhere in the new result, and all of these rules
   then hold of my graph with its labels renamed in the same way. The old result and its tests are
   left as they were, and an empty table changes no answer or text. Renaming never hides a label
   that was seen. It fails just when it would have to, which is when a label in the hidden list and
   a seen label on an edge would end up with one name.
5. **Ending.** Every call comes to an end, and none panics or overflows the stack.
6. **Size.** A long chain or a node with very many edges doesn't stall the merging. Long silent
   chains and rings, and large workflows with short silent runs, take seconds. A graph of up to
   200,000 nodes, with a few edges from each and a handful of labels, that comes down to a few dozen
   groups is minimized in seconds and under 1 GB, whatever I hide and however I order its edges.

   I accept three slow shapes with labels hidden. They never excuse such a graph, a long silent
   chain with few groups, or a pipeline or two queues that can silently drop a job.
   - Many nodes that stay apart and can silently reach each other may take quadratic work for each
     label, and so cubic work in a row of optional steps that each have their own.
   - A wide node beside a silent move may take quadratic work, even if the runs are short.
   - Many long silent runs that each lose a choice only because the next does may be folded little.

## Other rules
- Nodes that nothing leads to are kept like any others.
- A node counts as merged with itself, so `distinguish(a, a)` returns none.
- With labels hidden, a group has the moves of all its members, by member and then in that member's
  order, without repeats or silent moves inside the group. Hidden moves into the same group are
  repeats, and the first keeps its label.
- The list of hidden labels may have repeats, or labels that no edge has, and an empty one hides
  nothing. Otherwise a test's text ends with a line that gives each of them once.
- A test's text shows each tag and label as a JSON string, whatever its type.
- A check that names a hidden label finds no step.
- A caller's own check of waits that has no parts reads `can wait`, which every node passes, or
  `cannot wait`, which none does. With nothing hidden, a wait stays put and no step is hidden.
- `Test.of` returns none if there are no checks, or if a check has a part that isn't before it.
- Renaming changes all labels at once, and no tags, so any two labels can swap names. An entry for a
  label that's neither on an edge nor in the hidden list does nothing.
- When labels come to share a name, a hidden label that repeats an earlier one is dropped, and the
  rules on the order of moves take the old groups as the members.
