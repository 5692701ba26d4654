# Notes

## Open questions
None.

## Rules that must always hold
1. Nodes that are merged have the same tag, and can make the same labeled moves into the same
   groups. If I hide labels, they can match each other's waits and steps instead.
2. The smaller graph does what mine did: every node maps to a node with its tag and just its moves,
   and nothing else is there. If I hide labels, a group has its members' moves and no others, and a
   test that hides the same labels gives a node and its group the same answer.
3. No two groups that remain could be merged.
4. Any two nodes that are kept apart get a test, which the first passes and the second fails.
5. When I run a test on a node, the answer is what the test says. It remembers what it hides.
6. A long chain or a node with very many edges doesn't overflow the stack or stall the merging, and
   a test doesn't grow exponentially: it has at most two checks for each pair of groups. Long silent
   chains and rings, and large workflows with short silent runs, take seconds. A graph of up to
   200,000 nodes, with a few edges from each and a handful of labels, that comes down to a few dozen
   groups is minimized in seconds and under 1 GB, whatever I hide and in whatever order I add its
   edges. None of the slow shapes below covers such a graph, or a pipeline or two queues that can
   silently drop a job, or a long silent chain with few groups. Other graphs with hidden labels may
   cost what README.md's Speed section says as of 2027-01-07:
   - Where many nodes that stay apart can silently reach each other, the work may be quadratic for
     each label, and so cubic in a row of optional steps that each have their own.
   - A wide node beside a silent move may be quadratic, even if the runs are short.
   - Many long silent runs that each lose a choice only because the next does may be folded little.
7. A test's text says what its checks do, and no test that hides the same labels and looks fewer
   moves ahead would serve. A step or a wait counts as one move. On a chain where each step can be
   silently skipped, the text grows in step with that depth, for any two nodes in either order.
8. Every call comes to an end, and none panics.
9. A silent loop is never seen, but silently losing a choice is, and so is a change of tag.
10. When I rename a result's labels, each has its new name everywhere in the new result: in its
    graph, its hidden labels and its tests. The rules above then hold of my graph with its labels
    renamed in the same way.
11. The result that I renamed is left as it was, and so are the tests that it gave.
12. Renaming with an empty table changes no answer or text.
13. Renaming never hides a label that was seen. It fails just when it would have to, which is when a
    label in the hidden list and a seen label on an edge would end up with one name.

## Other rules
- There's no limit on a graph's size, or on a call's work or memory. Nodes that nothing leads to are
  kept like any others.
- Running a test may take quadratic time, and has no limit on its work.
- Groups are numbered in the order of their first members, so node 0 is always in group 0.
- A group's moves are in the order of its first member's, so a graph that's already minimal and has
  no repeated edges comes back unchanged.
- If labels are hidden, a group has the moves of all its members, by member and then in that
  member's order, without repeats or silent moves inside the group. Hidden moves into the same group
  are repeats, and the first keeps its label.
- The list of hidden labels may have repeats, or labels that no edge has. A test's text ends with a
  line that gives each of them once, in the caller's order, unless the list is empty.
- A caller's own check of waits that has no parts reads `can wait`, which every node passes, or
  `cannot wait`, which none does. With nothing hidden, a wait stays put and no step is hidden.
- A check that names a hidden label finds no step.
- A node counts as merged with itself, so `distinguish(a, a)` returns none.
- A test's text shows each tag and label as a JSON string, whatever its type. Values that print
  alike aren't numbered.
- There's no "not", "and" or "tag isn't" check.
- `Test.of` returns none if there are no checks, or if a check has a part that isn't before it.
- Renaming changes all labels at once, and no tags. A label that isn't in the table keeps its name,
  and an entry for a label that's neither on an edge nor in the hidden list does nothing.
- Renaming keeps the groups, their numbers and the order of their moves and of the hidden labels,
  unless labels end up sharing a name. It doesn't take much longer than minimizing did.
- Seen labels that end up sharing a name become one, and so do hidden ones. Groups that then behave
  alike are merged, and all are numbered again. A move or a hidden label that repeats an earlier one
  is dropped, and so is a silent move that now stays in its group. The rules on the order of moves
  take the old groups as the members.
