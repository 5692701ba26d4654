# Notes

## Open questions
- The spec gives no sizes. The package sets no limit, and aims at graphs of a few million edges.
- The spec doesn't say whether any label is silent. None is: every move counts, which is strong
  bisimulation.
- The spec names no start node, so nodes that nothing leads to are kept like any others.

## Rules that must always hold
1. Nodes that are merged have the same tag, and can make the same labeled moves into the same groups.
2. The smaller graph does what mine did: every node maps to a node with its tag and just its moves,
   and nothing else is there.
3. No two groups that remain could be merged.
4. Any two nodes that are kept apart get a test, which the first passes and the second fails.
5. When I run a test on a node, the answer is what the test says.
6. A long chain or a node with very many edges doesn't overflow the stack or stall the merging, and
   a test doesn't grow exponentially.
