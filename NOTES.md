# Notes

## Open questions
- The spec gives no sizes. The package sets no limit, and aims at graphs of a few million edges.
- The spec doesn't say whether any label is silent. None is: every move counts, which is strong
  bisimulation.
- The spec names no start node, so nodes that nothing leads to are kept like any others.
- The spec doesn't say how quickly a test has to be built or run. Running one can take quadratic
  time, which is 20 s for some graphs of 50,000 edges (README.md, Speed). Is that acceptable?
  `is_passed_by` could take a limit on its work, and fail when it's reached.
- May `Check` get more cases? With "the tag isn't X", "and" and "not", tests for wide nodes and
  dense layers could be much smaller. That would break callers that match on a `Check`, and change
  the texts, so there are none.
- Should a test's text tell apart two values that print alike? It doesn't, so with a `Shown` that
  leaves out an id, `can "build"` can read as true of both nodes. The checks still tell them apart.
  The text could number such values, as in `"build" (2)`.

## Rules that must always hold
1. Nodes that are merged have the same tag, and can make the same labeled moves into the same groups.
2. The smaller graph does what mine did: every node maps to a node with its tag and just its moves,
   and nothing else is there.
3. No two groups that remain could be merged.
4. Any two nodes that are kept apart get a test, which the first passes and the second fails.
5. When I run a test on a node, the answer is what the test says.
6. A long chain or a node with very many edges doesn't overflow the stack or stall the merging, and
   a test doesn't grow exponentially: it has at most two checks for each pair of groups.
7. A test's text says what its checks do, and no test that looks fewer moves ahead would serve.
8. Every call comes to an end, and none panics.

## Other rules
- Groups are numbered in the order of their first members, so node 0 is always in group 0.
- A group's moves are in the order of its first member's, so a graph that's already minimal and has
  no repeated edges comes back unchanged.
- A node counts as merged with itself, so `distinguish(a, a)` returns none.
- A test's text shows each tag and label as a JSON string, whatever its type.
- `Test.of` returns none if there are no checks, or if a check has a part that isn't before it.
