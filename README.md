# bisim
Shrinks a labeled directed graph by merging the nodes that no sequence of moves can tell apart, and
explains the difference between any two that it keeps separate.

You give each node a *tag* and each edge a *label*. Two nodes behave alike if they have the same tag
and each can match every move of the other, into nodes that behave alike in turn. That relation is
called bisimulation. It's stricter than having the same sequences of labels, since it also sees when
a choice is made.

## Using it
Add this folder to your project with `stet add DIR local/bisim`.

```stet
import local/bisim { Graph, minimize }

fn main() {
  // Node 0 takes a coin and offers two drinks. Node 3 picks the drink itself as it takes the coin.
  machines = Graph<Text, Text>.of(["idle", "paid", "done", "idle", "paid", "paid", "done"], [
    (0, "coin", 1), (1, "tea", 2), (1, "coffee", 2),
    (3, "coin", 4), (3, "coin", 5), (4, "tea", 6), (5, "coffee", 6),
  ])

  minimized = minimize(machines)
  Console.print("{minimized.group_of}")  // [0, 1, 2, 3, 4, 5, 2]

  if minimized.distinguish(0, 3) is some(test) {
    Console.print("{test}")  // after every "coin" (can "coffee")
    Console.print("{test.is_passed_by(machines, 0)}")  // true
    Console.print("{test.is_passed_by(machines, 3)}")  // false
  }
}
```
demo/main.stet is a longer example, which builds a workflow step by step and keeps the steps' names.

| Call | What it does |
|-|-|
| `Graph<Tag, Label>.new()` | Makes an empty graph. Tags and labels can be anything that can be a Map's key, such as texts, integers, or your own variants and records. |
| `graph.add_node(tag)` | Adds a node and returns its number, counting from 0. |
| `graph.add_edge(from, label, to)` | Adds an edge. Loops and repeated edges are allowed. |
| `Graph.of(tags, edges)`, `Graph.of_nodes(nodes)` | Make a whole graph at once. |
| `graph.nodes`, `graph.edge_count()` | Each node's `tag` and `moves`, and the number of edges. A move has a `label` and a `to`. |
| `minimize(graph)` | Returns the smaller `graph`, and `group_of`, which maps each original node into it. |
| `minimized.groups()` | Lists the original nodes in each group. |
| `minimized.distinguish(a, b)` | Returns a test that original node `a` passes and `b` fails, or none if they were merged. |
| `test.is_passed_by(graph, node)` | Runs a test on a node of any graph. |
| `test.checks`, `Test.of(checks)` | Take a test apart, and make one of your own. |

A call that's given a number which isn't a node fails with `UnknownNode`. To compare two graphs, put
both in one, as the example does.

## Reading a test
| Text | A node passes if |
|-|-|
| `tag is "idle"` | it has that tag |
| `can "tea"` | it has a move with that label |
| `cannot "tea"` | it has none |
| `after some "coin" (A and B)` | one of its moves with that label leads to a node that passes both A and B |
| `after every "coin" (A or B)` | each such move leads to a node that passes A or B, or there's no such move |

A nested part that's needed twice is written as `#1`, and spelled out on a later line that starts
`where #1 is:`. A test looks as few moves ahead as any could, but it may not be the shortest.

To print a test, its tags and labels have to be `Shown`. Give different values different texts, or a
test such as `can "build"` may seem to be true of both nodes.

## What's proved
- Each node's group has the node's tag, and has a move just where the node has one into a group. So
  merged nodes have the same tag and the same moves into the same groups. Every group has a member,
  and none has an edge twice.
- Two nodes are merged exactly when no sequence of moves tells them apart. No other way of merging
  that keeps tags and moves can join two nodes that this one keeps separate.
- Any two nodes that are kept separate get a test, which the first passes and the second fails when
  it's run on the original graph.
- That test looks as few moves ahead as any other test that tells the two nodes apart, and it has at
  most two checks for each pair of groups.
- Every test gives a node and its group the same answer.
- `is_passed_by` answers as the table above says, for the test's `checks`.
- Groups are numbered in the order of their first members, and `groups()` lists each group's members
  in order. A group's moves are in the order of its first member's. A graph with nothing to merge
  and no repeated edges comes back unchanged.
- A graph holds just the nodes and edges that it was given, and no edge dangles.
- Building a graph, minimizing it, listing its groups, explaining a difference, and making, running
  and printing a test all come to an end without a panic, unless memory runs out.

The prover checks a generic function for one pair of types at a time. Here all of the above is
checked for three: texts, integers, and a variant for the tags with a record for the labels. The
code is the same for your own types, but these proofs don't cover them, or a `Shown` that you write.
Your own `stet prove` checks the package's inner preconditions again, which can add ten seconds for
each pair of types that you use.

## What's only tested
- That a test's text says what its checks do, and spells out no nested check twice. A separate
  reader parses the text of generated tests and explanations, including those whose tags and labels
  look like the text's own words.
- That `Graph.of` keeps the order of its edges and any repeats, and what `edge_count` returns.
- Time and memory. costs.tests sets limits on building and running tests, for generated graphs of
  the shapes that strain them. test/scale.stet runs graphs of half a million nodes, including some
  where one node has an edge to each.

The tests also compare the package with a slow, plain model, on every graph of three nodes with one
label and two tags, and on generated graphs with each of the three pairs of types.

## Speed
`minimize` takes O(m log n) time for n nodes and m edges. On one core, a chain of a million nodes
took 0.4 s, and a million nodes with four million random edges took about 4 s and under 1 GB.

`distinguish` took under a millisecond when the difference was near, and 0.9 s when it was a million
moves away. It took under half a second to tell apart two nodes with 200,000 edges each, or to tell
one such node from 200,000 narrow ones. It's slower in two cases:
- A test can outgrow its graph, when the difference is both far away and along very many paths. A
  thousand layers of a hundred nodes, with two random edges from each, gave 1.3 million checks in
  3 s. Twenty layers of 200, with a hundred edges from each, took 16 s and gave 300 MB of text.
- A wide node's edges are read again for each distance at which it differs from another node. With
  16,000 edges and as many distances, that took 2 s.

**Running a large test can take far longer than building it.** At worst `is_passed_by` takes the
test's size times the graph's, and ordinary graphs can come close to that. Memory can grow the same
way, though the tests hold it to a byte for each check and node. There's no need to run a test just
to confirm it, since `distinguish` is proved right.

| The graph | Edges | One run took | Memory |
|-|-|-|-|
| Two nodes with 200,000 edges each, in any order, to nodes that each have their own tag | 400,000 | under 0.2 s | 100 MB |
| Two nodes with 8,000 edges each, in different orders, to nodes that differ two moves on | 32,000 | up to 13 s | 150 MB |
| A timer that can be set to any of 16,000 counts, and one that lacks a count | 48,000 | up to 21 s | 140 MB |
| Two versions of a branching workflow of 20,000 steps, which differ only at the end | 120,000 | 6 s | 60 MB |
| The thousand layers above | 200,000 | 9 s | 280 MB |
