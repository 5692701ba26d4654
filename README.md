# bisim
This package shrinks a labeled directed graph by merging the nodes that no sequence of moves can
tell apart, and explains the difference between any two that it keeps separate. It's for generated
workflows and state graphs, which are often full of nodes that differ only in name.

You give each node a *tag* and each edge a *label*. Two nodes behave alike if they have the same tag
and each can match every move of the other, into nodes that behave alike in turn. That relation is
called bisimulation. It's stricter than having the same sequences of labels, since it also sees when
a choice is made.

## Using it
Add this folder to your project with `stet add DIR local/bisim`. This program compares two drink
machines, by putting both in one graph.

```stet
import local/bisim { Graph, minimize }

fn main() {
  // Node 0 takes a coin and offers two drinks. Node 3 picks the drink itself as it takes the coin.
  machines = Graph<Text, Text>.of(["idle", "paid", "done", "idle", "paid", "paid", "done"], [
    (0, "coin", 1), (1, "tea", 2), (1, "coffee", 2),
    (3, "coin", 4), (3, "coin", 5), (4, "tea", 6), (5, "coffee", 6),
  ])

  minimized = minimize(machines)
  Console.print("{minimized.group_of}")
  if minimized.distinguish(0, 3) is some(test) {
    Console.print("{test}")
    Console.print("{test.is_passed_by(machines, 0)} {test.is_passed_by(machines, 3)}")
  }
}
```
It prints each node's group, and then a test that node 0 passes and node 3 fails.
```text
[0, 1, 2, 3, 4, 5, 2]
after every "coin" (can "coffee")
true false
```
demo/main.stet is a longer example. Tags and labels can be of any type that can be a Map's key, and
have to be `Shown` if you print a test. A call that's given a number which isn't a node fails with
`UnknownNode`.

| Call | What it does |
|-|-|
| `Graph.of(tags, edges)`, `Graph.of_nodes(nodes)` | These make a whole graph. Loops and repeated edges are allowed. |
| `Graph.new()`, `graph.add_node(tag)`, `graph.add_edge(from, label, to)` | These build one in steps. Nodes are numbered from 0. |
| `graph.nodes`, `graph.edge_count()` | These read one. A node has a `tag` and `moves`, and a move has a `label` and a `to`. |
| `minimize(graph, hiding: labels)` | This returns the smaller `graph`, each node's group in `group_of`, and the `hidden` labels. You can leave out `hiding`. |
| `minimized.groups()` | This lists the original nodes in each group. |
| `minimized.distinguish(a, b)` | This returns a test that original node `a` passes and `b` fails, or none if they were merged. |
| `minimized.renamed(names)` | This returns a new result whose labels have the new names in a Map. |
| `test.is_passed_by(graph, node)` | This runs a test on a node of any graph. |
| `test.checks`, `test.hidden()`, `Test.of(checks, hiding: labels)` | These take a test apart, and make one of your own. |

### Reading a test
| Text | A node passes if |
|-|-|
| `tag is "idle"` | it has that tag. |
| `can "tea"` | it has a move with that label. |
| `cannot "tea"` | it has no move with that label. |
| `after some "coin" (A and B)` | one of its moves with that label leads to a node that passes both A and B. |
| `after every "coin" (A or B)` | each such move leads to a node that passes A or B, or there's no such move. |

A nested part that's needed twice is written as `#1`, and is spelled out on a later line that starts
with `where #1 is:`.

### Hiding moves
Nobody outside sees moves such as logging and retries. If you hide their labels, "pay, log, ship" is
merged with "pay, ship".

```stet
import local/bisim { Graph, minimize }

fn main() {
  // Node 0 pays and ships. Node 3 logs in between. Node 6 can time out, and then never ships.
  orders = Graph<Text, Text>.of(List.filled(8, Text("open")), [
    (0, "pay", 1), (1, "ship", 2),
    (3, "pay", 4), (4, "log", 5), (5, "ship", 2),
    (6, "pay", 7), (7, "ship", 2), (7, "timeout", 2),
  ])

  minimized = minimize(orders, hiding: ["log", "timeout"])
  Console.print("{minimized.group_of}")
  if minimized.distinguish(6, 0) is some(test) { Console.print("{test}") }
}
```
```text
[0, 1, 2, 0, 1, 1, 3, 4]
after some "pay" (cannot "ship")
hiding: "log", "timeout"
```
A move is *silent* if its label is hidden and both its ends have the same tag. A *wait* is zero or
more silent moves. A *step* is a wait, one move that isn't silent, and another wait, and two steps
match if their labels are the same or are both hidden. Nodes now behave alike if they can match each
other's waits and steps, which is called weak bisimulation.

A test's checks then speak of steps in place of moves. They can also have the word `wait` in place
of a label, for waits, or the word `hidden`, for steps with any hidden label. So
`after some wait (cannot "cancel")` says that a node can silently lose the choice to cancel.

### Renaming labels
Generated labels are hard to read, so you can rename those of a result, as in
`minimized.renamed(Map.of_pairs([("e1", "pay")]))`. A label that isn't in the Map keeps its name.
Labels that end up with the same name become one, which can merge more groups, so use the new
result's `group_of`.

Renaming never hides a label that was seen. If a hidden label and a seen label on one of the
result's edges would end up with one name, it fails with `NameClash`. That failure's `hidden` is the
old name of the first such label in the hidden list.

## What's proved
These hold whether or not you hide labels. If you do, waits and steps count as the moves, and the
tests in question are those that hide the same labels.
- Two nodes are merged exactly when they behave alike.
- A node's group has the node's tag, and the same moves into the same groups, so any test gives them
  both the same answer.
- Every group has a member. `minimize` gives it only edges that its members had, and none twice.
- Groups are numbered in the order of their first members, and `groups()` lists members in order.
- Any two nodes that are kept separate get a test, which the first passes and the second fails on
  the original graph. It looks as few moves ahead as any could, and has at most two checks for each
  pair of groups. It may not be the shortest.
- `is_passed_by` gives each of a test's `checks` the meaning that's described above.
- With nothing hidden, a group's moves are in the order of its first member's, so a graph with
  nothing to merge and no repeated edges comes back unchanged.
- Renaming fails just as described above. After any number of renamings, the result merges and
  explains the nodes of your graph with its labels renamed. If no labels come to share a name, the
  graph and the hidden list change only in their names, and the mapping stays the same.
- A graph holds just the nodes and edges that it was given, and no edge dangles.
- Building, minimizing, renaming and explaining, and making, running and printing a test, all come
  to an end without a panic, unless memory runs out.

The proofs cover three pairs of types: texts, integers, and a variant for the tags with a record for
the labels. The code is the same for your own types, but the proofs don't cover them, or a `Shown`
that you write.

## What's only tested
- A test's text says what its checks do. A separate reader parses it back to check that.
- A chain of skippable steps gets a test with one check for each level.
- Hidden labels keep the order that you gave them, as edges do in `Graph.of`, and `edge_count` is
  right. With labels hidden, the order and labels of a group's moves follow the rules in NOTES.md.
- If no labels come to share a name, renaming changes a test's text only in its labels. If some do,
  each group is left with the moves that NOTES.md describes.
- Time and memory stay within the limits that costs.tests and the scripts in test/ set.
- The examples here run as shown, and a program that imports the package passes its own
  `stet prove`. slow/importer.sh tries both.

The tests also compare the package with a slow, plain model, on tiny graphs and generated ones.

## Limits
- A program under `must not panic` can't be released with this package, though one under
  `must only panic explicitly` can.
- Your own `stet prove` checks the package's inner preconditions again, which takes about a minute
  for each pair of types.
- Labels that differ only by an invisible character look the same in a test's text, as do any two
  values that print alike. A test such as `can "pay"` may then seem to be true of both nodes.

## Speed
With nothing hidden, `minimize` takes O(m log n) time for n nodes and m edges. A million nodes with
four million random edges took about 4 s and under 1 GB. `distinguish` is usually quick, and took
0.9 s for a difference that was a million moves away. `renamed` takes about as long as minimizing
did, or less.

With labels hidden, a silent chain or ring of 200,000 nodes took 0.1 s. Any graph of up to that size
that comes down to a few dozen groups takes seconds and under 1 GB, if it has a handful of labels
and a few edges from each node.

Other graphs can be slow, and nothing limits a call's time or memory.

| What's slow | For example | It took |
|-|-|-|
| Minimizing is quadratic if many nodes that stay apart can silently reach each other. | A silent chain has 6,000 different nodes. | 12 s and 3.7 GB |
| It's cubic if they also have their own labels. | A row has 400 steps that can each be silently skipped. | 3 s and 1.2 GB |
| It's quadratic for a wide node beside a silent move. | A dispatcher silently picks one of 2,000 jobs, which all return to it. | 2 s and 900 MB |
| It's slow if many long silent runs each lose a choice only because the next does. | Two queues of 300 jobs can silently drop one, which makes 599 groups. | 11 s and 230 MB |
| A test can outgrow its graph, if the difference is far away along very many paths. | Twenty layers of 200 nodes have a hundred edges from each. | 16 s, for 300 MB of text |
| Making a test is slow if a wide node differs from others at many distances. | It has 16,000 edges and as many distances. | 2 s |
| Running a test can take its size times the graph's. | One timer can be set to any of 16,000 counts, and another lacks a count. | 21 s |
| Running one can be slow with labels hidden too. | In a chain of 10,000 nodes, each has an "a" move to the next and a hidden "log" move to node 0. | 27 s, to make the test for 0 and 1 and run it on both |

You needn't run a test just to confirm it, since `distinguish` is proved right.
