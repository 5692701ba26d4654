# bisim
Shrinks a labeled directed graph by merging the nodes that no sequence of moves can tell apart, and
explains the difference between any two that it keeps separate.

You give each node a *tag* and each edge a *label*. Two nodes behave alike if they have the same tag
and each can match every move of the other, into nodes that behave alike in turn. That relation is
called bisimulation. It's stricter than having the same sequences of labels, since it also sees when
a choice is made.

## Using it
Add this folder to your project with `stet add DIR local/bisim`.

```stet
import local/bisim { Graph, minimize }

fn main() {
  // Node 0 takes a coin and offers two drinks. Node 3 picks the drink itself as it takes the coin.
  machines = Graph<Text, Text>.of(["idle", "paid", "done", "idle", "paid", "paid", "done"], [
    (0, "coin", 1), (1, "tea", 2), (1, "coffee", 2),
    (3, "coin", 4), (3, "coin", 5), (4, "tea", 6), (5, "coffee", 6),
  ])

  minimized = minimize(machines)
  Console.print("{minimized.group_of}")  // [0, 1, 2, 3, 4, 5, 2]

  if minimized.distinguish(0, 3) is some(test) {
    Console.print("{test}")  // after every "coin" (can "coffee")
    Console.print("{test.is_passed_by(machines, 0)}")  // true
    Console.print("{test.is_passed_by(machines, 3)}")  // false
  }
}
```
demo/main.stet is a longer example, which builds a workflow step by step and keeps the steps' names.

| Call | What it does |
|-|-|
| `Graph<Tag, Label>.new()` | Makes an empty graph. Tags and labels can be anything that can be a Map's key, such as texts, integers, or your own variants and records. |
| `graph.add_node(tag)` | Adds a node and returns its number, counting from 0. |
| `graph.add_edge(from, label, to)` | Adds an edge. Loops and repeated edges are allowed. |
| `Graph.of(tags, edges)`, `Graph.of_nodes(nodes)` | Make a whole graph at once. |
| `graph.nodes`, `graph.edge_count()` | Each node's `tag` and `moves`, and the number of edges. A move has a `label` and a `to`. |
| `minimize(graph)` | Returns the smaller `graph`, and `group_of`, which maps each original node into it. |
| `minimize(graph, hiding: labels)` | Does the same with those labels hidden (see Hiding moves). `minimized.hidden` lists each once. |
| `minimized.groups()` | Lists the original nodes in each group. |
| `minimized.distinguish(a, b)` | Returns a test that original node `a` passes and `b` fails, or none if they were merged. |
| `minimized.renamed(names)` | Returns a new result whose labels have the new names in this Map, or fails with `NameClash` (see Renaming labels). |
| `test.is_passed_by(graph, node)` | Runs a test on a node of any graph. |
| `test.checks`, `test.hidden()` | Take a test apart. |
| `Test.of(checks)`, `Test.of(checks, hiding: labels)` | Make one of your own. |

A call that's given a number which isn't a node fails with `UnknownNode`. To compare two graphs, put
both in one, as the example does.

## Reading a test
| Text | A node passes if |
|-|-|
| `tag is "idle"` | it has that tag |
| `can "tea"` | it has a move with that label |
| `cannot "tea"` | it has none |
| `after some "coin" (A and B)` | one of its moves with that label leads to a node that passes both A and B |
| `after every "coin" (A or B)` | each such move leads to a node that passes A or B, or there's no such move |

A nested part that's needed twice is written as `#1`, and spelled out on a later line that starts
`where #1 is:`. A test looks as few moves ahead as any could, but it may not be the shortest.

To print a test, its tags and labels have to be `Shown`. Give different values different texts, or a
test such as `can "build"` may seem to be true of both nodes.

## Hiding moves
Workflows are full of moves that nobody outside sees, such as logging and retries. Hide their
labels, and "pay, log, ship" is merged with "pay, ship".

```stet
// Node 0 pays and ships. Node 3 logs in between. Node 6 can time out, and then never ships.
orders = Graph<Text, Text>.of(List.filled(8, Text("open")), [
  (0, "pay", 1), (1, "ship", 2),
  (3, "pay", 4), (4, "log", 5), (5, "ship", 2),
  (6, "pay", 7), (7, "ship", 2), (7, "timeout", 2),
])

minimized = minimize(orders, hiding: ["log", "timeout"])
Console.print("{minimized.group_of}")  // [0, 1, 2, 0, 1, 1, 3, 4]

if minimized.distinguish(6, 0) is some(test) {
  // after some "pay" (cannot "ship")
  // hiding: "log", "timeout"
  Console.print("{test}")
  Console.print("{test.is_passed_by(orders, 6)}")  // true
}
```
- A move is *silent* if its label is hidden and both its ends have the same tag. A hidden move that
  changes the tag is seen, but not which hidden label it had.
- A *wait* is zero or more silent moves. A *step* is a wait, one move that isn't silent, and another
  wait. Steps match if their labels are the same, or both hidden.
- Two nodes behave alike if they have the same tag, and each can match every wait and every step of
  the other, into nodes that behave alike in turn. That's called weak bisimulation. A silent loop is
  never seen, but silently losing a choice is.

A group has the moves of all its members, by member and then in that member's order, without repeats
or silent moves inside the group. Hidden moves into the same group are repeats, and the first keeps
its label. The list may have repeats, or labels that no edge has, and an empty one hides nothing.

A test remembers what it hides, and its text ends with a line that lists those labels. Its `can`,
`cannot`, `after some` and `after every` then speak of steps, and find none for a hidden label. A
step or a wait counts as one move ahead. There are more forms, whose words have no quotes:

| Text | Check | A node passes if |
|-|-|-|
| `after some wait (A and B)` | `:some_wait(parts)` | one of its waits leads to a node that passes both A and B |
| `after every wait (A or B)` | `:every_wait(parts)` | each of its waits leads to a node that passes A or B |
| `can hidden`, `after some hidden (A and B)` | `:some_hidden(parts)` | as above, for the steps with any hidden label |
| `cannot hidden`, `after every hidden (A or B)` | `:every_hidden(parts)` | likewise |

A `match` on a `Check` has to cover these four cases.

On a chain where each step can be silently skipped, the test for any two nodes is plain nesting, so
its text grows in step with its depth. Other tests still may not be the shortest.

## Renaming labels
Generated labels are hard to read. You can rename those of a result, without the original graph.

```stet
generated = Graph<Text, Text>.of(List.filled(7, Text("s")), [
  (0, "e1", 1), (1, "e2", 2),
  (3, "e1", 4), (4, "e3", 5), (5, "e2", 6),
])

readable = minimize(generated).renamed(Map.of_pairs([("e1", "pay"), ("e2", "ship")]))
if readable.distinguish(0, 3) is some(test) {
  Console.print("{test}")  // after some "pay" (can "ship")
}
```
All labels are renamed at once, so two can swap names. A label that isn't in the table keeps its
name, and an entry for a label that the result doesn't have does nothing. The tags, the groups and
the order of their moves carry over, and a hidden label stays hidden and keeps its place. The new
result's tests are for the original graph with its labels renamed in the same way. The old result
and its tests keep the old names.

**Seen labels that end up with the same name become one label,** and so do hidden ones. That
includes a label that's given the name of one which isn't renamed. Repeated moves are then dropped,
and so are silent ones inside a group. Groups that now behave alike are merged and all are numbered
again, so use the new result's `group_of`.

**Renaming never hides a label that was seen.** If a label in `minimized.hidden` and a seen label on
one of the result's edges would end up with one name, it fails with `NameClash`. That failure's
`hidden` is the hidden label's old name, or the first in the list if there are several. It doesn't
matter whether the hidden label is on any edge. Only the names after the whole renaming count, so a
hidden label and a seen one can swap.

## What's proved
With nothing hidden:
- A node's group has the node's tag, and the same moves into the same groups. So merged nodes match
  each other in both. Every group has a member, and none has an edge twice.
- Two nodes are merged exactly when no sequence of moves tells them apart. No other way of merging
  that keeps tags and moves can join two nodes that this one keeps separate.
- Every test gives a node and its group the same answer, whatever the test hides.
- A group's moves are in the order of its first member's. A graph with nothing to merge and no
  repeated edges comes back unchanged.

With labels hidden:
- Two nodes are merged exactly when no sequence of waits and steps tells them apart.
- A node's group has the node's tag, and the same waits and steps into the same groups. So a test
  that hides the same labels gives both the same answer.
- Every group has a member. It has its members' moves and no others, without repeats or silent moves
  inside the group. Hidden moves into the same group count as repeats, whatever their labels.

Either way:
- Any two nodes that are kept separate get a test, which hides the same labels. The first passes it
  and the second fails it when it's run on the original graph.
- That test looks as few moves ahead as any other that hides the same labels and tells the two nodes
  apart, and it has at most two checks for each pair of groups.
- `is_passed_by` gives each of a test's `checks` the meaning in the tables above. That the printed
  text matches those checks is only tested.
- Groups are numbered in the order of their first members, and `groups()` lists each group's members
  in order.
- A graph holds just the nodes and edges that it was given, and no edge dangles.
- Building a graph, minimizing it, listing its groups, renaming its labels, explaining a difference,
  and making, running and printing a test all come to an end without a panic, unless memory runs
  out. No limit on time or memory is proved, and with labels hidden a few thousand nodes can need
  gigabytes (see Speed).

After any number of renamings:
- A renaming fails exactly when a hidden label and a seen label on one of the result's edges would
  end up with one name, and the failure gives the first such hidden label.
- The hidden labels are just the new names of those that were hidden, and no move that was seen is
  now hidden.
- If no two labels end up with the same name, the graph and the hidden list differ only in their
  labels' names, and the mapping is the same. An empty table gives back an identical result.
- Even if labels do share a name, these hold of the original graph with its labels renamed.
  - A node's group has the node's tag, and the same waits and steps into the same groups.
  - Two nodes are merged exactly when they behave alike.
  - Any two others get a test that the first passes and the second fails, and that looks as few
    moves ahead as any could.
  - Groups are numbered in the order of their first members.

The prover checks a generic function for one pair of types at a time. Here all of the above is
checked for three: texts, integers, and a variant for the tags with a record for the labels. The
code is the same for your own types, but these proofs don't cover them, or a `Shown` that you write.
Your own `stet prove` checks the package's inner preconditions again. That took about a minute
for one pair of types, whether or not it hid anything, and each other pair adds to it.

## What's only tested
- That a test's text says what its checks do, and spells out no nested check twice. A separate
  reader parses the text of generated tests and explanations, including those whose tags and labels
  look like the text's own words.
- That a chain of skippable steps gets a test with one check for each level.
- With labels hidden, the order of a group's moves and which hidden label a move keeps, and that
  hidden labels are listed in the order that you gave them.
- That renaming changes a test's text only in its labels, if they all stay apart. If some come to
  share a name, which moves each group is left with, and the order of the moves and hidden labels.
- That `Graph.of` keeps the order of its edges and any repeats, and what `edge_count` returns.
- Time and memory. costs.tests sets limits on building and running tests, for generated graphs of
  the shapes that strain them. test/scale.stet runs graphs of half a million nodes, including some
  where one node has an edge to each. With labels hidden, costs.tests also limits merging, and
  test/hiding.stet runs silent chains, rings and workflows of 200,000 nodes or more.
  test/few_groups.stet holds large graphs with few groups to 30 s and 1 GB, and costs.tests draws
  smaller ones of many shapes. Both it and test/names.stet time renaming against minimizing.
- That a program which imports the package passes its own `stet prove`. slow/importer.sh tries one.

The tests also compare the package with a slow, plain model, on every graph of three nodes with one
label and two tags, and on generated graphs with each of the three pairs of types. With labels
hidden, they use the same graphs of three nodes, and generated ones of integers and of texts.

## Speed
With nothing hidden, `minimize` takes O(m log n) time for n nodes and m edges. On one core, a chain
of a million nodes took 0.4 s, and a million nodes with four million random edges took about 4 s and
under 1 GB.

`distinguish` took under a millisecond when the difference was near, and 0.9 s when it was a million
moves away. It took under half a second to tell apart two nodes with 200,000 edges each, or to tell
one such node from 200,000 narrow ones. It's slower in two cases:
- A test can outgrow its graph, when the difference is both far away and along very many paths. A
  thousand layers of a hundred nodes, with two random edges from each, gave 1.3 million checks in
  3 s. Twenty layers of 200, with a hundred edges from each, took 16 s and gave 300 MB of text.
- A wide node's edges are read again for each distance at which it differs from another node. With
  16,000 edges and as many distances, that took 2 s.

**Running a large test can take far longer than building it.** At worst `is_passed_by` takes the
test's size times the graph's, and ordinary graphs can come close to that. Memory can grow the same
way, though the tests hold it to a byte for each check and node. There's no need to run a test just
to confirm it, since `distinguish` is proved right.

| The graph | Edges | One run took | Memory |
|-|-|-|-|
| Two nodes with 200,000 edges each, in any order, to nodes that each have their own tag | 400,000 | under 0.2 s | 100 MB |
| Two nodes with 8,000 edges each, in different orders, to nodes that differ two moves on | 32,000 | up to 13 s | 150 MB |
| A timer that can be set to any of 16,000 counts, and one that lacks a count | 48,000 | up to 21 s | 140 MB |
| Two versions of a branching workflow of 20,000 steps, which differ only at the end | 120,000 | 6 s | 60 MB |
| The thousand layers above | 200,000 | 9 s | 280 MB |

`renamed` makes a copy of the result, in linear time. For a chain of 200,000 moves, that took under
0.1 s. If labels end up sharing a name it also merges the groups again, which took 0.15 s in all. It
reuses their waits and steps, so with labels hidden too it takes about as long as minimizing did. A
chain of a million nodes beside 100 optional steps took 2 s to minimize, and 1.3 s to rename.

### With labels hidden
`minimize` first folds together nodes that behave alike, and then lists every wait and step of those
that are left. It has two ways to find such nodes, which take turns until one is done. One guesses
along each silent run. The other splits the nodes into groups, and reads the graph at most twice for
each group and label.

**A graph that comes down to a few dozen groups takes seconds,** with up to 200,000 nodes, a few
edges from each and a handful of labels. It needs under 1 GB, whatever its shape, whatever is hidden
and whatever the order of its edges. None of the slow cases below applies to it. The splitting runs
without a pause up to 72 groups and about a dozen seen labels, and beyond that it only takes turns.

| The graph | Nodes | `minimize` took |
|-|-|-|
| A silent chain or ring, whose nodes can each cancel | 200,000 | 0.1 s |
| A pipeline of 16 slots that can silently drop a job, with 17 groups | 65,536 | 0.3 s |
| Two queues of 100 jobs that can do the same, with 201 groups | 10,201 | 0.2 s |
| A timer that ticks silently for a day and can skip an hour, with 24 groups | 86,400 | 0.1 s |
| Copies of 48 stages, joined at random by five labels and silent moves | 200,000 | 6 s and 140 MB |
| A chain of moves, and another that logs after each | 600,000 | 1 s |
| Two versions of a workflow, with a silent move from each old step to the new | 400,000 | 2 s |
| Three random edges from each node, a tenth of them silent | 1,000,000 | 25 s and 1.7 GB |

**Where many nodes that stay apart can silently reach each other, the work is quadratic.** A silent
chain of 2,000 different nodes took 1.3 s and 400 MB, and one of 6,000 took 12 s and 3.7 GB. It can
be slow in three more ways:
- That limit is for each label that leads into such nodes. In a row of optional steps, each with its
  own label and a silent move that skips it, the work is cubic: 400 steps took 3 s and 1.2 GB.
- A wide node beside a silent move is quadratic, even if the runs are short. A dispatcher that
  silently picks one of 2,000 different jobs, which all return to it, took 2 s and 900 MB. For 2,000
  different nodes that each silently reach one with 2,000 moves, it was 1.2 s and 400 MB.
- The folding is a guess, which is checked, and made again more cautiously if it was wrong. If many
  long silent runs each lose a choice only because the next one does, it ends up folding little.
  The splitting then does the job, in a time that goes by the graph's size times its groups. Two
  queues of about 300 jobs, with 90,000 nodes and 599 groups, took 11 s and 230 MB.

Running a test that hides labels lists no steps. It takes at most the test's size times the graph's,
and took under a second on the long chains above.
