# Reviews

## 2027-01-07, of 162c5e7
I found no wrong answer and no panic. There's one bug, in time and memory with labels hidden. The
code hasn't changed since the review below, so its bugs and gaps still stand.

I looked where that review didn't, from programs that import the package:
- The state graphs of processes that run side by side, of up to 262,144 nodes: pipelines, lossy
  channels, queues, parallel jobs, a ring of schedulers and dining philosophers.
- The time to minimize and explain about 12,000 graphs that repeat a small random pattern, half of
  them with a label hidden.
- 12,000 random tests made with `Test.of`, each run on every node of a graph of up to 135 nodes.
  Every answer matched a separate model.
- Chars, durations, moments, decimals, extreme integers and look-alike texts as tags and labels, and
  an importer's `stet release`.

Below, every tag is "s", an edge is written as from, label, to, and "log" is hidden.

### Bug 1: a pipeline that can silently drop a job takes many gigabytes, for a dozen groups
**Input:** a pipeline of k slots, each empty or holding a job. It has the nodes 0 to 2^k - 1, and
bit i of a node's number says that slot i is full. Node s has these edges:
- s in s + 1, if slot 0 is empty
- s log s + 2^i, for each i below k - 1 where slot i is full and slot i + 1 is empty
- s out s - 2^(k-1), if the last slot is full
- s log s - 2^(k-1), if the last slot is full, which is the job timing out

Call `minimize(graph, hiding: ["log"])`.

**Right answer:** k + 1 groups, one for each number of jobs, in seconds at most. Rule 6 of NOTES.md
says that large workflows with short silent runs take seconds. With 12 slots the longest silent run
is 78 moves, no node has more than 8 edges, and only 13 nodes stay apart. So neither of the rule's
first two exceptions applies. The third is for *long* runs, and if the owner meant it to cover
these, rule 6 and README.md need to say so.

**What it did:** where it finished, the number of groups was right.

| k | Nodes | Groups | `minimize` | Without the timeout edges |
|-|-|-|-|-|
| 10 | 1,024 | 11 | 0.4 s and 130 MB | under 1 ms |
| 12 | 4,096 | 13 | 9 s and 1.9 GB | 2 ms |
| 13 | 8,192 | 14 | 31 s and 7.4 GB | 9 ms |
| 14 | 16,384 | 15 | I stopped it at 14 GB, after 22 s | 14 ms |

Two more inputs, with longer runs, did the same. A fix should be tried on them too, and on Bug 1 of
the review below, which may or may not be the same fault.
- **Two queues in a row,** which each hold up to c jobs. Node (a, b) has "in" to (a + 1, b), "log"
  to (a - 1, b + 1), and both "out" and "log" to (a, b - 1), wherever those are nodes. With c = 75,
  its 5,776 nodes gave 151 groups in 9 s and 3.7 GB, and I stopped c = 100 at 8 GB. Without the
  second "log", c = 400 took 0.2 s.
- **Two silent chains with three groups.** The edges are i log i-2 for every i, i log i-1 for even
  i, and i a i+1 for odd i, wherever both ends are nodes. The groups are node 0, the odd nodes and
  the other even ones. 8,000 nodes took 12 s and 5.1 GB, and I stopped 16,000 at 8 GB.

### Known gaps, for the owner to decide
README.md or NOTES.md names the first three, and each could hurt a user.
- **An explanation can be hundreds of times longer than it needs to be.** Take a chain whose steps
  can be skipped, with i a i+1 and i log i+1. With 2,000 nodes, the test for 0 and 1 is 19.5 MB of
  text, and running it on both took 34 s. Just nesting `after some "a"` tells them apart at the same
  depth, in 34 KB. With 6 nodes it's already
  `after some "a" (can "a" and #2 and #1 and after some "a" (can "a" and #2 and #1))` and two
  `where` lines. README.md only says that a test "may not be the shortest".
- **A small textbook model fills memory.** Put n philosophers in a ring, who each silently take
  their left fork and then their right, eat with a label of their own, and silently put both down.
  Nine (8,480 nodes, 2,786 groups) took 10 s and 2.7 GB, and I stopped ten at 6 GB. Many nodes stay
  apart here, so rule 6 allows it. It's another reason for `minimize` to take a limit.
- **Labels that look alike aren't told apart in a test's text.** JSON quoting leaves invisible
  characters as they are. So "pay" and "pay" followed by U+200B both show as `can "pay"`, which
  then seems true of both nodes. U+202E, which reverses the text after it, is also left in.
- **A program with `must not panic` can't be released with this package,** though README.md says
  that its calls are proved not to panic. With texts as tags and labels, `stet release` refused
  `minimize`, `renamed`, `groups` and `edge_count`, among others. It passed with
  `must only panic explicitly`. README.md gives other limits of an importer's proofs, but not this.

## 2027-01-07, of b8321df
I found no wrong answer and no panic. There are two bugs, both in speed with labels hidden.

I called the package from programs that import it, and tried:
- 20,000 random graphs of up to 25 nodes, with and without hiding, each renamed three times by swaps
  or shared names. The mappings, the hidden lists and the order of the moves all matched a separate
  model. So did the meaning and depth of about 139,000 tests, read back from their text. Tags and
  labels included "", "wait", quotes, control characters and pieces of a test's own text.
- Bools, tuples, lists, bytes, optionals, variants and records as tags or labels, an importer's
  `stet prove` with four such pairs, empty graphs, and numbers that aren't nodes.
- The time of 18,000 small workflows drawn out into silent chains, and of about 15 shapes of
  200,000 nodes or more.

Below, every tag is "s", an edge is written as from, label, to, and "log" is hidden.

### Bug 1: one silent chain with 20 groups takes many gigabytes
**Input:** a timer of n nodes that ticks silently and can skip k ticks ahead. Its edges are
i log i+1 and i skip i+k, wherever both ends are nodes. Call `minimize(graph, hiding: ["log"])`.

**Right answer:** n/k groups, one for each number of skips that are left, in seconds. Rule 6 of
NOTES.md says that long silent chains take seconds. Few nodes stay apart here, and none is wide.
The nearest exception is for *many* long silent runs, but this is one. If the owner meant that
exception to cover one chain's stretches too, rule 6 and README.md need to say so.

**What it did:**

| n | k | Groups | `minimize` |
|-|-|-|-|
| 2,000 | 100 | 20 | 0.7 s and 360 MB |
| 8,000 | 400 | 20 | 11 s and 5.4 GB |
| 20,000 | 1,000 | 20 | I stopped it at 14 GB, after 29 s |
| 86,400 (a day, in seconds) | 3,600 | 24 | I stopped it at 14 GB, after 27 s |
| 200,000 | 20,000 | 10 | 0.3 s and 90 MB |

If each skip leads to the next multiple of k instead, n = 20,000 and k = 1,000 give 20 groups in
16 ms and 9 MB.

### Bug 2: renaming can take 7 to 10 times as long as minimizing, though it hides nothing new
**Input:** a chain i do i+1 of nodes 0 to 999,999. Beside it is a row of 100 optional steps: for j
from 0 to 99, node 1,000,000+j has an "e{j}" move and a "log" move to the next node. Minimize it
hiding "log", and rename "e0" to "e99" all to "step".

**Right answer:** about the time that minimizing took. The ticket says that renaming shouldn't take
much longer. The only exception on time in NOTES.md and README.md is for a shared name that hides
another label, and this one doesn't. test/names.stet allows three times as long, plus 2 s.

**What it did:** minimizing took 2.3 s and renaming 16.6 s, on both of two runs. With one more
random edge from each node of the chain, they took 4.2 s and 42 s. The number of groups didn't
change. Minimizing the renamed graph directly is as slow, at 16 s, though its chain alone takes
2.2 s and its row alone 5 ms.

### Known gaps, for the owner to decide
README.md or NOTES.md names each of these, and each could hurt a user.
- **A new name can hide a label without warning.** Minimize 0 e1 1, 1 ship 2, hiding "log", which no
  edge has. Renaming "e1" to "log" drops that move, and the mapping goes from [0, 1, 2] to
  [0, 0, 1]. A caller who kept the old group numbers now reads the wrong nodes. On a chain of 6,000
  nodes that each have their own job, hiding the chain's label this way took 12 s and 3.8 GB, after
  12 ms to minimize. Should `renamed` fail here?
- **Running a test is slow on an ordinary workflow with a hidden retry.** The edges are i a i+1 and
  i log 0, from each node but the last. With 10,000 nodes, minimizing and `distinguish(0, 1)` took
  45 ms, and running that test on both nodes took 45 s. With 20,000, I stopped it after 100 s.
  README.md gives the bound, but its only figure with labels hidden is "under a second".
- **A small graph can fill memory, and a caller can't tell beforehand.** The row of 400 optional
  steps and the dispatcher of 2,000 jobs each took about 1 GB, as README.md says. The owner has
  accepted those costs. Should `minimize` take a limit, and fail when it's reached?
