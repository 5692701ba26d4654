# Reviews

## 2027-01-07, of b8321df
I found no wrong answer and no panic. There are two bugs, both in speed with labels hidden.

I called the package from programs that import it, and tried:
- 20,000 random graphs of up to 25 nodes, with and without hiding, each renamed three times by swaps
  or shared names. The mappings, the hidden lists and the order of the moves all matched a separate
  model. So did the meaning and depth of about 139,000 tests, read back from their text. Tags and
  labels included "", "wait", quotes, control characters and pieces of a test's own text.
- Bools, tuples, lists, bytes, optionals, variants and records as tags or labels, an importer's
  `stet prove` with four such pairs, empty graphs, and numbers that aren't nodes.
- The time of 18,000 small workflows drawn out into silent chains, and of about 15 shapes of
  200,000 nodes or more.

Below, every tag is "s", an edge is written as from, label, to, and "log" is hidden.

### Bug 1: one silent chain with 20 groups takes many gigabytes
**Input:** a timer of n nodes that ticks silently and can skip k ticks ahead. Its edges are
i log i+1 and i skip i+k, wherever both ends are nodes. Call `minimize(graph, hiding: ["log"])`.

**Right answer:** n/k groups, one for each number of skips that are left, in seconds. Rule 6 of
NOTES.md says that long silent chains take seconds. Few nodes stay apart here, and none is wide.
The nearest exception is for *many* long silent runs, but this is one. If the owner meant that
exception to cover one chain's stretches too, rule 6 and README.md need to say so.

**What it did:**

| n | k | Groups | `minimize` |
|-|-|-|-|
| 2,000 | 100 | 20 | 0.7 s and 360 MB |
| 8,000 | 400 | 20 | 11 s and 5.4 GB |
| 20,000 | 1,000 | 20 | I stopped it at 14 GB, after 29 s |
| 86,400 (a day, in seconds) | 3,600 | 24 | I stopped it at 14 GB, after 27 s |
| 200,000 | 20,000 | 10 | 0.3 s and 90 MB |

If each skip leads to the next multiple of k instead, n = 20,000 and k = 1,000 give 20 groups in
16 ms and 9 MB.

### Bug 2: renaming can take 7 to 10 times as long as minimizing, though it hides nothing new
**Input:** a chain i do i+1 of nodes 0 to 999,999. Beside it is a row of 100 optional steps: for j
from 0 to 99, node 1,000,000+j has an "e{j}" move and a "log" move to the next node. Minimize it
hiding "log", and rename "e0" to "e99" all to "step".

**Right answer:** about the time that minimizing took. The ticket says that renaming shouldn't take
much longer. The only exception on time in NOTES.md and README.md is for a shared name that hides
another label, and this one doesn't. test/names.stet allows three times as long, plus 2 s.

**What it did:** minimizing took 2.3 s and renaming 16.6 s, on both of two runs. With one more
random edge from each node of the chain, they took 4.2 s and 42 s. The number of groups didn't
change. Minimizing the renamed graph directly is as slow, at 16 s, though its chain alone takes
2.2 s and its row alone 5 ms.

### Known gaps, for the owner to decide
README.md or NOTES.md names each of these, and each could hurt a user.
- **A new name can hide a label without warning.** Minimize 0 e1 1, 1 ship 2, hiding "log", which no
  edge has. Renaming "e1" to "log" drops that move, and the mapping goes from [0, 1, 2] to
  [0, 0, 1]. A caller who kept the old group numbers now reads the wrong nodes. On a chain of 6,000
  nodes that each have their own job, hiding the chain's label this way took 12 s and 3.8 GB, after
  12 ms to minimize. Should `renamed` fail here?
- **Running a test is slow on an ordinary workflow with a hidden retry.** The edges are i a i+1 and
  i log 0, from each node but the last. With 10,000 nodes, minimizing and `distinguish(0, 1)` took
  45 ms, and running that test on both nodes took 45 s. With 20,000, I stopped it after 100 s.
  README.md gives the bound, but its only figure with labels hidden is "under a second".
- **A small graph can fill memory, and a caller can't tell beforehand.** The row of 400 optional
  steps and the dispatcher of 2,000 jobs each took about 1 GB, as README.md says. The owner has
  accepted those costs. Should `minimize` take a limit, and fail when it's reached?
