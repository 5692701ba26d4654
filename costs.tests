// Limits on time and memory. A test counts CPU time in steps, so these don't depend on the machine.

import tasks { Limits }

import ./bisim { Graph, Test, minimize }
import ./samples

fn explanation(graph: Graph<Int, Int>) -> Test<Int, Int> {
  minimize(graph).distinguish(0, 1) else panic("nodes 0 and 1 differ")
}

fn expect_runs_within(limits: Limits, test: Test<Int, Int>, graph: Graph<Int, Int>) {
  expect tasks.isolated(limits: limits, () => test.is_passed_by(graph, 0))
  expect not tasks.isolated(limits: limits, () => test.is_passed_by(graph, 1))
}

test "a test about a thousand timers runs in two megabytes" {
  graph = samples.timers(1000)
  expect_runs_within(Limits { memory: 2 << 20 }, explanation(graph), graph)
}
