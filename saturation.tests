import ./samples

// Each of the three nodes can wait where it is, and the first two have a step to the next. Those
// five actions are read, and so are the two moves that the waits end before.
test "listing gives up once it has used up its allowance" {
  (graph, hiding) = (samples.chain(3), Hiding<Int>.of([1]))
  expect saturate_within(graph, hiding, Allowance.of(each(0, 7))) is none
  expect saturate_within(graph, hiding, Allowance.of(8)) == saturate(graph, hiding)
}
