type Few = Int where 0 <= it < 4

// Each move is a label and a block, and each block is a node.
fn options_from(moves: [(Few, Few)]) -> Options<Int> {
  var options = Options<Int>()
  for (label, to) in moves { options.get_or_insert(label, Targets())[to] = to }
  options
}

test "a challenge has as few replies as any unmatched move" (
  own: List<(Few, Few)>,
  others: List<(Few, Few)>,
) {
  reply_counts = own
    .filter(move => not others.has(move))
    .map(move => Set.of(others).count(reply => reply.0 == move.0))
  found = best_challenge(options_from(own), options_from(others))
  expect found.map(move => replies(options_from(others), move.label).size) == reply_counts.min()
}
