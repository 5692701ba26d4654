import ./logic { Test }

fn shown(take checks: List<Check<Text, Text>>) -> Text {
  "{Test.of(checks) else panic("each part comes before its check")}"
}

expect shown([:has_tag("idle")]) == `tag is "idle"`
expect shown([:some_move("tea", [])]) == `can "tea"`
expect shown([:every_move("tea", [])]) == `cannot "tea"`

test "parts are joined by and under some, and by or under every" {
  drinks: List<Check<Text, Text>> = [:some_move("tea", []), :every_move("milk", [])]
  expect shown(drinks + [:some_move("coin", [0, 1])])
    == `after some "coin" (can "tea" and cannot "milk")`
  expect shown(drinks + [:every_move("coin", [0, 1])])
    == `after every "coin" (can "tea" or cannot "milk")`
}

test "a label can't pass for the test's own words" {
  expect shown([:some_move("a\" and can \"b\n", [])]) == `can "a\" and can \"b\n"`
}

test "a nested check that's used twice is written once" {
  text = shown([
    :has_tag("end"),
    :some_move("a", [0]),
    :some_move("b", [1, 0]),
    :every_move("c", [1, 2]),
    :some_move("d", [2, 3]),
  ])
  expect text.lines() == [
    `after some "d" (#1 and after every "c" (#2 or #1))`,
    `where #1 is: after some "b" (#2 and tag is "end")`,
    `where #2 is: after some "a" (tag is "end")`,
  ]
}

test "a check that nothing leads to is left out" {
  text = shown([:has_tag("x"), :some_move("a", [0]), :some_move("b", [1, 1]), :some_move("c", [1])])
  expect text == `after some "c" (after some "a" (tag is "x"))`
}

test "the text of a deep test is in proportion to its checks, whether or not they're shared" {
  depth = 20_000
  part_count = each(1, 2)
  var checks: List<Check<Text, Text>> = [:has_tag("end")]
  for at in 0..depth { checks.push(:some_move("a", List.filled(part_count, at))) }
  text = shown(checks)
  expect text.count("after some") == depth and text.size < 60 * depth
}
