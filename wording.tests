import ./bisim { minimize }
import ./logic { Test }
import ./model
import ./reader { Unreadable, meaning_of, read_back }
import ./samples { Bit, CheckSketch, Form }

fn shown(take checks: List<Check<Text, Text>>) -> Text {
  "{Test.of(checks) else panic("each part comes before its check")}"
}

expect shown([:has_tag("idle")]) == `tag is "idle"`
expect shown([:some_move("tea", [])]) == `can "tea"`
expect shown([:every_move("tea", [])]) == `cannot "tea"`

test "parts are joined by and under some, and by or under every" {
  drinks: List<Check<Text, Text>> = [:some_move("tea", []), :every_move("milk", [])]
  expect shown(drinks + [:some_move("coin", [0, 1])])
    == `after some "coin" (can "tea" and cannot "milk")`
  expect shown(drinks + [:every_move("coin", [0, 1])])
    == `after every "coin" (can "tea" or cannot "milk")`
}

test "waits and hidden steps have words without quotes" {
  leaves: List<Check<Text, Text>> = [:some_hidden([]), :every_hidden([]), :some_move("hidden", [])]
  expect shown(leaves + [:some_wait([0, 2])]) == `after some wait (can hidden and can "hidden")`
  expect shown(leaves + [:every_wait([1, 2])]) == `after every wait (cannot hidden or can "hidden")`
  expect shown(leaves + [:some_hidden([0, 1])])
    == `after some hidden (can hidden and cannot hidden)`
  expect shown(leaves + [:every_hidden([0, 1])])
    == `after every hidden (can hidden or cannot hidden)`
  expect shown([:some_wait([])]) == "can wait" and shown([:every_wait([])]) == "cannot wait"
}

test "the text ends with the hidden labels, each once and in the order given" {
  checks: List<Check<Text, Text>> = [:has_tag("end"), :some_move("a", [0]), :some_move("b", [1, 1])]
  test = Test.of(checks, hiding: ["retry", "a\", \"b", "retry", "log"]) else panic("it's in order")
  expect test.hidden() == ["retry", "a\", \"b", "log"]
  expect "{test}".lines() == [
    `after some "b" (#1 and #1)`,
    `where #1 is: after some "a" (tag is "end")`,
    `hiding: "retry", "a\", \"b", "log"`,
  ]
}

test "a label can't pass for the test's own words" {
  expect shown([:some_move("a\" and can \"b\n", [])]) == `can "a\" and can \"b\n"`
}

test "a nested check that's used twice is written once" {
  text = shown([
    :has_tag("end"),
    :some_move("a", [0]),
    :some_move("b", [1, 0]),
    :every_move("c", [1, 2]),
    :some_move("d", [2, 3]),
  ])
  expect text.lines() == [
    `after some "d" (#1 and after every "c" (#2 or #1))`,
    `where #1 is: after some "b" (#2 and tag is "end")`,
    `where #2 is: after some "a" (tag is "end")`,
  ]
}

test "a check that nothing leads to is left out" {
  text = shown([:has_tag("x"), :some_move("a", [0]), :some_move("b", [1, 1]), :some_move("c", [1])])
  expect text == `after some "c" (after some "a" (tag is "x"))`
}

test "the text of a deep test is in proportion to its checks, whether or not they're shared" {
  depth = 20_000
  part_count = each(1, 2)
  var checks: List<Check<Text, Text>> = [:has_tag("end")]
  for at in 0..depth { checks.push(:some_move("a", List.filled(part_count, at))) }
  text = shown(checks)
  expect text.count("after some") == depth and text.size < 60 * depth
}

test "no nested check is written twice" (checks: List<CheckSketch>) {
  test = samples.test_of<Int>(checks, [0, 1])
  var is_used = List.filled(test.checks.size, false), nested_count = 0
  is_used[test.checks.size - 1] = true
  for at, check in reverse test.checks {
    if not is_used[at] or check.parts().is_empty() { continue }
    nested_count += 1
    for part in check.parts() { is_used[part] = true }
  }

  expect "{test}".count("after ") == nested_count
}

// Each of these could be mistaken for a part of the text around it.
const awkward: List<Text> = [
  "",
  "\\",
  "\") or (can \"",
  "#1",
  "a\nwhere #1 is: can \"b\"",
  "\r\t",
  "é and ☕",
  "\\\"",
]

test "any test's text reads back as its checks" (checks: List<CheckSketch>, names: [Text; 2]) {
  test = samples.test_of(checks, names)
  expect read_back("{test}") == meaning_of(test)
}

test "a text reads back when its tags and labels look like its own words" (
  checks: List<CheckSketch>,
) {
  for at in 1..awkward.size {
    test = samples.test_of(checks, awkward[at - 1..])
    expect read_back("{test}") == meaning_of(test)
  }
}

test "a text reads back with its waits, hidden steps and hidden labels" (
  checks: List<(CheckSketch, Form)>,
  hiding: List<Bit>,
) {
  words: List<Text> = awkward + ["wait", "hidden", "a\nhiding: \"b\"", "\", \""]
  for at in 1..words.size {
    test = samples.hiding_test_of(checks, words[at - 1..], hiding)
    expect read_back("{test}") == meaning_of(test)
  }
}

test "going by an explanation's text, the first node passes and the second fails" {
  var texts_with_names = 0
  for seed in 0..40 {
    names = awkward[seed % 6..]
    graph = samples.with_values(samples.near_copies(seed), names, names)
    minimized = minimize(graph)
    firsts = minimized.groups().map(members => members[0])
    for a in firsts {
      for b in firsts {
        test = minimized.distinguish(a, b) else continue
        text = "{test}"
        meaning = read_back(text)
        expect meaning == meaning_of(test)
        passes =
          model.passing_nodes(Test.of(meaning.checks) else panic("its parts come first"), graph)
        expect passes[a] and not passes[b]
        if text.lines().size > 1 { texts_with_names += 1 }
      }
    }
  }

  expect texts_with_names > 0
}

test "the reader refuses a text that the README doesn't describe" {
  text = each(
    `after some "a" (can "b" or can "c")`,
    `after every "a" ()`,
    `can "a" and can "b"`,
    `can a`,
    "can \"a\"\nhiding: ",
    "#1\nhiding: \"a\"\nwhere #1 is: can \"b\"",
    `after some "a" (#1)`,
    "can \"a\"\nwhere #1 is: can \"b\"",
    "#1\nwhere #1 is: after some \"a\" (#1)",
    "#1\nwhere #1 is: can \"a\"\nwhere #1 is: can \"b\"",
  )
  expect read_back(text) fails Unreadable { .. }
}
