import ./agreement { expect_pairs_agree }
import ./bisim { Minimized, NameClash, minimize }
import ./model
import ./samples { Sketch }
import ./test/shapes { untagged }

type Result = Minimized<Text, Text>

fn generated() -> Graph<Text, Text> {
  untagged(7, [(0, "e1", 1), (1, "e2", 2), (3, "e1", 4), (4, "e3", 5), (5, "e2", 6)])
}

fn rename(minimized: Result, names: [(Text, Text)]) -> Result {
  minimized.renamed(Map.of(names, entry => entry))
}

fn explanation(minimized: Result, passer: Int, failer: Int) -> Text {
  test = minimized.distinguish(passer, failer) else return "merged"
  "{test}"
}

test "the new result has the new names, and the old one and its tests keep theirs" {
  first = minimize(generated())
  earlier = first.distinguish(0, 3) else panic("node 3 has another move to make")
  renamed = rename(first, [("e1", "pay"), ("e2", "ship")])
  expect renamed.group_of == [0, 1, 2, 3, 4, 1, 2]
  expect renamed.graph == untagged(5, [(0, "pay", 1), (1, "ship", 2), (3, "pay", 4), (4, "e3", 1)])
  expect explanation(renamed, 0, 3) == `after some "pay" (can "ship")`
  expect explanation(first, 0, 3) == `after some "e1" (can "e2")`
  expect "{earlier}" == `after some "e1" (can "e2")`
  expect first.graph == minimize(generated()).graph
  expect renamed.distinguish(1, 5) is none
  expect renamed.distinguish(0, 7) fails graphs.UnknownNode { node: 7 }
}

test "a hidden label stays hidden under its new name" {
  first = minimize(generated(), hiding: ["e3"])
  renamed = rename(first, [("e1", "pay"), ("e2", "ship"), ("e3", "log")])
  expect renamed.group_of == [0, 1, 2, 0, 1, 1, 2]
  expect renamed.graph == untagged(3, [(0, "pay", 1), (1, "ship", 2)])
  expect renamed.hidden == ["log"] and first.hidden == ["e3"]
}

test "two labels can swap names, and swap back" {
  first = minimize(untagged(3, [(0, "left", 1), (0, "right", 2), (1, "left", 2)]))
  swapped = rename(first, [("left", "right"), ("right", "left")])
  expect swapped.graph == untagged(3, [(0, "right", 1), (0, "left", 2), (1, "right", 2)])
  expect explanation(swapped, 0, 1) == `can "left"`
  back = rename(swapped, [("left", "right"), ("right", "left")])
  expect back.graph == first.graph and explanation(back, 0, 1) == `can "right"`
}

test "a new name isn't renamed again, and tags aren't renamed" {
  first = minimize(Graph<Text, Text>.of(["a", "b", "c"], [(0, "a", 1), (1, "b", 2)]))
  renamed = rename(first, [("a", "b"), ("b", "c")])
  expect renamed.graph == Graph<Text, Text>.of(["a", "b", "c"], [(0, "b", 1), (1, "c", 2)])
  expect explanation(renamed, 0, 1) == `tag is "a"`
}

test "a test lists the hidden labels by their new names, and runs on the renamed graph" {
  graph = untagged(4, [(0, "ship", 1), (0, "e4", 1), (2, "e4", 1), (2, "e9", 3), (3, "ship", 1)])
  first = minimize(graph, hiding: ["e9", "log"])
  renamed = rename(first, [("log", "audit"), ("e4", "cancel"), ("e9", "timeout")])
  test = renamed.distinguish(2, 0) else panic("node 2 can time out")
  expect "{test}" == "after some wait (cannot \"cancel\")\nhiding: \"timeout\", \"audit\""
  expect test.is_passed_by(samples.timeouts(), 2) and not test.is_passed_by(samples.timeouts(), 0)
}

test "groups that differed only by labels that now share a name are merged" {
  graph = untagged(5, [(0, "go", 1), (1, "e1", 2), (3, "go", 4), (4, "e2", 2)])
  renamed = rename(minimize(graph), each([("e1", "pay"), ("e2", "pay")], [("e1", "e2")]))
  expect renamed.group_of == [0, 1, 2, 0, 1] and renamed.graph.edge_count() == 2
  expect renamed.distinguish(0, 3) is none
}

test "labels can share a name and leave the groups apart, with a test that looks further" {
  graph = untagged(4, [(0, "e1", 2), (0, "e3", 2), (1, "e2", 3), (2, "ship", 3)])
  renamed = rename(minimize(graph), [("e1", "pay"), ("e2", "pay"), ("e3", "pay")])
  expect renamed.group_of == [0, 1, 2, 3]
  expect renamed.graph == untagged(4, [(0, "pay", 2), (1, "pay", 3), (2, "ship", 3)])
  expect explanation(renamed, 0, 1) == `after some "pay" (can "ship")`
}

test "optional steps that are given one name are explained by plain nesting" {
  graph = untagged(4, [
    (0, "e0", 1),
    (0, "log", 1),
    (1, "e1", 2),
    (1, "log", 2),
    (2, "e2", 3),
    (2, "log", 3),
  ])
  first = minimize(graph, hiding: ["log"])
  expect explanation(first, 0, 1).lines() == [`can "e0"`, `hiding: "log"`]
  renamed = rename(first, [("e0", "a"), ("e1", "a"), ("e2", "a")])
  expect first.group_of == [0, 1, 2, 3] and renamed.group_of == [0, 1, 2, 3]
  expect explanation(renamed, 0, 1).lines()
    == [`after some "a" (after some "a" (can "a"))`, `hiding: "log"`]
  expect explanation(renamed, 1, 0).lines()
    == [`after every "a" (after every "a" (cannot "a"))`, `hiding: "log"`]
}

test "hidden moves that come to lead into one group are repeats, and the first keeps its label" {
  graph = Graph<Text, Text>.of(
    ["new", "sent", "sent", "sent"],
    [(0, "sync", 1), (0, "auto", 2), (1, "card", 3), (2, "cash", 3)],
  )
  first = minimize(graph, hiding: ["auto", "sync"])
  expect first.graph == graph
  renamed = rename(first, [("card", "pay"), ("cash", "pay")])
  expect renamed.group_of == [0, 1, 1, 2] and renamed.hidden == ["auto", "sync"]
  expect renamed.graph
    == Graph<Text, Text>.of(["new", "sent", "sent"], [(0, "sync", 1), (1, "pay", 2)])
}

test "labels that differ by an invisible character are apart until they're given one name" {
  first = minimize(untagged(3, [(0, "pay", 2), (1, "pay\u{200B}", 2)]))
  expect first.group_of == [0, 1, 2]
  renamed = rename(first, [("pay\u{200B}", "pay")])
  expect renamed.group_of == [0, 0, 1] and renamed.distinguish(0, 1) is none
}

test "hidden labels that share a name are listed once, in the first one's place" {
  first = minimize(generated(), hiding: ["e3", "retry", "e4"])
  renamed = rename(first, [("e3", "log"), ("e4", "log")])
  expect renamed.hidden == ["log", "retry"]
  expect renamed.graph == first.graph and renamed.group_of == first.group_of
}

fn shipment() -> Result {
  minimize(untagged(3, [(0, "e1", 1), (1, "ship", 2)]), hiding: ["log"])
}

test "a seen label and a hidden one can't end up with the same name" {
  names: List<(Text, Text)> = each([("log", "ship")], [("e1", "log")], [("e1", "x"), ("log", "x")])
  first = shipment()
  expect rename(first, names) fails NameClash { hidden: "log" }
  expect_same(first, shipment())
}

expect "{NameClash<Text> { hidden: "log" }}"
  == "the hidden label log would share a name with one that's seen"

test "a hidden label and a seen one can swap names" {
  swapped = rename(shipment(), [("e1", "log"), ("log", "e1")])
  expect swapped.graph == untagged(3, [(0, "log", 1), (1, "ship", 2)])
  expect swapped.group_of == [0, 1, 2] and swapped.hidden == ["e1"]
}

test "a label that the result doesn't have can be given a hidden one's name" {
  expect_same(rename(shipment(), [("x", "log")]), shipment())
}

fn payments() -> Result {
  minimize(untagged(5, [(0, "card", 1), (2, "log", 3), (3, "cash", 4)]), hiding: ["log", "retry"])
}

test "seen labels can become one while hidden ones do too" {
  renamed =
    rename(payments(), [("card", "pay"), ("cash", "pay"), ("log", "quiet"), ("retry", "quiet")])
  expect renamed.group_of == [0, 1, 0, 0, 1] and renamed.hidden == ["quiet"]
  expect renamed.graph == untagged(2, [(0, "pay", 1)])
}

test "a clash is about the first label in the hidden list that has one" {
  expect rename(payments(), [("card", "retry"), ("cash", "log")]) fails NameClash { hidden: "log" }
  expect rename(payments(), [("card", "retry")]) fails NameClash { hidden: "retry" }
}

test "once a hidden label is renamed, its new name clashes and its old one is free" {
  first = minimize(untagged(3, [(0, "e1", 1), (1, "log", 2)]), hiding: ["log"])
  quiet = rename(first, [("log", "quiet")])
  expect rename(quiet, [("e1", "quiet")]) fails NameClash { hidden: "quiet" }
  renamed = rename(quiet, [("e1", "log")])
  expect renamed.group_of == [0, 1, 1] and renamed.graph == untagged(2, [(0, "log", 1)])
  expect explanation(renamed, 0, 1).lines() == [`can "log"`, `hiding: "quiet"`]
}

data Signal { name: Text, is_urgent: Bool }

test "labels that are records are hidden and clash as whole values" {
  log = Signal { name: "log", is_urgent: false }
  alarm = Signal { name: "log", is_urgent: true }
  go = Signal { name: "go", is_urgent: false }
  graph = Graph<Text, Signal>.of(["s", "s", "s", "s"], [(0, log, 1), (1, go, 2), (3, alarm, 1)])
  minimized = minimize(graph, hiding: [log])
  expect minimized.group_of == [0, 0, 1, 2]
  expect minimized.graph == Graph<Text, Signal>.of(["s", "s", "s"], [(0, go, 1), (2, alarm, 0)])
  expect minimized.renamed(Map.of_pairs([(alarm, log)])) fails NameClash { hidden: log }
}

test "an empty result can be renamed" {
  renamed = rename(minimize(untagged(0), hiding: ["e1"]), [("e1", "log")])
  expect renamed.graph.nodes.is_empty() and renamed.group_of.is_empty()
  expect renamed.hidden == ["log"]
}

// The samples' labels are below 4, so some of these are new and some are taken.
type Name = Int where 0 <= it < 6

// Renames a result by each table in turn, and compares it with the graph that's renamed likewise.
fn expect_right(original: Graph<Int, Int>, hiding: [Int], tables: [Map<Int, Int>]) {
  var minimized = minimize(original, hiding), graph = copy original, hidden = copy hiding
  for given in tables {
    var names = copy given
    if model.first_clash(graph, hidden, names.map((before, after) => (before, after)))
        is some(clash) {
      expect minimized.renamed(names) fails NameClash { hidden: clash }

      // No seen label has such a high name, so the rest of the table can still be tried.
      for label in hidden { names[label] = 10 + (given.get(label) else label) }
    }

    entries = names.map((before, after) => (before, after))
    graph = model.relabeled(graph, entries)
    hidden = hidden.map(label => model.name_after(entries, label))
    earlier = minimized
    minimized = earlier.renamed(names)
    expect minimized.hidden == Set.of(hidden).keys()
    expect minimized.groups().map(members => members[0]).is_sorted()

    members =
      minimized.groups().map(nodes => Set.of(nodes.map(node => earlier.group_of[node])).keys())
    expect minimized.graph == model.folded(model.relabeled(earlier.graph, entries), hidden, members)
  }

  expect_pairs_agree(minimized, graph, hidden)
}

fn table_of(entries: [(Name, Name)]) -> Map<Int, Int> {
  Map<Int, Int>.of(entries, entry => (entry.0, entry.1))
}

test "a renamed result agrees with the model" (sketch: Sketch, entries: List<(Name, Name)>) {
  expect_right(sketch.graph(), each([], [0], [4, 1]), [table_of(entries)])
}

test "a workflow that's renamed twice agrees with the model" (
  seed: u16,
  first: List<(Name, Name)>,
  second: List<(Name, Name)>,
) {
  expect_right(samples.silent_runs(seed, 14), each([], [1, 0]), [table_of(first), table_of(second)])
}

// The test's text for each pair of nodes.
fn explanations<Tag: Key + Copy + Owned + Shown, Label: Key + Copy + Owned + Shown>(
  minimized: Minimized<Tag, Label>,
) -> List<Text?> {
  var texts = List<Text?>()
  for a in 0..minimized.group_of.size {
    for b in 0..minimized.group_of.size {
      texts.push(minimized.distinguish(a, b).map(test => "{test}"))
    }
  }

  texts
}

// Minimizes the graph with these names for its labels, hiding those that have these numbers.
fn minimize_as(graph: Graph<Int, Int>, labels: [Text], hiding: [Size]) -> Result {
  minimize(samples.with_values<Text, Text>(graph, ["a", "b"], labels), hiding.map(at => labels[at]))
}

fn expect_same(found: Result, expected: Result) {
  expect found.group_of == expected.group_of and found.graph == expected.graph
  expect found.hidden == expected.hidden and explanations(found) == explanations(expected)
}

test "an empty table changes nothing, and nor does an entry for a label that isn't there" {
  first = minimize(generated())
  expect_same(rename(first, each([], [("x", "y")], [("x", "e1")])), first)
}

test "an empty table keeps the tests, where minimizing the smaller graph would choose others" {
  first = minimize_as(samples.silent_runs(59, 14), ["w", "x", "y", "z"], [1, 0])
  expect_same(rename(first, []), first)
}

test "a generated result's tests change only in their labels" (seed: u16) {
  graph = each(samples.silent_runs(seed, 14), samples.near_copies(seed))
  hiding: List<Size> = each([], [1, 0])
  first = minimize_as(graph, ["w", "x", "y", "z"], hiding)
  expect_same(rename(first, each([], [("unused", "y")])), first)

  // Minimizing only compares labels for equality, so it makes the same choices under other names.
  expect_same(
    rename(first, [("w", "x"), ("x", "w"), ("z", "do")]),
    minimize_as(graph, ["x", "w", "y", "do"], hiding),
  )
}
