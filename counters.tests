test "a source is emptied when the last edge leaves a counter, which is then reused" {
  edges = [
    Edge { from: 0, label: 0, to: 0 },
    Edge { from: 0, label: 0, to: 1 },
    Edge { from: 1, label: 0, to: 1 },
  ]
  var counters = Counters.new(2, 3), sources = List<Size>(), emptied = List<Size>()
  counters.separate(edges, [0, 1, 2], edit sources, edit emptied)
  expect sources == [0, 1] and emptied.is_empty()
  for _ in 0..100 {
    counters.separate(edges, [1, 2], edit sources, edit emptied)
    expect sources == [0, 1] and emptied.has(1)
  }

  expect counters.counts.size <= 5
  counters.separate(edges, [0, 1], edit sources, edit emptied)
  counters.separate(edges, [1], edit sources, edit emptied)
  expect sources == [0] and emptied.is_empty()
}
