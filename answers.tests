// The nodes are on the first three pages.
type Near = Int where 0 <= it < 3 * page_size

test "the answers are those that a map would hold" (puts: List<(Bool, Near, Bool)>) {
  var answers = Answers(), model = Map<(Size, Size), Bool>()
  for (is_second, node, answer) in puts {
    answers.put(Int(is_second), node, answer)
    model[(Int(is_second), node)] = answer
  }

  for check in 0..2 {
    for node in 0..3 * page_size { expect answers.get(check, node) == model.get((check, node)) }
  }
}
