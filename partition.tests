const node_count = 9

type Member = Int where 0 <= it < node_count

test "the smaller side gets the new block, whether or not it was named" {
  var partition = Partition.new(5)
  partition.split_by(each([1, 3].list(), [0, 2, 4].list()).map(node => Size(node)), 1)
  expect partition.members(1).sorted() == [1, 3]
  expect partition.members(0).sorted() == [0, 2, 4]
}

test "a split reaches every block that it cuts across" {
  var partition = Partition.new(6)
  partition.split_by([1, 3, 5], 1)
  partition.split_by([5, 0], 2)
  expect partition.members(0).sorted() == [2, 4] and partition.members(1).sorted() == [1, 3]
  expect partition.is_alone(5) and partition.is_alone(0) and not partition.is_alone(1)
}

test "two nodes are together until a split names just one of them" (
  rounds: List<List<List<Member>>>,
) {
  var partition = Partition.new(node_count)
  for round, splits in rounds {
    for nodes in splits { partition.split_by(nodes.map(node => Size(node)), round) }
  }

  block_count = partition.block_count()
  history = partition.into_history()
  expect Set.of(history.block_of).size == block_count
  for a in 0..node_count {
    for b in 0..node_count {
      parted = rounds.find_where(splits => splits.any(nodes => nodes.has(a) != nodes.has(b)))
      expect history.parting_round(a, b) == parted
      for round in 0..rounds.size {
        are_apart = parted is some(first) and first <= round
        expect (history.block_after(round, a) != history.block_after(round, b)) == are_apart
      }
    }
  }
}
