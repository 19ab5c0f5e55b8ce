fn always_last_of(rounds: [List<NodeId>]) -> List<NodeId> {
  History { rounds: rounds.map(last_groups => Played { named: 1, last_groups }) }.always_last()
}

test "a group is always last if it was in every round, and there were at least two" {
  expect always_last_of([]) == [] and always_last_of([[1, 2]]) == []
  expect always_last_of([[1, 2], [2, 3]]) == [2]
  expect always_last_of([[2], [3], [2]]) == []
}

test "only the last five rounds count" {
  expect always_last_of([[3], [2], [2], [2], [2]]) == []
  expect always_last_of([[3], [2], [2], [2], [2], [2]]) == [2]
}
