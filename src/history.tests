fn always_last_of(rounds: [List<NodeId>]) -> List<NodeId> {
  History { rounds: rounds.map(last_groups => Played { named: 1, last_groups }) }.always_last()
}

test "a group is always last if it was in every round, and there were at least two" {
  expect always_last_of([]) == [] and always_last_of([[1, 2]]) == []
  expect always_last_of([[1, 2], [2, 3]]) == [2]
  expect always_last_of([[2], [3], [2]]) == []
}

test "only the last five rounds count" {
  expect always_last_of([[3], [2], [2], [2], [2]]) == []
  expect always_last_of([[3], [2], [2], [2], [2], [2]]) == [2]
}

type Entry = Int where 0 <= it <= 2

data Drawn { is_drill: Bool, targets: [Entry; 2], forgotten: Entry }

test "an entry is weak until it's been recalled twice since it was forgotten" (drawn: List<Drawn>) {
  var past = History { rounds: [Played { named: 1, last_groups: [] }] }, owed = [0; 3]
  for step in drawn {
    asked: Set<NodeId> = if step.is_drill {
      Set.of(step.targets.map(id => Size(id)))
    } else {
      Set.of([0, 1, 2])
    }

    forgotten = asked.filter(entry => entry == step.forgotten)
    drilled: Set<NodeId>? = if step.is_drill { asked } else { none }
    past.add(Played { named: 1, last_groups: [] }, Attempt { drilled, forgotten })

    for entry in asked {
      owed[entry] = if forgotten.has(entry) { 2 } else { owed[entry] - 1 }
    }

    for entry in 0..3 { expect past.is_weak(entry) == (owed[entry] > 0) }
  }

  expect past.rounds.size == 1 + drawn.count(step => not step.is_drill)
}
