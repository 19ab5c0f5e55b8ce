// How many of a group's targets have been named. In a whole round, every entry is a target.
import ./chart { Chart, NodeId }

pub data Tally { named: Size, total: Size }

pub fn Tally.is_complete(self) -> Bool { @named == @total }

pub fn of(list: Chart, targets: Set<NodeId>, named: Set<NodeId>, id: NodeId) -> Tally {
  require id < list.nodes.size

  claim result.total
    == targets_before(list, targets, list.end_of(id)) - targets_before(list, targets, id)
  claim result.named
    == named_before(list, targets, named, list.end_of(id)) - named_before(list, targets, named, id)

  var tally = Tally { named: 0, total: 0 }
  for inner in id..list.end_of(id) {
    if not list.is_entry(inner) or not targets.has(inner) { continue }
    tally.total += 1
    if named.has(inner) { tally.named += 1 }
  }

  tally
}

spec fn targets_before(list: Chart, targets: Set<NodeId>, end: Size) -> Int {
  if end == 0 { return 0 }
  targets_before(list, targets, end - 1)
    + if list.is_entry(end - 1) and targets.has(end - 1) { 1 } else { 0 }
}

spec fn named_before(list: Chart, targets: Set<NodeId>, named: Set<NodeId>, end: Size) -> Int {
  if end == 0 { return 0 }
  named_before(list, targets, named, end - 1)
    + if list.is_entry(end - 1) and targets.has(end - 1) and named.has(end - 1) { 1 } else { 0 }
}

pub proof fn entry_counts_once(
  list: Chart,
  targets: Set<NodeId>,
  named: Set<NodeId>,
  entry: NodeId,
) {
  require list.is_entry(entry)
  claim of(list, targets, named, entry)
    == if targets.has(entry) {
      Tally { named: if named.has(entry) { 1 } else { 0 }, total: 1 }
    } else {
      Tally { named: 0, total: 0 }
    }
}

pub proof fn group_is_sum_of_parts(
  list: Chart,
  targets: Set<NodeId>,
  named: Set<NodeId>,
  group: NodeId,
) {
  require group < list.nodes.size and not list.is_entry(group)
  claim of(list, targets, named, group).total
    == list.parts(group).sum(id => of(list, targets, named, id).total)
  claim of(list, targets, named, group).named
    == list.parts(group).sum(id => of(list, targets, named, id).named)

  adjacent_tallies_add_up(list, targets, named, list.parts(group), group + 1, list.end_of(group))
}

proof fn adjacent_tallies_add_up(
  list: Chart,
  targets: Set<NodeId>,
  named: Set<NodeId>,
  ids: [NodeId],
  start: Size,
  end: Size,
) {
  require list.are_adjacent(ids, start, end)
  claim ids.sum(id => of(list, targets, named, id).total)
    == targets_before(list, targets, end) - targets_before(list, targets, start)
  claim ids.sum(id => of(list, targets, named, id).named)
    == named_before(list, targets, named, end) - named_before(list, targets, named, start)

  if ids.last() is some(last) {
    adjacent_tallies_add_up(list, targets, named, ids[..ids.size - 1], start, last)
  }
}
