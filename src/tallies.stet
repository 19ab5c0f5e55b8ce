// How many of a group's entries have been named.
import ./chart { Chart, NodeId }

pub data Tally { named: Size, total: Size }

pub fn Tally.is_complete(self) -> Bool { @named == @total }

pub fn of(list: Chart, named: Set<NodeId>, id: NodeId) -> Tally {
  require id < list.nodes.size

  claim result.total == entries_before(list, list.end_of(id)) - entries_before(list, id)
  claim result.named == named_before(list, named, list.end_of(id)) - named_before(list, named, id)

  var tally = Tally { named: 0, total: 0 }
  for inner in id..list.end_of(id) {
    if not list.is_entry(inner) { continue }
    tally.total += 1
    if named.has(inner) { tally.named += 1 }
  }

  tally
}

spec fn entries_before(list: Chart, end: Size) -> Int {
  if end == 0 { return 0 }
  entries_before(list, end - 1) + if list.is_entry(end - 1) { 1 } else { 0 }
}

spec fn named_before(list: Chart, named: Set<NodeId>, end: Size) -> Int {
  if end == 0 { return 0 }
  named_before(list, named, end - 1)
    + if list.is_entry(end - 1) and named.has(end - 1) { 1 } else { 0 }
}

pub proof fn entry_counts_once(list: Chart, named: Set<NodeId>, entry: NodeId) {
  require list.is_entry(entry)
  claim of(list, named, entry) == Tally { named: if named.has(entry) { 1 } else { 0 }, total: 1 }
}

pub proof fn group_is_sum_of_parts(list: Chart, named: Set<NodeId>, group: NodeId) {
  require group < list.nodes.size and not list.is_entry(group)
  claim of(list, named, group).total == list.parts(group).sum(id => of(list, named, id).total)
  claim of(list, named, group).named == list.parts(group).sum(id => of(list, named, id).named)

  adjacent_tallies_add_up(list, named, list.parts(group), group + 1, list.end_of(group))
}

proof fn adjacent_tallies_add_up(
  list: Chart,
  named: Set<NodeId>,
  ids: [NodeId],
  start: Size,
  end: Size,
) {
  require list.are_adjacent(ids, start, end)
  claim ids.sum(id => of(list, named, id).total)
    == entries_before(list, end) - entries_before(list, start)
  claim ids.sum(id => of(list, named, id).named)
    == named_before(list, named, end) - named_before(list, named, start)

  if ids.last() is some(last) {
    adjacent_tallies_add_up(list, named, ids[..ids.size - 1], start, last)
  }
}
