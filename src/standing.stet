// Which groups came last in a round. A group races only the groups beside it, so Carpals is
// compared with Metacarpals, and not with the Hand that holds it.
import ./chart { NodeId }
import ./round { Round }

// The average turn on which a group's entries were named, kept as a fraction so that ties are
// exact.
data Lateness { turns: Int, entries: Size }

fn Lateness.is_after(self, other: Lateness) -> Bool {
  @turns * other.entries > other.turns * @entries
}

// Returns the groups that came last, the outermost first. Groups that tie for last all count,
// unless none is ahead of them.
pub fn last_groups(current: Round) -> List<NodeId> {
  list = current.list.value
  var turn_of = Map<NodeId, Size>()
  for turn, entry in current.named.keys() { turn_of[entry] = turn }

  // A forgotten entry comes after any that could have been named.
  forgotten_turn = current.score().total
  var last = List<NodeId>()
  for outer in list.ids_where(id => not list.is_entry(id)) {
    rivals = list.parts(outer).filter(inner => not list.is_entry(inner))
    times = rivals.map(group => {
      entries = list.entries(group)
      Lateness {
        turns: entries.sum(entry => turn_of.get(entry) else forgotten_turn),
        entries: entries.size,
      }
    })

    for at, time in times {
      if is_last(time, times) { last.push(rivals[at]) }
    }
  }

  last.sorted_by(group => list.nodes[group].depth)
}

fn is_last(time: Lateness, times: [Lateness]) -> Bool {
  not times.any(other => other.is_after(time)) and times.any(other => time.is_after(other))
}
