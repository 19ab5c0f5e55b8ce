// Which entries a group's title would give away, as "Radius and ulna" does Radius.
import ./chart { Chart, NodeId }

// Returns whether a node is inside a region, so that its title doesn't show from the start.
pub fn is_inner_group(list: Chart, id: NodeId) -> Bool {
  list.nodes[id].depth > 1 and not list.is_entry(id)
}

// Says that a group's title is one of an entry's names, or has all the words of one.
pub spec fn gives_away(list: Chart, group: NodeId, entry: NodeId) -> Bool {
  title = list.nodes[group].names[0]
  list.is_entry(entry) and any name in list.nodes[entry].names {
    name.key == title.key or every word in name.words { title.words.has(word) }
  }
}

pub spec fn are_all_found(list: Chart, given_away: [List<NodeId>]) -> Bool {
  given_away.size == list.nodes.size and every group in 0..list.nodes.size {
    every entry in 0..list.nodes.size {
      if is_inner_group(list, group) and gives_away(list, group, entry) {
        given_away[group].has(entry)
      }
    }
  }
}

// Returns the entries that each node's title gives away, for the inner groups.
pub fn of(list: Chart) -> List<List<NodeId>> {
  claim are_all_found(list, result)

  List.filled_by(list.nodes.size, id => {
    if is_inner_group(list, id) { given_away_by(list, id) } else { [] }
  })
}

fn given_away_by(list: Chart, group: NodeId) -> List<NodeId> {
  require group < list.nodes.size

  claim every entry in 0..list.nodes.size {
    if gives_away(list, group, entry) { result.has(entry) }
  }

  title = list.nodes[group].names[0]
  on_show = title.words_on_show()
  list.ids_where(
    id => list.is_entry(id) and list.nodes[id].names.any(name => {
      name.key == title.key or name.words.all(word => on_show.has(word))
    })
  )
}
