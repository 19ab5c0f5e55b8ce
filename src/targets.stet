// Which entries the command line asks for.
import ./chart { Chart, NodeId }
import ./words { Phrase }

pub data NoSuchGroup { name: Text }

pub NoSuchGroup is Shown {
  fn text(self) -> LogLine { "the list has no group called {@name}" }
}

// Returns the entries of every group that has one of these names, or with no names, every entry.
pub fn within(list: Chart, group_names: [Text]) -> Set<NodeId> {
  if group_names.is_empty() { return Set.of(list.entries(chart.root)) }

  var entries = Set<NodeId>()
  for name in group_names {
    wanted = Phrase(name)
    groups = list.ids_where(id => not list.is_entry(id) and list.has_name_in_any_case(id, wanted))
    if groups.is_empty() { fail NoSuchGroup { name } }

    // The list's title yields to a group of the same name.
    for group in groups {
      if group != chart.root or groups.size == 1 { entries.extend(list.entries(group)) }
    }
  }

  entries
}
