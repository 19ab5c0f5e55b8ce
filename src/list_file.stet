// Loads a list of the player's own.
import cli
import io
import ./chart { Chart, NodeId }
import ./judge
import ./outline
import ./words

pub data Unanswerable { title: Text, group: Text }

pub Unanswerable is Shown {
  fn text(self) -> LogLine {
    "{@title} in {@group} can't be told from another entry, so give it a name of its own"
  }
}

// The file's name is the title, unless the list has one.
pub fn load(file: cli.File) -> Chart {
  file_name = file.text().cut_last('/').1 else file.text()
  parse(io.read_text(file.path()), file_name.trim_suffix(".txt"))
}

// A list that could never be finished is refused.
fn parse(text: Str, fallback_title: Str) -> Chart {
  list = outline.parse(text, fallback_title)
  for entry in without_own_name(list) {
    if not can_single_out(list, entry) {
      fail Unanswerable {
        title: list.title(entry),
        group: list.title(list.groups_around(entry)[0]),
      }
    }
  }

  list
}

// Returns the entries that share all of their names with others.
fn without_own_name(list: Chart) -> List<NodeId> {
  entries = list.entries(chart.root)
  var owners = Map<words.Key, Set<NodeId>>()
  for entry in entries {
    for name in list.nodes[entry].names { owners.get_or_insert(name.key, Set()).add(entry) }
  }

  entries.filter(entry => list.nodes[entry].names.all(name => owners[name.key].size > 1))
}

// Tries each name alone, and then with more and more of the groups around it.
fn can_single_out(list: Chart, entry: NodeId) -> Bool {
  groups = list.groups_around(entry).map(group => " {list.title(group)}")
  for count in 0..=groups.size {
    for name in list.nodes[entry].names {
      if judge.verdict(list, name.written + groups[..count].join("")) == :named(entry) {
        return true
      }
    }
  }

  false
}
