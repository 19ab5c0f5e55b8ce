// Which target gets the next hint, and how much of its name that shows.
import unicode
import ./chart { Chart, NodeId }
import ./round { Round }
import ./signs
import ./words { Phrase }

const max_characters = 3

// The chart has a group's own entries before those of the groups inside it.
pub fn next_target(current: Round) -> NodeId? {
  entries = if current.question is some(open) { open.candidates } else { current.targets.keys() }
  entries
    .filter(entry => current.is_still_to_name(entry) and not current.hinted.has(entry))
    .min_by(entry => (current.list.nodes[entry].parent else chart.root, entry))
}

// Says that a text is one of a node's names in any case, or has all the words of one. A name that
// ends in a minus may need that sign too. Only claims use this, so keep it apart from `spells`.
pub spec fn shows_name(list: Chart, text: Str, id: NodeId) -> Bool {
  not text.is_empty() and id < list.nodes.size and any name in list.nodes[id].names {
    name.caseless == unicode.name_key(text)
      or (not name.ends_in_minus and every word in name.words { Phrase(text).words.has(word) })
  }
}

// Returns as much of the start of an entry's title as gives no name away. So T10's is "T" until T1
// has been recalled, and then "T1".
pub fn start_of(list: Chart, recalled: Set<NodeId>, entry: NodeId) -> Text {
  claim list.title(entry).starts_with(result)
  claim every id in 0..list.nodes.size {
    if list.is_entry(id) and shows_name(list, result, id) { recalled.has(id) }
  }

  for count in reverse 1..=max_characters {
    start = unicode.first_graphemes(list.title(entry), count)
    if not spells_unrecalled_name(list, recalled, start) { return start }
  }

  ""
}

fn spells_unrecalled_name(list: Chart, recalled: Set<NodeId>, text: Str) -> Bool {
  claim every id in 0..list.nodes.size {
    if list.is_entry(id) and shows_name(list, text, id) { result or recalled.has(id) }
  }

  start = Phrase(text)
  any id, node in list.nodes {
    list.is_entry(id) and not recalled.has(id) and node.names.any(name => spells(list, start, name))
  }
}

fn spells(list: Chart, start: Phrase, name: Phrase) -> Bool {
  if name.caseless == start.caseless { return true }
  has_words = name.key == start.key or name.words.all(word => start.words.has(word))
  has_words and not signs.leaves_out_sign(list, start, name)
}
