// How much of a name a hint shows.
import unicode
import ./chart { Chart, NodeId }
import ./signs
import ./words { Phrase }

const max_characters = 3

// Returns as much of the start of an entry's title as gives no name away. So T10's is "T" until T1
// has been recalled, and then "T1".
pub fn start_of(list: Chart, recalled: Set<NodeId>, entry: NodeId) -> Text {
  for count in reverse 1..=max_characters {
    start = unicode.first_graphemes(list.title(entry), count)
    if not gives_away(list, recalled, Phrase(start)) { return start }
  }

  ""
}

fn gives_away(list: Chart, recalled: Set<NodeId>, start: Phrase) -> Bool {
  any id, node in list.nodes {
    list.is_entry(id) and not recalled.has(id) and node.names.any(name => spells(list, start, name))
  }
}

fn spells(list: Chart, start: Phrase, name: Phrase) -> Bool {
  if name.caseless == start.caseless { return true }
  has_words = name.key == start.key or name.words.all(word => start.words.has(word))
  has_words and not signs.leaves_out_sign(list, start, name)
}
