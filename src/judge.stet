// Decides what an answer means. That never depends on what has been named so far.
import ./chart { Chart, NodeId }
import ./reading { Reading }
import ./words { Phrase }

pub type Verdict =
  | named(NodeId)
  | too_broad(List<NodeId>)  // the entries that it could mean
  | unknown

pub fn verdict(list: Chart, typed: Str) -> Verdict {
  answer = Phrase(typed)
  by_exact_name(list, typed) else by_key(list, answer) else by_words(list, answer) else :unknown
}

// This comes before `by_key`, to tell apart names such as "Co" and "CO".
fn by_exact_name(list: Chart, typed: Str) -> Verdict? {
  choose(list.ids_where(id => list.is_entry(id) and list.has_name(id, typed)))
}

fn by_key(list: Chart, answer: Phrase) -> Verdict? {
  matches = list.ids_where(id => list.nodes[id].names.any(name => name.key == answer.key))
  choose(matches.filter(id => list.is_entry(id))) else ask_which(list, matches)
}

fn by_words(list: Chart, answer: Phrase) -> Verdict? {
  strict = Reading.strict(answer)
  choose(list.ids_where(id => list.is_entry(id) and strict.names(list, id)))
    else ask_which(list, list.ids_where(id => strict.describes(list, id)))
}

// Accepts an entry that was named in full, unless others were too.
fn choose(entries: [NodeId]) -> Verdict? {
  match entries {
    [] => none
    [only] => :named(only)
    else => :too_broad(entries)
  }
}

// Asks which of the entries in these nodes is meant.
fn ask_which(list: Chart, nodes: [NodeId]) -> Verdict? {
  var entries = nodes.flat_map(id => list.entries(id)).sorted()
  entries.dedup()
  if entries.is_empty() { none } else { :too_broad(entries) }
}
