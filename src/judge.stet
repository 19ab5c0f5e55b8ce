// Decides what an answer means. That never depends on what has been named so far.
import ./chart { Chart, NodeId }
import ./reading { Reading }
import ./typos
import ./words { Phrase }

pub type Verdict =
  | named(NodeId)
  | corrected(NodeId)        // a misspelling of just this entry
  | unclear                  // a misspelling that is close to more than one name
  | too_broad(List<NodeId>)  // the entries that it could mean
  | unknown

pub fn verdict(list: Chart, typed: Str) -> Verdict {
  answer = Phrase(typed)
  by_exact_name(list, typed)
    else by_key(list, answer)
    else by_words(list, answer)
    else by_spelling(list, answer)
    else :unknown
}

// This comes before `by_key`, to tell apart names such as "Co" and "CO".
fn by_exact_name(list: Chart, typed: Str) -> Verdict? {
  choose(list.ids_where(id => list.is_entry(id) and list.has_name(id, typed)))
}

fn by_key(list: Chart, answer: Phrase) -> Verdict? {
  matches = list.ids_where(id => list.nodes[id].names.any(name => name.key == answer.key))
  choose(matches.filter(id => list.is_entry(id))) else ask_which(list, matches)
}

fn by_words(list: Chart, answer: Phrase) -> Verdict? {
  strict = Reading.strict(answer)
  choose(list.ids_where(id => list.is_entry(id) and strict.names(list, id)))
    else ask_which(list, list.ids_where(id => strict.describes(list, id)))
}

// The nearer of two close entries doesn't win, or "fibia" would earn a bone.
fn by_spelling(list: Chart, answer: Phrase) -> Verdict? {
  forgiving = try Reading.forgiving(answer, list)
  close = list.ids_where(id => is_close(list, id, answer, forgiving))
  if close is [only] and list.is_entry(only) { return :corrected(only) }
  if close.any(id => list.is_entry(id)) { return :unclear }
  ask_which(list, close + list.ids_where(id => forgiving.describes(list, id)))
}

// An answer can be close word by word, or as a whole, which forgives a misplaced space too.
fn is_close(list: Chart, id: NodeId, answer: Phrase, forgiving: Reading) -> Bool {
  forgiving.names(list, id) or list.nodes[id].names.any(name => {
    name.key.numbers == answer.key.numbers and typos.is_close(answer.key.letters, name.key.letters)
  })
}

// Accepts an entry that was named in full, unless others were too.
fn choose(entries: [NodeId]) -> Verdict? {
  match entries {
    [] => none
    [only] => :named(only)
    else => :too_broad(entries)
  }
}

// Asks which of the entries in these nodes is meant.
fn ask_which(list: Chart, nodes: [NodeId]) -> Verdict? {
  var entries = nodes.flat_map(id => list.entries(id)).sorted()
  entries.dedup()
  if entries.is_empty() { none } else { :too_broad(entries) }
}
