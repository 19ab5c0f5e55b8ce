// Why accents don't matter to an exact name.
part of judge

// Says that a name has no number, final minus or lone I, V or X.
spec fn is_plain(name: Phrase) -> Bool {
  name.key.numbers.is_empty() and not name.ends_in_minus and not words.has_lone_letter(name.written)
}

// Says that no other entry has a name with these letters, or the name that was typed, in any case.
spec fn has_no_rival(list: Chart, entry: NodeId, name: Phrase, answer: Phrase) -> Bool {
  every other in 0..list.nodes.size {
    if other != entry and list.is_entry(other) {
      every rival in list.nodes[other].names {
        rival.key != name.key and rival.caseless != answer.caseless
      }
    }
  }
}

// A proof knows nothing of a call that runs out of memory.
spec fn can_be_compared(list: Chart, answer: Phrase) -> Bool {
  every id in 0..list.nodes.size {
    if list.is_entry(id) { list.has_name_like(id, answer) returns _ }
  }
}

// A plain name is exact whatever accents it's typed with, so by the claims on `verdict`,
// `Round.answer` and `App.submit`, it earns its entry.
pub proof fn accents_do_not_matter(list: Chart, entry: NodeId, name: Phrase, typed: Str) {
  require list.is_entry(entry) and list.nodes[entry].names.has(name) and is_plain(name)
  require words.differ_only_in_accents(typed, name.written)

  claim if letters.read(list, typed) returns answer {
    if has_no_rival(list, entry, name, answer) and can_be_compared(list, answer) {
      is_exact_name(list, entry, typed)
    }
  }

  if letters.read(list, typed) returns answer {
    if has_no_rival(list, entry, name, answer) and can_be_compared(list, answer) {
      words.case_and_accents_are_ignored(answer, name)
      same_letters_are_enough(list, entry, name, answer)
    }
  }
}

proof fn same_letters_are_enough(list: Chart, entry: NodeId, name: Phrase, answer: Phrase) {
  require list.is_entry(entry) and list.nodes[entry].names.has(name)
  require answer.key == name.key and name.key.numbers.is_empty() and not name.ends_in_minus
  require has_no_rival(list, entry, name, answer) and can_be_compared(list, answer)
  claim is_only_entry_like(list, entry, answer)
  claim not is_count(list, answer)
}
