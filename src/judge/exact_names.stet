// Judges an answer that's an entry's name, give or take its case, accents, spacing and punctuation.
part of judge

// Judges an answer that's typed as the list writes a name, in any case.
fn by_written_name(list: Chart, answer: Phrase) -> Verdict? {
  claim if result is some(given) { is_fair(list, answer, given) }
  claim (result is none) == is_no_entry_in_any_case(list, answer)
  claim every entry in 0..list.nodes.size {
    if is_only_entry_called(list, entry, answer.written) { result == some(:named(entry)) }
  }

  claim every entry in 0..list.nodes.size {
    if is_only_entry_in_any_case(list, entry, answer) { result == some(:named(entry)) }
  }

  prove every id in 0..list.nodes.size {
    if is_entry_called(list, id, answer.written) { is_entry_in_any_case(list, id, answer) }
  }

  by_exact_name(list, answer.written) else in_any_case(list, answer)
}

fn by_name(list: Chart, answer: Phrase) -> Verdict? {
  claim if result is some(given) { is_fair(list, answer, given) }
  claim if is_only_group_name(list, answer) { result is none }
  claim every entry in 0..list.nodes.size {
    if is_only_entry_like(list, entry, answer) { result == some(:named(entry)) }
  }

  alike = list.ids_where(id => list.is_entry(id) and list.has_name_like(id, answer))
  twins = signs.twins(list, answer, alike, name => answer.is_like(name))
  if alike.size < 2 and twins.is_empty() { return choose(alike) }

  // Of the names with these letters and numbers, the one that's written most like the answer wins.
  by_written_name(list, answer) else as_broad(list, alike + twins)
}

// This tells apart names such as "Co" and "CO".
fn by_exact_name(list: Chart, typed: Str) -> Verdict? {
  claim result is none | some(:named(_)) | some(:too_broad(_))
  claim if result is some(:named(entry)) { is_entry_called(list, entry, typed) }
  claim if result is some(:too_broad(ids)) {
    ids.size > 1 and ids[0] != ids[1] and every id in ids { is_entry_called(list, id, typed) }
  }

  claim every entry in 0..list.nodes.size {
    if is_only_entry_called(list, entry, typed) { result == some(:named(entry)) }
  }

  claim if result is not none {
    any id in 0..list.nodes.size { is_entry_called(list, id, typed) }
  }

  choose(list.ids_where(id => list.is_entry(id) and list.has_name(id, typed)))
}

// This tells apart names such as "Côte" and "Côté".
fn in_any_case(list: Chart, answer: Phrase) -> Verdict? {
  claim result is none | some(:named(_)) | some(:too_broad(_))
  claim if result is some(:named(entry)) { is_entry_in_any_case(list, entry, answer) }
  claim (result is none) == is_no_entry_in_any_case(list, answer)

  claim every entry in 0..list.nodes.size {
    if is_only_entry_in_any_case(list, entry, answer) { result == some(:named(entry)) }
  }

  choose(list.ids_where(id => list.is_entry(id) and list.has_name_in_any_case(id, answer)))
}

// Accepts an entry that was named in full, unless others were too.
fn choose(entries: [NodeId]) -> Verdict? {
  match entries {
    [] => none
    [only] => :named(only)
    else => :too_broad(entries)
  }
}
