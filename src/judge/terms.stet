// The terms that the claims on a verdict are written in. Only claims use these, so keep them apart
// from the code that they check.
part of judge

spec fn is_entry_called(list: Chart, id: NodeId, typed: Str) -> Bool {
  list.is_entry(id) and list.has_name(id, typed)
}

pub spec fn is_only_entry_called(list: Chart, entry: NodeId, typed: Str) -> Bool {
  every id in 0..list.nodes.size { is_entry_called(list, id, typed) == (id == entry) }
}

spec fn is_entry_in_any_case(list: Chart, id: NodeId, answer: Phrase) -> Bool {
  list.is_entry(id) and any name in list.nodes[id].names { name.caseless == answer.caseless }
}

// Says that just this entry has the name, once case is ignored but nothing else is.
pub spec fn is_only_entry_in_any_case(list: Chart, entry: NodeId, answer: Phrase) -> Bool {
  every id in 0..list.nodes.size { is_entry_in_any_case(list, id, answer) == (id == entry) }
}

spec fn is_no_entry_in_any_case(list: Chart, answer: Phrase) -> Bool {
  every id in 0..list.nodes.size { not is_entry_in_any_case(list, id, answer) }
}

// Says that just this entry has the name, however it's capitalized, spaced or punctuated.
pub spec fn is_only_entry_like(list: Chart, entry: NodeId, answer: Phrase) -> Bool {
  (every id in 0..list.nodes.size {
    (list.is_entry(id) and list.has_name_like(id, answer)) == (id == entry)
  })
    and (is_only_entry_in_any_case(list, entry, answer) or is_no_entry_in_any_case(list, answer))
    and (answer.ends_in_minus
      or not signs.needs_sign(list, entry)
      or any name in list.nodes[entry].names { answer.is_like(name) and not name.ends_in_minus })
}

// Says that an answer is a count, such as "12 ribs". An entry's name would start with its number,
// but a proof can't see that case leaves a first word alone, so the last line rules those out
// again.
pub spec fn is_count(list: Chart, answer: Phrase) -> Bool {
  answer.leading_cardinal() is some(number)
    and (any word in answer.words[1..] { word.ends_with("s") or word.ends_with("ae") })
    and without_number(list, answer) is :too_broad(_)
    and (every node in list.nodes {
      every name in node.names { name.words.first() != number }
    })
    and is_no_entry_in_any_case(list, answer)
}

// Says that what's typed is a name that just this entry has, in one of the ways that always win.
pub spec fn is_exact_name(list: Chart, entry: NodeId, typed: Str) -> Bool {
  answer = letters.read(list, typed)
  is_only_entry_called(list, entry, typed)
    or is_only_entry_in_any_case(list, entry, answer)
    or (is_only_entry_like(list, entry, answer) and not is_count(list, answer))
}

spec fn is_only_group_name(list: Chart, answer: Phrase) -> Bool {
  is_no_entry_in_any_case(list, answer)
    and (any id in 0..list.nodes.size { list.has_name_like(id, answer) })
    and every id in 0..list.nodes.size {
      not (list.is_entry(id) and list.has_name_like(id, answer))
    }
}

// Says that these are just the entries that the range's members earn, and that each earns one.
pub spec fn are_earned_by(list: Chart, range: NumberRange, entries: [NodeId]) -> Bool {
  (every entry in entries { list.is_entry(entry) and is_earned_by(list, range, entry) })
    and every span in range.spans {
      every number in span.first..=span.last { has_member(list, range, number, entries) }
    }
}

spec fn is_earned_by(list: Chart, range: NumberRange, entry: NodeId) -> Bool {
  any span in range.spans {
    any number in span.first..=span.last { member_earns(list, range, number, entry) }
  }
}

spec fn has_member(list: Chart, range: NumberRange, number: Int, entries: [NodeId]) -> Bool {
  any entry in entries { member_earns(list, range, number, entry) }
}

pub spec fn member_earns(list: Chart, range: NumberRange, number: Int, entry: NodeId) -> Bool {
  opaque

  member_of(range, number) is some(member) and meaning.earns(list, member, entry)
}

// To a proof, this is none if memory runs out.
fn member_of(range: NumberRange, number: Int) -> Phrase? { range.member(number) }

// Says that a verdict on one name earns no more than the answer deserves.
pub spec fn is_fair(list: Chart, answer: Phrase, given: Verdict) -> Bool {
  match given {
    :named(entry) => list.is_entry(entry) and meaning.is_name_of(list, answer, entry)
    :corrected(entry) => list.is_entry(entry) and meaning.is_misspelling_of(list, answer, entry)
    :range(_) => false
    :broken_range(_) | :unclear | :too_broad(_) | :count(_, _) | :unknown => true
  }
}
