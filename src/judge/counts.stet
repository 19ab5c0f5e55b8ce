// A count, such as "12 ribs", says how many there are and not which.
part of judge

// Judges an answer that starts with its only number, which isn't an ordinal.
fn by_count(list: Chart, answer: Phrase, number: Str) -> Verdict? {
  claim result is none | some(:count(_, _))
  claim if answer.leading_cardinal() == number and is_no_entry_in_any_case(list, answer) {
    (result is not none) == is_count(list, answer)
  }

  has_plural = answer.words[1..].any(word => word.ends_with("s") or word.ends_with("ae"))
  if not has_plural { return none }

  starts_name = list.nodes.any(node => node.names.any(name => name.words.first() == number))
  if starts_name { return none }
  :too_broad(candidates) = without_number(list, answer) else return none
  :count(answer.after_first_word(), candidates)
}

// "Twelv costae" is a count too. Many words are a slip from a number, as "light" is from eight, so
// one is taken for a count only where it would earn an entry that has that number.
fn by_misspelled_count(list: Chart, answer: Phrase, entry: NodeId) -> Verdict? {
  claim result is none | some(:count(_, _))

  number = try answer.misspelled_cardinal()
  is_numbered = list.nodes[entry].names.any(name => name.key.numbers.has(number))
  if is_numbered { by_count(list, answer, number) } else { none }
}

fn without_number(list: Chart, answer: Phrase) -> Verdict {
  subject = letters.read(list, answer.after_first_word())
  by_name(list, subject) else by_likeness(list, subject)
}
