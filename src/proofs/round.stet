// The terms of the claims on a round, and the claims that compare two rounds. None of this runs.
part of round

// What a question and its reply say. A reply goes after the question, unless its only number starts
// it and has a word of its own to go with. Only claims use this, so keep it apart from
// `replies.goes_first`.
fn together(list: Chart, asked: Str, reply: Str) -> Text {
  said = letters.read(list, reply)
  if said.words is [first, _, ..] and words.is_number(first) and said.key.numbers.size == 1 {
    "{reply} {asked}"
  } else {
    "{asked} {reply}"
  }
}

// Says that an answer is broad, and doesn't narrow the question.
spec fn changes_subject(list: Chart, open: Question, typed: Str) -> Bool {
  joined = judge.verdict(list, together(list, open.asked, typed)).meant()
  judge.verdict(list, typed) is :too_broad(candidates)
    and not narrowing.narrows(list, open, Question(typed, candidates), joined)
}

// Says that a target is neither named nor hinted, and that any open question marks it.
spec fn Round.may_hint(self, id: NodeId) -> Bool {
  is_marked = if @question is some(open) { open.candidates.has(id) } else { true }
  @targets.has(id) and not @named.has(id) and not @hinted.has(id) and is_marked
}

// A drill never makes an answer easier. This gives one answer to a
// drill and to a whole round that has the same question open.
pub fn earns_as_whole_round(
  edit drill: Round,
  edit whole: Round,
  typed: Str,
  entry: NodeId,
) -> Bool {
  proved require identical(drill.list, whole.list) and drill.question == whole.question
  proved require not whole.is_drill and not whole.named.has(entry) and not drill.named.has(entry)

  claim result

  in_drill = drill.answer(typed)
  in_whole = whole.answer(typed)
  in_drill.verdict == in_whole.verdict
    and drill.named.has(entry) == (drill.targets.has(entry) and whole.named.has(entry))
}

// A hint never changes how an answer is judged. This gives one answer
// to two rounds that differ only in their hints.
pub fn earns_as_without_hints(edit aided: Round, edit unaided: Round, typed: Str) -> Bool {
  proved require identical(aided.list, unaided.list) and aided.question == unaided.question
  proved require aided.targets == unaided.targets and aided.named == unaided.named

  claim result

  with_hints = aided.answer(typed)
  without_hints = unaided.answer(typed)
  with_hints.verdict == without_hints.verdict and aided.named == unaided.named
}
