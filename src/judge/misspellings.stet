// Judges an answer that has a word that the list doesn't use.
part of judge

// How well an answer fits a node that it's close to. The node is a rival whatever the fit, but only
// a good one can be what was meant.
type Fit = good | wrong_letter | misplaced_number

// The nearer of two close entries doesn't win, or "fibia" would earn a bone.
fn by_spelling(list: Chart, answer: Phrase) -> Verdict? {
  claim if result is some(given) { is_fair(list, answer, given) }

  forgiving = try Reading.forgiving(answer, list)
  close = close_nodes(list, answer, forgiving)
  if unrivaled_entry(list, close) is some(entry)
      and fit_of(list, entry, answer, forgiving) is :good {
    spellings = respelling.all(list, answer, forgiving, entry, close)
    return by_nearer_broad_answer(list, entry, spellings)
      else correct_to(list, entry, answer, forgiving, close)
  }

  is_unclear = close.size > 1 and close.any(id => {
    list.is_entry(id) and fit_of(list, id, answer, forgiving) is not :misplaced_number
  })

  if is_unclear { return :unclear }

  // It's a misspelling of no entry, but may be one of a group's name or of part of any name.
  groups =
    close.filter(id => not list.is_entry(id) and fit_of(list, id, answer, forgiving) is :good)
  as_broad(list, groups + list.ids_where(id => forgiving.could_mean(list, id)))
}

// Returns the nodes that an answer is close to, without those that a group in it rules out.
fn close_nodes(list: Chart, answer: Phrase, forgiving: Reading) -> List<NodeId> {
  proved require forgiving.is_of(list, answer, :with_slips)

  claim every id in result {
    id < list.nodes.size and meaning.is_close_to(list, answer, id)
  }

  claim every id in 0..list.nodes.size {
    if meaning.is_close_to(list, answer, id) {
      result.has(id) or meaning.may_give_other_group(list, answer, id)
    }
  }

  prove every id in 0..list.nodes.size {
    if shared_words.gives_other_group(list, forgiving, id) {
      meaning.may_give_other_group(list, answer, id)
    }
  } by {
    reading.other_group_as_specified(forgiving, list, answer, id)
  }

  list.ids_where(
    id => is_close_either_way(list, id, answer, forgiving)
      and not shared_words.gives_other_group(list, forgiving, id)
  )
}

// An answer can be close word by word, or without its spaces, which forgives a misplaced one too.
fn is_close_either_way(list: Chart, id: NodeId, answer: Phrase, forgiving: Reading) -> Bool {
  require id < list.nodes.size

  claim if forgiving.is_of(list, answer, :with_slips) {
    result == meaning.is_close_to(list, answer, id)
  }

  proof reading.names_as_specified(forgiving, list, answer, :with_slips, id)
  forgiving.names(list, id)
    or list.nodes[id].names.any(name => respelling.is_close_without_spaces(answer, name))
}

// Returns the entry among these nodes, if each of the others is a group that holds just that entry.
fn unrivaled_entry(list: Chart, close: [NodeId]) -> NodeId? {
  proved require every id in close { id < list.nodes.size }

  claim if result is some(entry) {
    close.has(entry)
      and list.is_entry(entry)
      and every id in close { meaning.holds_only(list, id, entry) }
  }

  entry = try close.first_where(id => list.is_entry(id))
  if close.all(id => holds_only(list, id, entry)) { entry } else { none }
}

fn holds_only(list: Chart, id: NodeId, entry: NodeId) -> Bool {
  require id < list.nodes.size

  claim if result { meaning.holds_only(list, id, entry) }

  list.entries(id) == [entry]
}

fn fit_of(list: Chart, id: NodeId, answer: Phrase, forgiving: Reading) -> Fit {
  if forgiving.names(list, id) {
    return if forgiving.places_numbers(list, id) { :good } else { :misplaced_number }
  }

  names = list.nodes[id].names.filter(name => respelling.is_close_without_spaces(answer, name))
  if not names.any(name => formulas.keeps_places(answer, name)) { return :misplaced_number }
  if names.any(name => single_letters.keeps_all(answer, name)) { :good } else { :wrong_letter }
}

// "Cuniform" is two slips from "unciform" and one from "cuneiform", and so is that broad answer.
// Where the two are equally near, it's neither, unless the broad answer could mean only the entry.
fn by_nearer_broad_answer(list: Chart, entry: NodeId, spellings: [Respelling]) -> Verdict? {
  claim result is none | some(:too_broad(_)) | some(:unclear)

  // There's none if one word has to stand for two of the entry's, and then any other is nearer.
  to_entry = spellings.filter(meant => meant.names(list, entry)).map(meant => meant.slips).min()
  for meant in spellings.sorted_by(spelling => spelling.slips) {
    if to_entry is some(slips) and meant.slips > slips { break }
    if meant.names(list, entry) { continue }
    if (by_name(list, meant.answer) else as_spelled(list, meant.answer)) is some(:too_broad(ids)) {
      if meant.slips != to_entry { return :too_broad(ids) }
      if ids != [entry] { return :unclear }
    }
  }

  none
}

// Accepts a misspelling of one entry, unless it contradicts itself or leaves out a sign.
fn correct_to(
  list: Chart,
  entry: NodeId,
  answer: Phrase,
  forgiving: Reading,
  close: [NodeId],
) -> Verdict? {
  claim result is none | some(:unknown) | some(:too_broad(_)) or result == some(:corrected(entry))

  if forgiving.contradicts(list, entry) { return :unknown }
  twins = signs.twins_in_any_group(list, answer, close, name => {
    forgiving.covers(name) or respelling.is_close_without_spaces(answer, name)
  })

  if twins.is_empty() { :corrected(entry) } else { as_broad(list, close + twins) }
}
