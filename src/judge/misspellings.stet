// Judges an answer that has a word that the list doesn't use.
part of judge

// The nearer of two close entries doesn't win, or "fibia" would earn a bone.
fn by_spelling(list: Chart, answer: Phrase) -> Verdict? {
  claim if result is some(given) { is_fair(list, answer, given) }

  forgiving = try Reading.forgiving(answer, list)
  close = close_nodes(list, answer, forgiving)

  // A name whose numbers are out of place isn't what was meant, though it still counts as a rival.
  placed = close.filter(id => places_numbers(list, id, answer, forgiving))

  // Nor is one whose letter is wrong.
  likely = placed.filter(id => keeps_letters(list, id, answer, forgiving))

  // A group that holds just the entry is no rival to it.
  if likely.first_where(id => list.is_entry(id)) is some(only)
      and close.all(id => holds_only(list, id, only)) {
    if by_nearer_broad_answer(list, answer, forgiving, only, close) is some(broad) { return broad }
    if forgiving.contradicts(list, only) { return :unknown }
    twins = signs.twins_in_any_group(list, answer, close, name => {
      forgiving.covers(name) or is_close_as_whole(answer, name)
    })

    return if twins.is_empty() { :corrected(only) } else { ask_which(list, close + twins) }
  }

  if close.size > 1 and placed.any(id => list.is_entry(id)) { return :unclear }
  ask_which(list, likely + list.ids_where(id => forgiving.could_mean(list, id)))
}

fn holds_only(list: Chart, id: NodeId, entry: NodeId) -> Bool {
  require id < list.nodes.size

  claim if result { meaning.holds_only(list, id, entry) }

  list.entries(id) == [entry]
}

// Returns the nodes that an answer is close to, without those that a group in it rules out.
fn close_nodes(list: Chart, answer: Phrase, forgiving: Reading) -> List<NodeId> {
  proved require forgiving.is_of(list, answer, :with_slips)

  claim every id in result {
    id < list.nodes.size and meaning.is_close_to(list, answer, id)
  }

  claim every id in 0..list.nodes.size {
    if meaning.is_close_to(list, answer, id) {
      result.has(id) or meaning.may_give_other_group(list, answer, id)
    }
  }

  prove every id in 0..list.nodes.size {
    if shared_words.gives_other_group(list, forgiving, id) {
      meaning.may_give_other_group(list, answer, id)
    }
  } by {
    reading.other_group_as_specified(forgiving, list, answer, id)
  }

  list.ids_where(
    id => is_close(list, id, answer, forgiving)
      and not shared_words.gives_other_group(list, forgiving, id)
  )
}

// "Cuniform" is two slips from "unciform" and one from "cuneiform", and so is that broad answer.
// Where the two are equally near, it's neither, unless the broad answer could mean only the entry.
fn by_nearer_broad_answer(
  list: Chart,
  answer: Phrase,
  forgiving: Reading,
  entry: NodeId,
  close: [NodeId],
) -> Verdict? {
  claim result is none | some(:too_broad(_)) | some(:unclear)

  var spellings = respelling.word_by_word(list, answer, forgiving, entry)
  for name in close.flat_map(id => list.nodes[id].names) {
    if is_slip_as_whole(answer, name) { spellings.push(respelling.to_whole(answer, name)) }
  }

  // Spaces are ignored only if the entry needs that too, or "vitami c" would be a slip for
  // "vitamin".
  if not forgiving.names(list, entry) {
    spellings += respelling.as_whole(list, answer)
      .filter(run => single_letters.keeps_all(answer, run.answer))
  }

  // There's none if one word has to stand for two of the entry's, and then any other is nearer.
  to_entry = spellings.filter(meant => meant.names(list, entry)).map(meant => meant.slips).min()
  for meant in spellings.sorted_by(spelling => spelling.slips) {
    if to_entry is some(slips) and meant.slips > slips { break }
    if meant.names(list, entry) { continue }
    if (by_name(list, meant.answer) else as_spelled(list, meant.answer)) is some(:too_broad(ids)) {
      if meant.slips != to_entry { return :too_broad(ids) }
      if ids != [entry] { return :unclear }
    }
  }

  none
}

// Returns whether an answer that's close to a node has each number in its place.
fn places_numbers(list: Chart, id: NodeId, answer: Phrase, forgiving: Reading) -> Bool {
  if forgiving.names(list, id) { return forgiving.places_numbers(list, id) }
  list.nodes[id].names.any(name => {
    is_close_as_whole(answer, name) and formulas.keeps_places(answer, name)
  })
}

// Returns whether an answer that's close to a node has each single letter of the name that it
// gives.
fn keeps_letters(list: Chart, id: NodeId, answer: Phrase, forgiving: Reading) -> Bool {
  forgiving.names(list, id) or list.nodes[id].names.any(name => is_slip_as_whole(answer, name))
}

fn is_slip_as_whole(answer: Phrase, name: Phrase) -> Bool {
  is_close_as_whole(answer, name) and single_letters.keeps_all(answer, name)
}

// An answer can be close word by word, or as a whole, which forgives a misplaced space too.
fn is_close(list: Chart, id: NodeId, answer: Phrase, forgiving: Reading) -> Bool {
  require id < list.nodes.size

  claim if forgiving.is_of(list, answer, :with_slips) {
    result == meaning.is_close_to(list, answer, id)
  }

  proof reading.names_as_specified(forgiving, list, answer, :with_slips, id)
  forgiving.names(list, id) or list.nodes[id].names.any(name => is_close_as_whole(answer, name))
}

// An "and" that the name lacks would be a slip for something else, as in "and bonez".
fn is_close_as_whole(answer: Phrase, name: Phrase) -> Bool {
  name.key.numbers == answer.key.numbers
    and typos.is_close(answer.key.letters, name.key.letters)
    and answer.words.count(word => word == "and") <= name.words.count(word => word == "and")
    and single_letters.keeps_first(answer, name)
}
