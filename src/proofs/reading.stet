// Why a Reading names just the nodes that meaning.stet says its answer does.
part of reading

pub proof fn names_as_specified(
  reading: Reading,
  list: Chart,
  answer: Phrase,
  spelling: Spelling,
  id: NodeId,
) {
  require id < list.nodes.size
  claim if reading.is_of(list, answer, spelling) {
    reading.names(list, id) == meaning.reads_as(list, answer, spelling, id)
  }

  if not reading.is_of(list, answer, spelling) { return }
  prove every name in list.nodes[id].names {
    reading.covers(name) == meaning.gives_in_full(list, answer, spelling, name)
  } by {
    covers_as_specified(reading, list, answer, spelling, name)
  }

  prove every at in 0..answer.words.size {
    list.nodes[id].has_any(reading.choices[at])
        == meaning.is_word_of(list, answer, spelling, answer.words[at], id)
      and belongs(list, id, reading.choices[at])
        == meaning.fits(list, answer, spelling, answer.words[at], id)
  } by {
    belongs_as_specified(reading.choices[at], list, answer, spelling, answer.words[at], id)
  }
}

proof fn covers_as_specified(
  reading: Reading,
  list: Chart,
  answer: Phrase,
  spelling: Spelling,
  name: Phrase,
) {
  require reading.is_of(list, answer, spelling)
  claim reading.covers(name) == meaning.gives_in_full(list, answer, spelling, name)

  prove every meant in name.words {
    reading.choices.count(choice => choice.has(meant))
      == answer.words.count(word => meaning.may_mean(list, answer, spelling, word, meant))
  }
}

proof fn belongs_as_specified(
  choice: [Text],
  list: Chart,
  answer: Phrase,
  spelling: Spelling,
  word: Str,
  id: NodeId,
) {
  require id < list.nodes.size
  require every meant: Text {
    choice.has(meant) == meaning.may_mean(list, answer, spelling, word, meant)
  }

  claim list.nodes[id].has_any(choice) == meaning.is_word_of(list, answer, spelling, word, id)
  claim belongs(list, id, choice) == meaning.fits(list, answer, spelling, word, id)
}

pub proof fn other_group_as_specified(reading: Reading, list: Chart, answer: Phrase, id: NodeId) {
  require id < list.nodes.size and reading.is_of(list, answer, :with_slips)
  claim if shared_words.gives_other_group(list, reading, id) {
    meaning.may_give_other_group(list, answer, id)
  }

  prove every at in 0..answer.words.size {
    every node in 0..list.nodes.size {
      list.nodes[node].has_any(reading.choices[at])
        == meaning.is_word_of(list, answer, :with_slips, answer.words[at], node)
    }
  }
}
