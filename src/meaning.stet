// What it takes for an answer to name an entry, or to be close to one. Only claims use this. It's
// written apart from the code that judges answers, so that one slip can't change both.
import ./chart { Chart, NodeId }
import ./typos
import ./words { Phrase }

// Whether an answer's words are taken as they're spelled, or may have slips in them.
pub type Spelling = as_typed | with_slips

// Says that a word is the one that's meant, or beside a number its plural, as in "ribs 3".
pub spec fn stands_for(answer: Phrase, word: Str, meant: Str) -> Bool {
  word == meant or (answer.key.numbers.size > 0 and word == meant + "s")
}

// Says that a word isn't a number or "and", and isn't one that the list uses.
pub spec fn is_misspelled(list: Chart, answer: Phrase, word: Str) -> Bool {
  not words.is_number(word)
    and word != "and"
    and not any known in list.vocabulary { stands_for(answer, word, known) }
}

pub spec fn is_slip_for(list: Chart, answer: Phrase, word: Str, meant: Str) -> Bool {
  (any known in list.vocabulary {
    typos.are_close(word, known) and stands_for(answer, known, meant)
  }) or any number in words.misspelled_numbers(word) { stands_for(answer, number, meant) }
}

pub spec fn may_mean(
  list: Chart,
  answer: Phrase,
  spelling: Spelling,
  word: Str,
  meant: Str,
) -> Bool {
  opaque

  if spelling is :with_slips and is_misspelled(list, answer, word) {
    is_slip_for(list, answer, word, meant)
  } else {
    stands_for(answer, word, meant)
  }
}

// Says that the answer has every word of a name, as often as the name does, and keeps the parts of
// a number such as 3.1 together.
pub spec fn gives_in_full(list: Chart, answer: Phrase, spelling: Spelling, name: Phrase) -> Bool {
  name.words.size <= answer.words.size
    and (every meant in name.words {
      answer.words.count(word => may_mean(list, answer, spelling, word, meant))
        >= name.words.count(other => other == meant)
    })
    and every at in 1..name.words.size {
      if words.is_number(name.words[at - 1]) and words.is_number(name.words[at]) {
        any place in 1..answer.words.size {
          may_mean(list, answer, spelling, answer.words[place - 1], name.words[at - 1])
            and may_mean(list, answer, spelling, answer.words[place], name.words[at])
        }
      }
    }
}

pub spec fn is_word_of(
  list: Chart,
  answer: Phrase,
  spelling: Spelling,
  word: Str,
  id: NodeId,
) -> Bool {
  id < list.nodes.size and any name in list.nodes[id].names {
    any meant in name.words { may_mean(list, answer, spelling, word, meant) }
  }
}

// Says that a word is the node's own, one of the list's extra words, or a group's around it.
pub spec fn fits(list: Chart, answer: Phrase, spelling: Spelling, word: Str, id: NodeId) -> Bool {
  is_word_of(list, answer, spelling, word, id)
    or (any extra in list.extra_words { may_mean(list, answer, spelling, word, extra) })
    or any group in list.groups_around(id) { is_word_of(list, answer, spelling, word, group) }
}

// Says that the answer is one of a node's names in any order, with no word that's foreign to it.
pub spec fn reads_as(list: Chart, answer: Phrase, spelling: Spelling, id: NodeId) -> Bool {
  id < list.nodes.size
    and (any name in list.nodes[id].names { gives_in_full(list, answer, spelling, name) })
    and (any word in answer.words { is_word_of(list, answer, spelling, word, id) })
    and every word in answer.words { fits(list, answer, spelling, word, id) }
}

// Says that if a name's first word is a single letter, the answer starts with that letter.
spec fn keeps_initial(answer: Phrase, name: Phrase) -> Bool {
  if name.words.first() is some(first) and first.char_count() == 1 and not words.is_number(first) {
    answer.key.letters.starts_with(first)
  } else {
    true
  }
}

// Says that an answer is close to one of a node's names, word by word or as a whole. Either way,
// each "and" in it stands for itself.
pub spec fn is_close_to(list: Chart, answer: Phrase, id: NodeId) -> Bool {
  opaque

  id < list.nodes.size
    and (reads_as(list, answer, :with_slips, id) or any name in list.nodes[id].names {
      name.key.numbers == answer.key.numbers
        and typos.are_close(answer.key.letters, name.key.letters)
        and answer.words.count(word => word == "and") <= name.words.count(word => word == "and")
        and keeps_initial(answer, name)
    })
}

// Says that a name has a word, its singular or plural, or one that's close to it.
pub spec fn has_word_like(name: Phrase, word: Str) -> Bool {
  any own in name.words {
    word == own or words.are_singular_and_plural(word, own) or typos.are_close(word, own)
  }
}

// Says that a word fits a node only by way of titles or regions that each hold a group with that
// word too, as "radius" fits the ulna's Head under the title "Radius and ulna". For the title, a
// word like it will do.
pub spec fn may_give_other_group(list: Chart, answer: Phrase, id: NodeId) -> Bool {
  opaque

  id < list.nodes.size and any word in answer.words {
    (any outer in [id] + list.groups_around(id) {
      is_word_of(list, answer, :with_slips, word, outer)
    })
      and every outer in [id] + list.groups_around(id) {
        if is_word_of(list, answer, :with_slips, word, outer) {
          any inner in 0..list.nodes.size {
            chart.is_group_inside(list.nodes, inner, outer)
              and (is_word_of(list, answer, :with_slips, word, inner)
                or (outer == chart.root and any meant: Text {
                  may_mean(list, answer, :with_slips, word, meant)
                    and any name in list.nodes[inner].names { has_word_like(name, meant) }
                }))
          }
        }
      }
  }
}

// Says that an answer has a misspelled word, and is close to this entry and to no other entry or
// group, apart from a group that holds just this entry, and those that it may have ruled out by
// giving a group.
pub spec fn is_misspelling_of(list: Chart, answer: Phrase, entry: NodeId) -> Bool {
  opaque

  list.is_entry(entry)
    and (any word in answer.words { is_misspelled(list, answer, word) })
    and is_close_to(list, answer, entry)
    and every id in 0..list.nodes.size {
      if is_close_to(list, answer, id) {
        holds_only(list, id, entry) or may_give_other_group(list, answer, id)
      }
    }
}

// Says that a node is this entry, or a group that has it and no other.
pub spec fn holds_only(list: Chart, id: NodeId, entry: NodeId) -> Bool {
  id <= entry < list.end_of(id)
    and every inner in id..list.end_of(id) { list.is_entry(inner) == (inner == entry) }
}

// Says that an answer gives one of an entry's names in full, with no slip in it.
pub spec fn is_name_of(list: Chart, answer: Phrase, entry: NodeId) -> Bool {
  opaque

  list.is_entry(entry)
    and (list.has_name_in_any_case(entry, answer)
      or list.has_name_like(entry, answer)
      or reads_as(list, answer, :as_typed, entry))
}

// These are the only two ways to earn an entry.
pub spec fn earns(list: Chart, answer: Phrase, entry: NodeId) -> Bool {
  is_name_of(list, answer, entry) or is_misspelling_of(list, answer, entry)
}
