// Compares an answer with a node word by word, so that the order of the words doesn't matter and a
// group's name can tell two entries apart, as in "distal phalanx 2 of the foot".
part proofs/reading

import ./chart { Chart, Node, NodeId }
import ./formulas
import ./meaning { Spelling }
import ./numbering
import ./shared_words
import ./typos
import ./words { Phrase }

// An answer's words, and for each of them the words that it may stand for.
pub type Reading { typed: List<Text>, pub readonly choices: List<List<Text>> }

// Says that the choices are just what each of the answer's words may mean.
pub spec fn Reading.is_of(self, list: Chart, answer: Phrase, spelling: Spelling) -> Bool {
  @choices.size == answer.words.size and every at, word in answer.words {
    every meant: Text {
      @choices[at].has(meant) == meaning.may_mean(list, answer, spelling, word, meant)
    }
  }
}

// Takes each word as it's spelled.
pub fn Reading.strict(answer: Phrase) -> Reading {
  claim result.choices.size == answer.words.size
  claim every at, word in answer.words {
    every meant: Text {
      result.choices[at].has(meant) == meaning.stands_for(answer, word, meant)
    }
  }

  Reading { typed: answer.words, choices: answer.words.map(word => with_singulars(answer, [word])) }
}

// Lets each word that the list doesn't use, apart from "and", stand for those that it's close to.
// Returns none if there is no such word, since "metacarpal 1 of the foot" is a wrong answer and not
// a misspelling.
pub fn Reading.forgiving(answer: Phrase, list: Chart) -> Reading? {
  claim (result is not none)
    == any word in answer.words { meaning.is_misspelled(list, answer, word) }
  claim if result is some(reading) { reading.is_of(list, answer, :with_slips) }

  known = list.vocabulary
  var choices = Reading.strict(answer).choices, has_misspelling = false
  for at, word in answer.words {
    invariant has_misspelling
      == any done in 0..at { meaning.is_misspelled(list, answer, answer.words[done]) }
    invariant every done in 0..at {
      every meant: Text {
        choices[done].has(meant)
          == meaning.may_mean(list, answer, :with_slips, answer.words[done], meant)
      }
    }

    // The words still to come are taken as they're spelled.
    invariant every later in at..answer.words.size {
      every meant: Text {
        choices[later].has(meant) == meaning.stands_for(answer, answer.words[later], meant)
      }
    }

    if words.is_number(word) or word == "and" { continue }
    if choices[at].any(meant => known.has(meant)) { continue }
    close = known.keys().filter(meant => typos.is_close(word, meant))
    choices[at] = with_singulars(answer, close + words.misspelled_numbers(word))
    prove meaning.is_misspelled(list, answer, word)
    prove every meant: Text {
      choices[at].has(meant) == meaning.is_slip_for(list, answer, word, meant)
    }

    has_misspelling = true
  }

  if has_misspelling { Reading { typed: answer.words, choices } } else { none }
}

// Beside a number, a plural stands for its singular, as in "ribs 3".
fn with_singulars(answer: Phrase, take choice: List<Text>) -> List<Text> {
  claim every meant: Text {
    result.has(meant) == any word in old choice { meaning.stands_for(answer, word, meant) }
  }

  if answer.key.numbers.is_empty() { return choice }
  singulars = choice.filter_map(word => word.strip_suffix("s").map(singular => "{singular}"))
  choice + singulars
}

// Returns the words that the one at this place may be a slip for, or just that word if it's right.
pub fn Reading.meanings(self, at: Size) -> List<Text> {
  if @choices[at].has(@typed[at]) { [@typed[at]] } else { @choices[at] }
}

// The same, without those that are foreign to a node.
pub fn Reading.meanings_for(self, list: Chart, id: NodeId, at: Size) -> List<Text> {
  @meanings(at).filter(meant => meant == @typed[at] or belongs(list, id, [meant]))
}

// Returns whether the answer uses a word of the node's own, and none that's foreign to it.
pub fn Reading.describes(self, list: Chart, id: NodeId) -> Bool {
  require id < list.nodes.size

  @choices.any(choice => list.nodes[id].has_any(choice))
    and @choices.all(choice => belongs(list, id, choice))
}

// Returns whether the answer describes the node, and has every word of one of its names.
pub fn Reading.names(self, list: Chart, id: NodeId) -> Bool {
  require id < list.nodes.size

  claim never panics

  list.nodes[id].names.any(name => @covers(name)) and @describes(list, id)
}

// Returns whether the answer names the node, with each number in its place and no other group.
pub fn Reading.means(self, list: Chart, id: NodeId) -> Bool {
  require id < list.nodes.size

  @names(list, id)
    and @places_numbers(list, id)
    and not shared_words.gives_other_group(list, self, id)
}

// Returns whether the answer describes the node, and has no number that's wrong for it. "O2H" isn't
// part of H2O.
pub fn Reading.could_mean(self, list: Chart, id: NodeId) -> Bool {
  require id < list.nodes.size

  if not @describes(list, id) or shared_words.gives_other_group(list, self, id) { return false }
  taken = numbering.taken_by_groups(list, self, id) else return false
  rest = @without(taken)
  not list.nodes[id].names.any(name => not rest.keeps_order(name) and rest.covers(name))
}

// Returns whether an answer that names a node does so with each number in its place. The 1 of
// "chapter 1 verse" is the chapter's, so that isn't Verse 1.
pub fn Reading.places_numbers(self, list: Chart, id: NodeId) -> Bool {
  require id < list.nodes.size

  taken = numbering.taken_by_groups(list, self, id) else return false
  rest = @without(taken)
  list.nodes[id].names.any(name => rest.covers(name) and rest.keeps_order(name))
}

// The words in these places stand for nothing in the result.
fn Reading.without(self, places: [Size]) -> Reading {
  var choices = @choices
  for place in places { choices[place].clear() }
  Reading { typed: @typed, choices }
}

fn Reading.keeps_order(self, name: Phrase) -> Bool { formulas.keeps_order(@typed, @choices, name) }

// Returns whether an answer that names this entry points to another one too.
pub fn Reading.contradicts(self, list: Chart, entry: NodeId) -> Bool {
  @spells_another(list, entry)
    or any at in 1..@choices.size { @starts_another(list, entry, at - 1) }
}

// Returns whether a word and the next start another entry's name, which has all the words of the
// one that was given. "Phalanx 2 of the middle finger" starts "middle finger middle phalanx", and
// so isn't Middle phalanx 2.
fn Reading.starts_another(self, list: Chart, entry: NodeId, at: Size) -> Bool {
  own_names = list.nodes[entry].names
  given = own_names.filter(name => @covers(name))
  if given.any(name => name.has_any(@choices[at + 1])) { return false }

  // The two may be added from a synonym, as they are in "middle phalanges 3 middle finger".
  if own_names.any(name => @has_start(name, at))
      and given.any(name => @without([at]).covers(name)) {
    return false
  }

  given.any(name => {
    lettered = name.words.filter(word => not words.is_number(word))
    if lettered.size < 2 or not @choices[at].has(lettered[0]) { return false }
    list.entries(chart.root).any(other => {
      other != entry
        and list.nodes[other].names.any(rival => @has_start(rival, at) and has_all(rival, lettered))
    })
  })
}

// A word that's wanted twice is needed twice.
fn has_all(name: Phrase, wanted: [Text]) -> Bool {
  wanted.all(word => name.words.count(own => own == word) >= wanted.count(same => same == word))
}

// Returns whether the answer has a name's first two words at this place.
fn Reading.has_start(self, name: Phrase, at: Size) -> Bool {
  name.words.size > 1 and @choices[at].has(name.words[0]) and @choices[at + 1].has(name.words[1])
}

// Returns whether a word from a name that the answer gives only in part makes it another entry's
// name too. In "distal middle phalanx 3", "middle" comes from "middle finger distal phalanx".
fn Reading.spells_another(self, list: Chart, entry: NodeId) -> Bool {
  own_names = list.nodes[entry].names
  borrowed = @choices.filter(choice => {
    not list.is_extra(choice)
      and not list.groups_around(entry)
        .any(group => shared_words.keeps(list, group, choice, self, entry))
      and not own_names.any(name => name.has_any(choice) and @covers(name))
  })

  // A name that's part of the entry's own, as Nasal is of Inferior nasal concha, is no rival.
  not borrowed.is_empty() and list.entries(chart.root).any(other => {
    list.nodes[other].names.any(rival => {
      borrowed.any(choice => rival.has_any(choice))
        and @covers(rival)
        and not own_names.any(name => rival.words.all(word => name.words.has(word)))
    })
  })
}

// Returns whether the answer has the whole of a name.
pub fn Reading.covers(self, name: Phrase) -> Bool {
  has_whole_name(@choices, name, (choice, meant) => choice.has(meant))
}

// Returns whether each word of a name has one in `said` that counts for it. A word that the name
// has twice is needed twice, as in "middle finger middle phalanx".
pub fn has_whole_name(
  said: [List<Text>],
  name: Phrase,
  counts_for: fn([Text], Str) -> Bool,
) -> Bool {
  name.words.size <= said.size
    and name.words.all(meant => {
      said.count(choice => counts_for(choice, meant)) >= name.words.count(same => same == meant)
    })
    and numbering.keeps_together(said, name)
}

fn belongs(list: Chart, id: NodeId, choice: [Text]) -> Bool {
  require id < list.nodes.size

  list.nodes[id].has_any(choice) or is_context(list, id, choice)
}

fn is_context(list: Chart, id: NodeId, choice: [Text]) -> Bool {
  require id < list.nodes.size

  claim never panics
  claim terminates

  list.is_extra(choice) or list.groups_around(id).any(group => list.nodes[group].has_any(choice))
}
