// Decides whether a broad answer narrows the open question, or is about something else. Joined, the
// two are read in any order, so the middle of "middle phalanx" could pass for the middle finger's.
// Here each word stays with the one that it was said of.
import ./chart { Chart, NodeId }
import ./letters
import ./questions { Question }
import ./reading { Reading }
import ./typos
import ./words { Phrase }

// A word and the one that it was said of, which follows it in some name.
data Pair { word: Text, next: Text }

// `reply` is the question that a broad answer would bring alone, and `joined` has the entries that
// the two would mean together. If there are none, there's nothing to rule out.
pub fn narrows(list: Chart, open: Question, reply: Question, joined: [NodeId]) -> Bool {
  if joined.is_empty() { return true }

  asked = letters.read(list, open.asked).words
  replied = letters.read(list, reply.asked).words
  asked_pairs = pairs_of(list, open, asked)
  replied_pairs = pairs_of(list, reply, replied)
  said = asked + replied

  var ruled_out = Set<NodeId>()
  for pair in asked_pairs { ruled_out.extend(pair.rules_out(list, open, joined, said)) }
  for pair in replied_pairs { ruled_out.extend(pair.rules_out(list, reply, joined, said)) }

  // A word such as "four" is misspelled only while it's by itself.
  if has_misspelled_word(list, "{open.asked} {reply.asked}") {
    ruled_out.extend(could_not_mean(list, open, joined) + could_not_mean(list, reply, joined))
  }

  echoes =
    replied_pairs.filter(pair => pair.echoes(list, asked, asked_pairs)).map(pair => pair.word)
  joined.any(entry => not ruled_out.has(entry))
    and not joined.any(entry => needs_echo(list.nodes[entry].names, echoes, said))
}

// `said` has the question's words. A word that was said of another in one of its parts stays so,
// whatever it now stands beside.
fn pairs_of(list: Chart, question: Question, said: [Text]) -> List<Pair> {
  as_joined = pairs_in(list, said, question.candidates)
  if question.parts.size == 1 { return as_joined }

  firm = question.parts.flat_map(part => {
    pairs_in(list, letters.read(list, part).words, question.candidates)
  })

  firm + as_joined.filter(pair => firm.all(own => own.word != pair.word))
}

// A word is said of the one after it if a candidate has those two together, or else of the one
// before it, as in "phalanx, middle".
fn pairs_in(list: Chart, typed: [Text], candidates: [NodeId]) -> List<Pair> {
  said = typed.filter(word => not list.extra_words.has(word))
  var pairs = List<Pair>()
  for at, word in said {
    for place in [at + 1, at - 1] {
      next = said.get(place) else continue
      if words.is_number(word) or words.is_number(next) { continue }
      pair = Pair { word, next }
      if candidates.any(entry => pair.is_in(list, entry)) {
        pairs.push(pair)
        break
      }
    }
  }

  pairs
}

// An answer isn't respelled to suit the other, so "wrist" can't make "cuniform" Hamate. One that's
// spelled right may still be a group's word, as "thoracic" is for the ribs.
fn could_not_mean(list: Chart, question: Question, entries: [NodeId]) -> List<NodeId> {
  others = Set.of(entries).difference(Set.of(question.candidates)).keys()
  if has_misspelled_word(list, question.asked) { return others }
  strict = Reading.strict(letters.read(list, question.asked))
  others.filter(entry => {
    not ([entry] + list.groups_around(entry)).any(id => strict.describes(list, id))
  })
}

fn has_misspelled_word(list: Chart, text: Str) -> Bool {
  Reading.forgiving(letters.read(list, text), list) is not none
}

// Returns the entries that have a pair's first word apart from its second, and are named like a
// candidate but with another word that was said in place of that word or that pair. So "middle
// phalanx" and "distal" rule out Distal phalanx 3, and "middle finger" and "ring" Middle phalanx 4.
fn Pair.rules_out(
  self,
  list: Chart,
  question: Question,
  entries: [NodeId],
  said: [Text],
) -> List<NodeId> {
  var blanks = Set<Text>()
  for candidate in question.candidates {
    for name in list.nodes[candidate].names {
      for at in @places_in(name) {
        blanks.extend([with_blank(name, at, at + 1), with_blank(name, at, at + 2)])
      }
    }
  }

  entries.filter(entry => {
    names = list.nodes[entry].names
    not @is_in(list, entry)
      and names.any(name => has_close_word(name.words, @word))
      and names.any(name => any at, word in name.words {
        has_close_word(said, word) and blanks.has(with_blank(name, at, at + 1))
      })
  })
}

fn with_blank(name: Phrase, start: Size, end: Size) -> Text {
  (name.words[..start] + ["_"] + name.words[end..]).join(" ")
}

// Returns whether a reply's pair only says a word of the question again. After "middle phalanx",
// the middle of "middle phalanges" is an echo, and that of "middle finger" isn't.
fn Pair.echoes(self, list: Chart, asked: [Text], asked_pairs: [Pair]) -> Bool {
  has_close_word(asked, @word) and asked_pairs.all(first => {
    not typos.is_close(first.word, @word) or first.owners(list) == @owners(list)
  })
}

// Returns whether an echo would count as the second of a word that a name has twice, as in "middle
// finger middle phalanx", while none of the entry's other names was said.
fn needs_echo(names: [Phrase], echoes: [Text], said: [Text]) -> Bool {
  has_number = said.any(word => words.is_number(word))
  names.any(name => doubles_any(name, echoes)) and not names.any(name => {
    not doubles_any(name, echoes) and name.words.all(word => if words.is_number(word) {
      has_number
    } else {
      has_close_word(said, word)
    })
  })
}

fn doubles_any(name: Phrase, wanted: [Text]) -> Bool {
  name.words.any(
    word => name.words.count(same => same == word) > 1 and has_close_word(wanted, word)
  )
}

// Either answer may be misspelled, so words are compared loosely throughout.
fn has_close_word(among: [Text], word: Str) -> Bool {
  among.any(other => typos.is_close(other, word))
}

fn Pair.places_in(self, name: Phrase) -> List<Size> {
  var places = List<Size>()
  for at in 1..name.words.size {
    if typos.is_close(@word, name.words[at - 1]) and typos.is_close(@next, name.words[at]) {
      places.push(at - 1)
    }
  }

  places
}

fn Pair.is_in(self, list: Chart, id: NodeId) -> Bool {
  list.nodes[id].names.any(name => not @places_in(name).is_empty())
}

fn Pair.owners(self, list: Chart) -> List<NodeId> { list.ids_where(id => @is_in(list, id)) }
