// Decides whether a broad answer narrows the open question, or is about something else. Joined, the
// two are read in any order, so the middle of "middle phalanx" could pass for the middle finger's.
// Here each word stays with the one that it was said of.
import ./chart { Chart, NodeId }
import ./letters
import ./reading { Reading }
import ./typos
import ./words { Phrase }

// A word and the one that it was said of, which follows it in some name.
data Pair { word: Text, next: Text }

// A broad answer, and the entries that it could mean by itself.
pub type Broad { text: Text, words: List<Text>, pairs: List<Pair>, candidates: List<NodeId> }

// `parts` are the answers that were joined to make it. A word that was said of another in one of
// them stays so, whatever it now stands beside.
pub fn Broad.new(list: Chart, whole: Str, parts: [Text], take candidates: List<NodeId>) -> Broad {
  said = letters.read(list, whole).words
  firm = parts.flat_map(part => pairs_in(list, letters.read(list, part).words, candidates))
  loose = pairs_in(list, said, candidates).filter(pair => firm.all(own => own.word != pair.word))
  Broad { text: whole, words: said, pairs: firm + loose, candidates }
}

// A word is said of the one after it if a candidate has those two together, or else of the one
// before it, as in "phalanx, middle".
fn pairs_in(list: Chart, typed: [Text], candidates: [NodeId]) -> List<Pair> {
  said = typed.filter(word => not list.extra_words.has(word))
  var pairs = List<Pair>()
  for at, word in said {
    for place in [at + 1, at - 1] {
      next = said.get(place) else continue
      if words.is_number(word) or words.is_number(next) { continue }
      pair = Pair { word, next }
      if candidates.any(entry => pair.is_in(list, entry)) {
        pairs.push(pair)
        break
      }
    }
  }

  pairs
}

// `joined` has the entries that the two would mean together.
pub fn narrows(list: Chart, question: Broad, reply: Broad, joined: [NodeId]) -> Bool {
  said = question.words + reply.words
  var ruled_out = question.rules_out(list, joined, said).union(reply.rules_out(list, joined, said))

  // A word such as "four" is misspelled only while it's by itself.
  if is_misspelled(list, "{question.text} {reply.text}") {
    ruled_out.extend(question.could_not_mean(list, joined) + reply.could_not_mean(list, joined))
  }

  echoes = echoed_words(list, question, reply)
  joined.any(entry => not ruled_out.has(entry))
    and not joined.any(entry => needs_echo(list.nodes[entry].names, echoes, said))
}

// An answer isn't respelled to suit the other, so "wrist" can't make "cuniform" Hamate. One that's
// spelled right may still be a group's word, as "thoracic" is for the ribs.
fn Broad.could_not_mean(self, list: Chart, entries: [NodeId]) -> List<NodeId> {
  others = Set.of(entries).difference(Set.of(@candidates)).keys()
  if is_misspelled(list, @text) { return others }
  strict = Reading.strict(letters.read(list, @text))
  others.filter(entry => {
    not ([entry] + list.groups_around(entry)).any(id => strict.describes(list, id))
  })
}

fn is_misspelled(list: Chart, text: Str) -> Bool {
  Reading.forgiving(letters.read(list, text), list) is not none
}

// Returns the entries that have a pair's first word apart from its second, and are named like a
// candidate but with another word that was said in place of that word or that pair. So "middle
// phalanx" and "distal" rule out Distal phalanx 3, and "middle finger" and "ring" Middle phalanx 4.
fn Broad.rules_out(self, list: Chart, entries: [NodeId], said: [Text]) -> Set<NodeId> {
  var found = Set<NodeId>()
  for pair in @pairs {
    var blanks = Set<Text>()
    for candidate in @candidates {
      for name in list.nodes[candidate].names {
        for at in pair.places_in(name) {
          blanks.extend([with_blank(name, at, at + 1), with_blank(name, at, at + 2)])
        }
      }
    }

    found.extend(entries.filter(entry => {
      names = list.nodes[entry].names
      not pair.is_in(list, entry)
        and names.any(name => has_word(name.words, pair.word))
        and names.any(name => any at, word in name.words {
          has_word(said, word) and blanks.has(with_blank(name, at, at + 1))
        })
    }))
  }

  found
}

fn with_blank(name: Phrase, start: Size, end: Size) -> Text {
  (name.words[..start] + ["_"] + name.words[end..]).join(" ")
}

// Returns the question's words that the reply only says again. After "middle phalanx", the middle
// of "middle phalanges" is one, and that of "middle finger" isn't.
fn echoed_words(list: Chart, question: Broad, reply: Broad) -> List<Text> {
  reply.pairs
    .filter(again => {
      has_word(question.words, again.word) and question.pairs.all(first => {
        not typos.is_close(first.word, again.word) or first.owners(list) == again.owners(list)
      })
    })
    .map(again => again.word)
}

// Returns whether an echo would count as the second of a word that a name has twice, as in "middle
// finger middle phalanx", while none of the entry's other names was said.
fn needs_echo(names: [Phrase], echoes: [Text], said: [Text]) -> Bool {
  has_number = said.any(word => words.is_number(word))
  names.any(name => doubles_any(name, echoes)) and not names.any(name => {
    not doubles_any(name, echoes) and name.words.all(word => if words.is_number(word) {
      has_number
    } else {
      has_word(said, word)
    })
  })
}

fn doubles_any(name: Phrase, wanted: [Text]) -> Bool {
  name.words.any(word => name.words.count(same => same == word) > 1 and has_word(wanted, word))
}

// Either answer may be misspelled, so words are compared loosely throughout.
fn has_word(among: [Text], word: Str) -> Bool { among.any(other => typos.is_close(other, word)) }

fn Pair.places_in(self, name: Phrase) -> List<Size> {
  var places = List<Size>()
  for at in 1..name.words.size {
    if typos.is_close(@word, name.words[at - 1]) and typos.is_close(@next, name.words[at]) {
      places.push(at - 1)
    }
  }

  places
}

fn Pair.is_in(self, list: Chart, id: NodeId) -> Bool {
  list.nodes[id].names.any(name => not @places_in(name).is_empty())
}

fn Pair.owners(self, list: Chart) -> List<NodeId> { list.ids_where(id => @is_in(list, id)) }
