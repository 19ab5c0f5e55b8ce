// What a misspelled answer may have been meant as, and how many slips away each of those is.
import ./chart { Chart, NodeId }
import ./reading { Reading }
import ./single_letters
import ./typos
import ./words { Phrase }

pub data Respelling { answer: Phrase, slips: Int }

// Returns the spellings to weigh against each other, for an answer that's close to just this entry.
// `close` has the entry, and any of its groups that the answer is close to.
pub fn all(
  list: Chart,
  answer: Phrase,
  forgiving: Reading,
  entry: NodeId,
  close: [NodeId],
) -> List<Respelling> {
  var unspaced =
    close.flat_map(id => list.nodes[id].names).filter(name => is_close_without_spaces(answer, name))

  // Parts of names are tried without spaces only if the entry needs that too, or "vitami c" would
  // be a slip for "vitamin".
  if not forgiving.names(list, entry) { unspaced += close_parts_of_names(list, answer) }

  word_by_word(list, answer, forgiving, entry)
    + unspaced.filter(meant => single_letters.keeps_all(answer, meant)).map(meant => Respelling {
      answer: meant,
      slips: typos.count_slips(answer.key.letters, meant.key.letters),
    })
}

// Returns whether an answer is close to a name once the letters of each are run together. An "and"
// that the name lacks would be a slip for something else, as in "and bonez".
pub fn is_close_without_spaces(answer: Phrase, name: Phrase) -> Bool {
  name.key.numbers == answer.key.numbers
    and typos.is_close(answer.key.letters, name.key.letters)
    and answer.words.count(word => word == "and") <= name.words.count(word => word == "and")
    and single_letters.keeps_first(answer, name)
}

// Returns the nearest spellings for each node that the answer describes, and those that differ from
// them in one word. Trying every mixture would take too long for an answer with many slips, so ties
// go either all to the words that name the entry or all to others.
fn word_by_word(
  list: Chart,
  answer: Phrase,
  forgiving: Reading,
  entry: NodeId,
) -> List<Respelling> {
  typed = answer.words
  given =
    list.nodes[entry].names.filter(name => forgiving.covers(name)).flat_map(name => name.words)

  // With at most one word in doubt, any node leads to all of the spellings. That saves a search of
  // the list for each member of a range.
  in_doubt = List.filled_by(typed.size, at => forgiving.meanings(at).size).count(size => size > 1)
  described: List<NodeId> = if in_doubt <= 1 and forgiving.describes(list, entry) {
    [entry]
  } else {
    list.ids_where(id => forgiving.describes(list, id))
  }

  var nearest = Set<List<Text>>()
  for id in described {
    for favors_entry in [true, false] {
      nearest.add(List.filled_by(typed.size, at => {
        forgiving.meanings_for(list, id, at)
            .min_by(meant => (slips_between(typed[at], meant), given.has(meant) != favors_entry))
          else panic("an answer that describes a node has no word that's foreign to it")
      }))
    }
  }

  var spellings = copy nearest
  for spelling in nearest {
    for at, word in typed {
      for meant in forgiving.meanings(at) {
        spellings.add(List.filled_by(typed.size, place => {
          if typed[place] == word { meant } else { spelling[place] }
        }))
      }
    }
  }

  spellings.map(spelling => {
    var slips = 0
    for at, word in typed { slips += slips_between(word, spelling[at]) }
    Respelling { answer: Phrase.of_words(spelling), slips }
  })
}

// A number that's spelled out gets just one slip.
fn slips_between(word: Str, meant: Str) -> Int {
  if word != meant and words.is_number(meant) { 1 } else { typos.count_slips(word, meant) }
}

// Returns the parts of names that are close to the answer if spaces are ignored, as "cuneiform" is
// to "cunei form".
fn close_parts_of_names(list: Chart, answer: Phrase) -> List<Phrase> {
  var runs = Set<List<Text>>()
  for node in list.nodes {
    for name in node.names {
      if not answer.key.numbers.all(number => name.key.numbers.has(number)) { continue }
      for start in 0..name.words.size {
        for end in start + 1..=name.words.size {
          key = words.key_of(name.words[start..end])
          if key.numbers == answer.key.numbers and typos.is_close(answer.key.letters, key.letters) {
            runs.add(name.words[start..end])
          }
        }
      }
    }
  }

  runs.map(run => Phrase.of_words(run))
}

// A group's name is a broad answer, even if it has all the words of an entry's.
pub fn Respelling.names(self, list: Chart, entry: NodeId) -> Bool {
  if list.has_name_like(entry, @answer) { return true }
  Reading.strict(@answer).means(list, entry) and not any id in 0..list.nodes.size {
    not list.is_entry(id) and list.has_name_like(id, @answer)
  }
}
