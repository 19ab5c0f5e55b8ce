// Reads a lone I, V or X as a letter or a numeral. In a name it's a letter only if it comes first.
// An answer's words may come in any order, so there the list decides.
import ./chart { Chart, NodeId }
import ./typos
import ./words { Phrase }

// Reads an answer. The x of "chromosome x" is a letter if the list has X chromosome, while those of
// "x rib" and "factor x" are still tens.
pub fn read(list: Chart, typed: Str) -> Phrase {
  claim result.written == typed

  Phrase.with_letters(typed, letter_places(list, typed))
}

fn letter_places(list: Chart, typed: Str) -> List<Size> {
  pieces = words.pieces_of(typed)
  var places = List<Size>()
  for letter in words.lone_letters {
    if not pieces.has(letter) or not is_about_name_with(list, typed, letter) { continue }
    numbered = words_numbered_by(list, letter)
    for at, piece in pieces {
      if piece != letter { continue }
      is_numeral =
        word_before(pieces, at) is some(word) and numbered.any(own => typos.is_close(word, own))
      if not is_numeral { places.push(at) }
    }
  }

  places
}

// Returns whether the rest of an answer is like a name that starts with this letter, in one of its
// words or as a whole.
fn is_about_name_with(list: Chart, typed: Str, letter: Str) -> Bool {
  others = other_words(typed)
  rest = Phrase.with_letters(typed, []).key.letters
  whole = "{letter}{rest}"
  any id, node in list.nodes {
    node.names.any(name => {
      if name.key.letters == whole { return true }
      if name.words.first() != letter { return false }
      if name.words.size == 1 and name.ends_in_minus {
        return others.all(word => context_of(list, id).any(own => typos.is_close(word, own)))
      }

      other_words(name.written).any(own => others.any(word => typos.is_close(word, own)))
        or (typos.is_close(whole, name.key.letters) and not list.vocabulary.has(rest))
    })
  }
}

// Returns the words that may come with a name such as "X-", which has no others of its own.
fn context_of(list: Chart, id: NodeId) -> List<Text> {
  names = list.groups_around(id).flat_map(group => list.nodes[group].names)
  list.extra_words + names.flat_map(name => other_words(name.written))
}

fn other_words(text: Str) -> List<Text> {
  words.pieces_of(text)
    .filter(piece => not words.is_mark(piece) and not words.is_lone_letter(piece))
}

// Returns the words that have this letter after them in a name, as "factor" does in Factor X.
fn words_numbered_by(list: Chart, letter: Str) -> List<Text> {
  var found = List<Text>()
  for node in list.nodes {
    for name in node.names {
      pieces = words.pieces_of(name.written)
      for at, piece in pieces {
        if piece == letter and word_before(pieces, at) is some(word) { found.push_unique(word) }
      }
    }
  }

  found
}

fn word_before(pieces: [Text], at: Size) -> Text? {
  pieces[..at].last_where(piece => not words.is_mark(piece))
}
