// A misspelling has to keep each word of a name that's a single letter. Word by word it always
// does, since so short a word gets no slip. These are for an answer that's compared without its
// spaces.
import unicode
import ./typos
import ./words { Phrase }

// A name's first letter may be all that sets it apart, so "chromosomes" isn't X chromosome. A name
// that fails this isn't even a rival.
pub fn keeps_first(answer: Phrase, name: Phrase) -> Bool {
  first = name.words.first() else return true
  first.char_count() != 1 or words.is_number(first) or answer.key.letters.starts_with(first)
}

// Returns whether an answer that's close to a name has each of its single letters, since "vitamin
// d" isn't Vitamin C. One may be run into the next word, if no other letter stands alone.
pub fn keeps_all(answer: Phrase, name: Phrase) -> Bool {
  has_other = answer.single_letters().any(at => not name.words.has(answer.words[at]))
  name.single_letters().all(at => {
    (answer.words.has(name.words[at]) or not has_other) and is_letter_in_place(answer, name, at)
  })
}

// A letter is in its place if the letters on each side of it account for all of the slips.
fn is_letter_in_place(answer: Phrase, name: Phrase, at: Size) -> Bool {
  (typed, letter) = (answer.key.letters, name.words[at])
  before = words.key_of(name.words[..at]).letters
  after = words.key_of(name.words[at + 1..]).letters
  slips = typos.count_slips(typed, name.key.letters)
  unicode.char_indices(typed).any(((start, _)) => {
    typed[start..].strip_prefix(letter) is some(rest) and any early in 0..=slips {
      typos.is_within(typed[..start], before, early) and typos.is_within(rest, after, slips - early)
    }
  })
}
