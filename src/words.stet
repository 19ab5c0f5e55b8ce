// Reduces a name or an answer to words, so that case, accents, punctuation and the way that a
// number is written don't matter.
import text_search
import unicode
import ./formulas
import ./typos

// The ways to spell each number, from 1.
const number_spellings: [[Str; 3]; 20] = [
  ["one", "first", "i"],
  ["two", "second", "ii"],
  ["three", "third", "iii"],
  ["four", "fourth", "iv"],
  ["five", "fifth", "v"],
  ["six", "sixth", "vi"],
  ["seven", "seventh", "vii"],
  ["eight", "eighth", "viii"],
  ["nine", "ninth", "ix"],
  ["ten", "tenth", "x"],
  ["eleven", "eleventh", "xi"],
  ["twelve", "twelfth", "xii"],
  ["thirteen", "thirteenth", "xiii"],
  ["fourteen", "fourteenth", "xiv"],
  ["fifteen", "fifteenth", "xv"],
  ["sixteen", "sixteenth", "xvi"],
  ["seventeen", "seventeenth", "xvii"],
  ["eighteen", "eighteenth", "xviii"],
  ["nineteen", "nineteenth", "xix"],
  ["twenty", "twentieth", "xx"],
]

// The same for each ten, from 30.
const tens_spellings: [[Str; 2]; 7] = [
  ["thirty", "thirtieth"],
  ["forty", "fortieth"],
  ["fifty", "fiftieth"],
  ["sixty", "sixtieth"],
  ["seventy", "seventieth"],
  ["eighty", "eightieth"],
  ["ninety", "ninetieth"],
]

// The numerals that may be letters too.
pub const lone_letters: [Str; 3] = ["i", "v", "x"]

// What two ways to write a name have in common, as "Rib 3" and "third rib" do, or "kneecap" and
// "knee cap".
pub data Key { letters: Text, numbers: List<Text> }

pub type Phrase {
  pub readonly written: Text,
  pub readonly caseless: Text,
  pub readonly letter_places: List<Size>,  // the pieces at which an I, V or X isn't a numeral
  pub readonly words: List<Text>,
  pub readonly key: Key,
  pub readonly joints: List<Int>,  // each word that's joined to the one before, as in H2O
  pub readonly ends_in_minus: Bool,
}
  claim @caseless == unicode.name_key(@written)
  claim @words == words_of(@written, @letter_places)
  claim @key == key_of(@words)

  // This lets a proof look inside those calls.
  claim words_of(@written, @letter_places) returns _ and key_of(@words) returns _

// Reads a name, in which a lone I, V or X is a letter only if it comes first. `letters.read` reads
// an answer.
pub fn Phrase.new(written: Str) -> Phrase { Phrase.with_letters(written, [0]) }

// Joins words that have been read already. The numerals are digits by now, so any I, V or X is a
// letter.
pub fn Phrase.of_words(words: [Text]) -> Phrase {
  Phrase.with_letters(words.join(" "), List.filled_by(words.size, at => at))
}

pub fn Phrase.with_letters(written: Str, take letter_places: List<Size>) -> Phrase {
  claim result.written == written

  found = read_tokens(written, letter_places)
  words = words_in(found)
  key = key_of(words)
  Phrase {
    written,
    caseless: unicode.name_key(written),
    letter_places,
    words,
    key,
    joints: joints_in(found),
    ends_in_minus: found.last()?.text == "-" and split(folded(written)).last()?.text == "-",
  }
}

// Returns whether an answer is a name, give or take its case, spacing and punctuation, and the way
// that its numbers are written.
pub fn Phrase.is_like(self, name: Phrase) -> Bool {
  @key == name.key and (@key.numbers.is_empty() or formulas.keeps_places(self, name))
}

pub fn Phrase.has_any(self, wanted: [Text]) -> Bool { @words.any(word => wanted.has(word)) }

fn words_of(text: Str, letter_places: [Size]) -> List<Text> {
  words_in(read_tokens(text, letter_places))
}

fn words_in(found: [Piece]) -> List<Text> {
  found.map(token => token.text).filter(token => not is_mark(token))
}

// Finds where digits and letters touch.
fn joints_in(found: [Piece]) -> List<Int> {
  var joints = List<Int>(), count = 0
  for at, token in found {
    if is_mark(token.text) { continue }
    if token.is_attached {
      pair = [found[at - 1].text, token.text]
      has_letters = pair.any(word => word.chars.any(char => unicode.is_letter(char)))
      if has_letters and pair.any(word => is_number(word)) { joints.push(count) }
    }

    count += 1
  }

  joints
}

pub fn key_of(words: [Text]) -> Key {
  Key {
    letters: words.filter(word => not is_number(word)).join(""),
    numbers: words.filter(word => is_number(word)),
  }
}

// Says that two texts differ only in what std's `fold` drops, which is case and accents.
pub spec fn differ_only_in_accents(first: Str, second: Str) -> Bool {
  text_search.fold(unicode.nfkc(first)) == text_search.fold(unicode.nfkc(second))
}

pub spec fn has_lone_letter(text: Str) -> Bool {
  any piece in split(plain(text)) { is_lone_letter(piece.text) }
}

// Such texts have the same words, unless an I, V or X is a letter in one and a numeral in the
// other.
pub proof fn case_and_accents_are_ignored(first: Phrase, second: Phrase) {
  require differ_only_in_accents(first.written, second.written)
  require first.letter_places == second.letter_places or not has_lone_letter(second.written)
  claim first.words == second.words and first.key == second.key
}

pub fn is_number(token: Str) -> Bool { not token.is_empty() and token.bytes.all(b => b.is_digit()) }

pub fn is_mark(token: Str) -> Bool { token is "-" | "," }

pub fn is_lone_letter(piece: Str) -> Bool { lone_letters.has(piece) }

// This goes by the regular endings, in either order. Other plurals are mostly close, as "atria" is.
pub fn are_singular_and_plural(word: Str, other: Str) -> Bool {
  is_plural_of(word, other) or is_plural_of(other, word)
}

fn is_plural_of(plural: Str, singular: Str) -> Bool {
  if singular.strip_suffix("y") is some(stem) and plural.strip_prefix(stem) is some("ies") {
    return true
  }

  plural.strip_prefix(singular) is some("s" | "es") and singular.char_count() > 1
}

// Returns the words in lower case, the numbers as digits, and the marks that a range may need.
pub fn tokens(text: Str, letter_places: [Size] = []) -> List<Text> {
  read_tokens(text, letter_places).map(token => token.text)
}

fn read_tokens(text: Str, letter_places: [Size]) -> List<Piece> {
  // Only the places that have an I, V or X matter.
  claim if not has_lone_letter(text) { result == read_pieces(split(plain(text)), []) }

  parts = split(plain(text))
  places = letter_places.filter(at => at < parts.size and is_lone_letter(parts[at].text))
  read_pieces(parts, places)
}

fn read_pieces(parts: [Piece], letter_places: [Size]) -> List<Piece> {
  pieces = parts.map(part => part.text)
  var found = List<Piece>()
  for at, piece in pieces {
    follows_number = at > 0 and is_number(pieces[at - 1])
    if follows_number and piece is "st" | "nd" | "rd" | "th" { continue }

    // "Twenty-first" is one number, and its hyphen makes no range.
    if units_in(piece) is some(units) and tens_ending(pieces[..at]) is some(tens) {
      if pieces[at - 1] == "-" { _ = found.pop() }
      found[found.size - 1].text = "{tens + units}"
      continue
    }

    // The zero of "track 05" is padding, but that of "1.05" isn't. A word by itself is a name, such
    // as the letter xi, and not a number.
    number: Int? = if is_number(piece) and not follows_number {
      piece.to_int()
    } else if pieces.size > 1 and not letter_places.has(at) {
      spelled_number(piece)
    } else {
      none
    }

    token: Text = if number is some(value) { "{value}" } else { piece }
    found.push(Piece { text: token, is_attached: parts[at].is_attached })
  }

  found
}

// Returns the runs of letters and of digits in lower case, and the marks.
pub fn pieces_of(text: Str) -> List<Text> { split(plain(text)).map(piece => piece.text) }

fn folded(text: Str) -> Text { text_search.fold(unicode.nfkc(text)) }

// Two dots make a range, as a dash does.
fn plain(text: Str) -> Text { folded(text).replace("..", "-") }

// Returns what comes just before each dash that isn't a hyphen, so the a of "a- donor" but not that
// of "a-type".
pub fn before_minus_signs(text: Str) -> List<Text> {
  pieces = split(folded(text))
  var found = List<Text>()
  for at in 1..pieces.size {
    is_hyphen = pieces.get(at + 1) is some(next) and next.is_attached and not is_mark(next.text)
    if pieces[at].text == "-" and not is_hyphen { found.push(pieces[at - 1].text) }
  }

  found
}

// Returns the places of the words that are a single letter. The s of "Apollo 11's" isn't one.
pub fn Phrase.single_letters(self) -> List<Size> {
  has_own_s = pieces_of(folded(@written).replace("'s", "").replace("’s", "")).has("s")
  var places = List<Size>()
  for at, word in @words {
    is_single = word.char_list() is [char] and unicode.is_letter(char)
    if is_single and (word != "s" or has_own_s) { places.push(at) }
  }

  places
}

// Returns the words that someone would see in a phrase. "Ribs" shows "rib", "Xi and Mu" shows "xi",
// which is otherwise read as a number, and "X factor" shows the numeral of Factor X.
pub fn Phrase.words_on_show(self) -> List<Text> {
  claim every word in @words { result.has(word) }

  pieces = pieces_of(@written)
  singulars = pieces.filter_map(word => word.strip_suffix("s").map(singular => "{singular}"))
  @words + words_of(@written, []) + pieces + singulars
}

// Returns a phrase's only number, if that comes first and could say how many. An ordinal can't, and
// nor can a Roman numeral.
pub fn Phrase.leading_cardinal(self) -> Text? {
  claim if result is some(number) { @words.first() == number }

  if @key.numbers.size != 1 or not is_number(@words[0]) { return none }
  spelling = unmarked(@written)[..@first_word_pieces()]
  if spelling.all(piece => is_number(piece) or is_cardinal(piece)) { @words[0] } else { none }
}

// The same for a number such as "twelv", which has a slip and is near no ordinal.
pub fn Phrase.misspelled_cardinal(self) -> Text? {
  near = spellings_near(try @words.first())
  if not @key.numbers.is_empty() or not near.all(name => is_cardinal(name)) { return none }
  "{try spelled_number(try near.first())}"
}

// Returns what's written after the first word, in a phrase that has more words but no later number.
pub fn Phrase.after_first_word(self) -> Text {
  skipped = @first_word_pieces()
  starts = unicode.char_indices(@written).map(((at, _)) => at)
  past = starts.partition_point(at => unmarked(@written[..at]).size <= skipped)
  @written[starts[past - 1]..]
}

// "12th" and "twenty-four" each have two pieces. Only a number has more than one.
fn Phrase.first_word_pieces(self) -> Int { unmarked(@written).size - (@words.size - 1) }

fn unmarked(text: Str) -> List<Text> { pieces_of(text).filter(piece => not is_mark(piece)) }

fn is_cardinal(word: Str) -> Bool {
  number_spellings.any(spellings => spellings[0] == word)
    or tens_spellings.any(spellings => spellings[0] == word)
}

fn spelled_number(word: Str) -> Int? {
  number_spellings.find_where(spellings => spellings.has(word)).map(index => index + 1)
    else tens_spellings.find_where(spellings => spellings.has(word)).map(index => index * 10 + 30)
}

// Reads a word from "one" to "nine", or from "first" to "ninth".
fn units_in(word: Str) -> Int? {
  number_spellings[..9].find_where(spellings => spellings[..2].has(word)).map(index => index + 1)
}

// Reads a word from "twenty" to "ninety" that comes last, or just before a last hyphen.
fn tens_ending(pieces: [Text]) -> Int? {
  word = try pieces.get(pieces.size - if pieces.last() is some("-") { 2 } else { 1 })
  if word.ends_with("ty") { spelled_number(word) } else { none }
}

// Returns the numbers that a word such as "twelth" is one slip from. With two slips, most numbers
// would be close to another.
pub fn misspelled_numbers(word: Str) -> List<Text> {
  spellings_near(word).filter_map(name => spelled_number(name).map(number => "{number}"))
}

fn spellings_near(word: Str) -> List<Str> {
  names = number_spellings.flat_map(spellings => copy spellings[..2])
    + tens_spellings.flat_map(spellings => copy spellings[..])
  names.filter(name => name.size > 4 and typos.is_within(word, name, 1))
}

type Kind = letter | digit | dash | comma | gap | silent

// Other symbols count as letters, which keeps C, C# and C++ apart.
fn kind_of(char: Char) -> Kind {
  match char {
    '0'..='9' => :digit
    '-' | '\u{2010}'..='\u{2015}' => :dash
    ',' => :comma
    '\'' | '’' => :silent
    '.' | ':' | ';' | '/' | '_' | '(' | ')' | '"' | '?' | '!' => :gap
    _ if unicode.is_default_ignorable(char) => :silent
    else => if char.is_space() or char.is_unsafe_to_print() { :gap } else { :letter }
  }
}

// A piece is attached if no gap comes between it and the one before.
data Piece { text: Text, is_attached: Bool }

fn split(text: Str) -> List<Piece> {
  var pieces = List<Piece>(), previous = Kind.gap
  for char in text.chars {
    kind = kind_of(char)
    is_attached = previous is not :gap
    match kind {
      :silent => continue
      :gap => {}
      :dash => pieces.push(Piece { text: "-", is_attached })
      :comma => pieces.push(Piece { text: ",", is_attached })
      :letter | :digit if kind == previous => pieces[pieces.size - 1].text.push_char(char)
      :letter | :digit => pieces.push(Piece { text: "{char}", is_attached })
    }

    previous = kind
  }

  pieces
}
