// Finds the numbers in an answer such as "ribs 1-7", "T1 to T4" or "metacarpals 2, 4 and 5".
import ./words { Phrase }

pub data Span { first: Int, last: Int } where first <= last

// `before` and `after` are the words on each side of the numbers.
pub data NumberRange { before: List<Text>, spans: List<Span>, after: List<Text> }

// Returns the answer that names just one of the numbers.
pub fn NumberRange.member(self, number: Int) -> Phrase {
  Phrase.of_words(@before + ["{number}"] + @after)
}

// Returns whether a name has these numbers in it, as "War of 1914-1918" does.
pub fn NumberRange.is_part_of(self, name: Phrase) -> Bool {
  name.key.numbers.size > 1
    and @spans.all(span => name.words.has("{span.first}") and name.words.has("{span.last}"))
}

type Link = through | also

table link_of(token: Str) -> Link? {
  "-" or "to" or "through" or "thru" => :through
  "," or "and" or "&"                => :also
  else                               => none
}

pub fn is_only_numbers(typed: Str) -> Bool {
  words.tokens(typed).all(token => words.is_number(token) or link_of(token) is not none)
}

// Returns none unless the answer links at least two numbers.
pub fn parse(answer: Phrase) -> NumberRange? {
  tokens = words.tokens(answer.written, answer.letter_places)
  for start in 0..tokens.size {
    if parse_from(tokens, start) is some(range) { return range }
  }

  none
}

fn parse_from(tokens: [Text], start: Size) -> NumberRange? {
  before = tokens[..start]
  var previous = try number_in(tokens[start]), rest = tokens[start + 1..]
  var spans: List<Span> = [Span { first: previous, last: previous }]
  while next_number(rest, before) is some((link, number, used)) {
    from = if link is :through { previous } else { number }
    spans.push(Span { first: min(from, number), last: max(from, number) })
    previous = number
    rest = rest[used..]
  }

  if spans.size == 1 { return none }
  NumberRange { before, spans: merged(spans), after: rest }
}

// Reads a link and the number after it, and says how many tokens they took. The words that came
// before the first number may be repeated, as the T is in "T1-T4".
fn next_number(tokens: [Text], before: [Text]) -> (Link, Int, Size)? {
  link = try link_of(try tokens.first())
  for at in 1..tokens.size {
    if words.is_number(tokens[at]) {
      last = at + try repeated_parts(tokens[at..], before)
      return (link, try number_in(tokens[last]), last + 1)
    }

    if tokens[at] != "and" and not before.has(tokens[at]) { break }
  }

  none
}

// Returns how many of a number's parts repeat those of the range's first, as the second 1 of
// "1.1-1.4" does. Returns none if they differ, since only the last part can be counted up.
fn repeated_parts(tokens: [Text], before: [Text]) -> Size? {
  stem = before[(before.find_last_where(token => not words.is_number(token)) else -1) + 1..]
  parts = tokens[..tokens.find_where(token => not words.is_number(token)) else tokens.size]
  if stem.is_empty() or parts.size == 1 { return 0 }
  if parts[..parts.size - 1] == stem { stem.size } else { none }
}

// A zero that's still there isn't padding, and counting up from the 05 of "1.05" would lose it.
fn number_in(token: Str) -> Int? {
  has_leading_zero = token.size > 1 and token.starts_with("0")
  if words.is_number(token) and not has_leading_zero { token.to_int() } else { none }
}

// Sorts the spans and joins those that overlap, so that no number comes twice.
fn merged(spans: [Span]) -> List<Span> {
  var joined = List<Span>()
  for span in spans.sorted_by(each_span => each_span.first) {
    if edit joined.last() is some(latest) and span.first <= latest.last {
      latest.last = max(latest.last, span.last)
    } else {
      joined.push(span)
    }
  }

  joined
}
