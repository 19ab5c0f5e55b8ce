// Answers on lists whose entries differ only in their numbers.
import ./chart { Chart }
import ./judge
import ./outline
import ./playing { earned, places }

const cardinals = """
  zero one two three four five six seven eight nine ten eleven twelve thirteen fourteen fifteen
  sixteen seventeen eighteen nineteen twenty thirty forty fifty sixty seventy eighty ninety
  """

const ordinals = """
  zeroth first second third fourth fifth sixth seventh eighth ninth tenth eleventh twelfth
  thirteenth fourteenth fifteenth sixteenth seventeenth eighteenth nineteenth twentieth thirtieth
  fortieth fiftieth sixtieth seventieth eightieth ninetieth
  """

type Spelled = Int where 1 <= it <= 99

// `joint` goes between the tens and the units, and `last_words` has the forms of the last word.
fn in_words(number: Spelled, joint: Str, last_words: Str) -> Text {
  (last, tens, units) = (last_words.words().list(), number / 10 + 18, number % 10)
  if number < 20 { return last[number] }
  if units == 0 { last[tens] } else { "{cardinals.words().list()[tens]}{joint}{last[units]}" }
}

const items = outline.parse("Item \{0-120}", "List")

test "a number in words earns just its own entry, and nothing once it's in the hundreds" {
  (joint, last_words) = (each("-", " "), each(cardinals, ordinals))
  for number in 1..=99 {
    typed = in_words(number, joint, last_words)
    expect earned(items, "item {typed}") == ["Item {number}"]
    expect earned(items, "{typed} item") == ["Item {number}"]
    expect earned(items, "item two hundred and {typed}") == []
  }
}

test "a range in words earns what it does in digits" (first: Spelled, last: Spelled) {
  link = each(" to ", ", ", " and ")
  typed = in_words(first, "-", cardinals) + link + in_words(last, "-", cardinals)
  expect judge.verdict(items, "items {typed}") == judge.verdict(items, "items {first}{link}{last}")
}

type Small = Int where 1 <= it <= 3

// The numbers of a room, a shelf and a book.
type Place = [Small; 3]

// Rooms hold shelves, which hold books. Each is numbered from 1 to 3, but some books are missing.
fn shelves(missing: [Place]) -> Chart {
  var text = ""
  for room in 1..=3 {
    text.add("Room {room}\n")
    for shelf in 1..=3 {
      text.add("  Shelf {shelf}\n    Lamp\n")
      for book in 1..=3 {
        if not missing.has([room, shelf, book]) { text.add("    Book {book}\n") }
      }
    }
  }

  outline.parse(text, "Library") catch e { panic("the list is invalid: {e}") }
}

fn with_number(word: Str, number: Spelled, is_ordinal: Bool) -> Text {
  if is_ordinal { "{in_words(number, "", ordinals)} {word}" } else { "{word} {number}" }
}

type Level = Int where 0 <= it <= 2

test "numbers given with their words earn just that place, in any order" (
  place: Place,
  missing: [Place; 3],
  are_ordinal: [Bool; 3],
  swaps: [Level; 2],
) {
  list = shelves(missing)
  var parts = List.filled_by(3, at => {
    with_number(["room", "shelf", "book"][at], place[at], are_ordinal[at])
  })

  // Without a book's number, the answer is broad or wrong.
  expect places(list, "{parts[0]} {parts[1]} book", levels: 2) == []
  expect places(list, "book room {place[0]} {parts[1]}", levels: 2) == []

  for at, other in swaps { parts.swap(at, other) }
  wanted = "Room {place[0]}: Shelf {place[1]}: Book {place[2]}"
  expect places(list, parts.join(" "), levels: 2) == if missing.has(place) { [] } else { [wanted] }
  expect places(list, parts.join(" ").replace("shelf", "shelff"), levels: 2)
    .all(got => got == wanted)
}

test "a number in parts earns just the entry that has those parts" (place: Place) {
  list = outline.parse("Code 1\nCode 2.\{1-2}\nCode 3.1.\{1-2}", "List")
  title = "Code " + place[..each(1..=3)].map(number => "{number}").join(".")
  is_listed = list.nodes.any(node => node.names[0].written == title)
  expect earned(list, title.replace("Code", each("code", "codes", "codde")))
    == if is_listed { [title] } else { [] }
}

test "a range of numbers in parts earns all that it covers or nothing" (from: Place, to: Place) {
  var text = ""
  for chapter in 1..=3 { text.add("Chapter {chapter}\n  Section {chapter}.\{1-3}\n") }
  list = outline.parse(text, "Book")

  (link, takes_between) = each(("-", true), (" to section ", true), (", and ", false))
  (low, high) = (min(from[1], to[1]), max(from[1], to[1]))
  covered = [1, 2, 3].filter(at => at == low or at == high or (takes_between and low < at < high))

  // No one can say what lies between the sections of two chapters.
  wanted = if from[0] == to[0] { covered.map(at => "Section {from[0]}.{at}") } else { [] }
  typed = "section {from[0]}.{from[1]}{link}{to[0]}.{to[1]}"
  expect earned(list, typed) == wanted and judge.verdict(list, typed).earned().size == wanted.size
}
