// Answers on lists whose entries differ only in their numbers.
import ./chart { Chart }
import ./judge
import ./outline

fn titles_earned(list: Chart, typed: Str) -> List<Text> {
  judge.verdict(list, typed).earned().map(entry => "{list.title(entry)}")
}

const cardinals = """
  zero one two three four five six seven eight nine ten eleven twelve thirteen fourteen fifteen
  sixteen seventeen eighteen nineteen twenty thirty forty fifty sixty seventy eighty ninety
  """

const ordinals = """
  zeroth first second third fourth fifth sixth seventh eighth ninth tenth eleventh twelfth
  thirteenth fourteenth fifteenth sixteenth seventeenth eighteenth nineteenth twentieth thirtieth
  fortieth fiftieth sixtieth seventieth eightieth ninetieth
  """

type Spelled = Int where 1 <= it <= 99

// `joint` goes between the tens and the units, and `last_words` has the forms of the last word.
fn in_words(number: Spelled, joint: Str, last_words: Str) -> Text {
  (last, tens, units) = (last_words.words().list(), number / 10 + 18, number % 10)
  if number < 20 { return last[number] }
  if units == 0 { last[tens] } else { "{cardinals.words().list()[tens]}{joint}{last[units]}" }
}

const items = outline.parse("Item \{0-120}", "List")

test "a number in words earns just its own entry, and nothing once it's in the hundreds" {
  (joint, last_words) = (each("-", " "), each(cardinals, ordinals))
  for number in 1..=99 {
    typed = in_words(number, joint, last_words)
    expect titles_earned(items, "item {typed}") == ["Item {number}"]
    expect titles_earned(items, "{typed} item") == ["Item {number}"]
    expect titles_earned(items, "item two hundred and {typed}") == []
  }
}

test "a range in words earns what it does in digits" (first: Spelled, last: Spelled) {
  link = each(" to ", ", ", " and ")
  typed = in_words(first, "-", cardinals) + link + in_words(last, "-", cardinals)
  expect titles_earned(items, "items {typed}") == titles_earned(items, "items {first}{link}{last}")
}
