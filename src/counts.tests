import ./judge
import ./playing { after, earned, list_of }
import ./skeleton

const bones = skeleton.load()

test "a count earns nothing" {
  expect earned(bones, each("12 ribs", "seven cervical vertebrae", "3 cuneiforms")) == []
}

test "a count opens a question, which takes replies" {
  typed = each(
    "24 ribs",
    "12 costae",
    "8 carpals",
    "3 cuneiforms",
    "5 metacarpal bones",
    "5 distal phalanges",
  )
  expect earned(bones, typed) == [] and after(bones, typed).question is not none
  expect earned(bones, "12 ribs;1-12").size == 12
  expect earned(bones, "seven cervical vertebrae;1-7").size == 7
  expect earned(bones, "8 carpals;lunate") == ["Lunate"]
}

// Each is a broad answer with a plural in it.
const subjects: [Str; 9] = [
  "ribs", "Costae", "false ribs", "ribs of the chest", "cervical vertebrae", "lumbars",
  "cuneiforms", "metatarsal bones", "distal phalanges",
]

test "whatever its number, a count leaves a round as its words would" {
  (subject, earlier) = (each(subjects), each("femur", "ribs", "thoracic", "hand", "ribs 1-12"))
  expected = after(bones, "{earlier};{subject}")
  for number in ["0 ", "1 ", "3", "05 ", "12-", "99 ", "Three ", "twelve ", "twenty-four "] {
    counted = after(bones, "{earlier};{number}{subject}")
    expect counted.named == after(bones, earlier).named and counted.question == expected.question
  }
}

test "a count earns nothing, even where its words would as a reply" {
  expect earned(bones, "distal phalanx 1;5 toes") == []
  expect earned(bones, "distal phalanx 1;5 toes;toes") == ["Distal phalanx 1"]
}

test "a question and its reply earn nothing if together they're a count" {
  expect earned(bones, each("ribs;7 true", "7;true ribs")) == []
  expect earned(bones, "ribs;7 true;1-7").size == 7
  expect after(bones, "12;24 ribs").question?.asked == "ribs"
}

test "a count may be misspelled" {
  typed = each("twelv ribs", "twelv costae", "sevn cervical vertebrae", "12 ribbs", "5 metacarpels")
  expect earned(bones, typed) == [] and after(bones, typed).question is not none
  expect earned(bones, "twelth costae;eigth costae") == ["Rib 12", "Rib 8"]

  wounds = list_of("Wounds\n  Severe wounds\n  Cuts")
  expect earned(wounds, "sever wounds") == ["Severe wounds"]
  expect after(wounds, "light wounds").question is none
}

test "an answer that misses one part of the rule is no count" {
  typed =
    each("12th ribs", "twelfth rib", "twelfth ribs", "XII ribs", "12 rib", "ribs 12", "ribs;12")
  expect earned(bones, typed) == ["Rib 12"]
  expect earned(bones, "11 and 12 ribs") == ["Rib 11", "Rib 12"]
  expect earned(bones, "5 lumbar;2 axis") == ["L5", "C2"]
  expect earned(list_of("Item \{1-30}"), "twenty-first items;twenty-two items") == ["Item 21"]
}

test "a number that starts a name makes no count" {
  films = list_of("101 Dalmatians\nJaws")
  expect earned(films, "101 dalmations") == ["101 Dalmatians"]

  list = list_of("Monkeys\n  12 Monkeys\n  Seven monkeys | 3 apes\n  Monkey 5")
  expect earned(list, "twelve monkeys;7 monkeys;5 monkeys") == ["12 Monkeys", "Seven monkeys"]
}

test "any text may follow a number, and a count keeps it as it was typed" (
  before: Text,
  text: Text,
) {
  for typed in [
    "12{text}s",
    "{before}twenty-two {text}",
    "twelv {text} costae",
    "3{before}ribs{text}",
  ] {
    if judge.verdict(bones, typed) is :count(subject, _) { expect typed.ends_with(subject) }
  }
}
