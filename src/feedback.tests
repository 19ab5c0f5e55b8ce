import ./drawn_lists { Name, Outline }
import ./playing { drilled, earned, last_reply, list_of, places, teeth }
import ./skeleton

const bones = skeleton.load()

test "within one group, the quiz asks for what's missing" {
  expect last_reply(bones, "toes;distal;1-5") == "Which kind of “toes distal 1-5”? 5 still to name."
  expect earned(bones, "toes;distal;1-5;phalanx").size == 5

  expect last_reply(teeth, "quadrant 1 tooth")
    == "Which “quadrant 1 tooth”? Give a number or a range. 8 still to name."
  expect earned(teeth, "quadrant 1 tooth;1-8").size == 8
}

test "it asks for a number just if one is missing" {
  list = list_of("Apollo 11\nLevel 1 item 2\nCode \{1-3}.1\nCode \{1-3}.2\nCo\nCO")
  expect last_reply(list, each("apollo", "code 1", "code 1-3")).contains("Give a number")
  expect last_reply(list, each("item 2", "co")).starts_with("Which kind")
  expect last_reply(bones, each("toes;distal;3", "thumb distal", "thumb metacarpals"))
    .starts_with("Which kind")
}

test "it asks for a group if the answer could be in several, named or not and targets or not" {
  typed = "distal phalanx 1-5"
  expect last_reply(bones, typed) == "“{typed}” in which group? 10 still to name."
  expect last_reply(bones, "hand {typed};{typed}") == "“{typed}” in which group? 5 still to name."
  expect earned(bones, "{typed};toes").size == 5

  var foot = drilled(bones, ["Foot"], "")
  outcome = foot.answer(typed)
  expect on(outcome, foot).text == "“{typed}” in which group? 5 still to name."
  expect foot.answer("toes").added.size == 5

  expect last_reply(teeth, "tooth 3") == "“tooth 3” in which group? 2 still to name."
  expect places(teeth, "tooth 3;quadrant 2") == ["Quadrant 2: Tooth 3"]
}

// Checks the question that each answer leaves open.
fn check_questions(list: Chart, answers: [Text]) {
  var current = Round(Frozen.of(list))
  for typed in answers {
    outcome = current.answer(typed)
    if not on(outcome, current).text.contains("in which group?") { continue }
    open = current.question else panic("it asked with no question open")
    expect Set.of(open.candidates.map(entry => list.groups_around(entry)[0])).size > 1
  }
}

test "it never asks for a group when all that could be meant is in one" (
  drawn: Outline,
  answers: [Name; 4],
) {
  check_questions(drawn.list(), answers.map(answer => answer.text()))
}

test "nor does it after a group, a word and any numbers, in any order" {
  (list, group, word) = each(
    (bones, "toes", "distal"),
    (bones, "hand", "proximal"),
    (teeth, "quadrant 2", "tooth"),
    (list_of("Part 1\n  Code \{1-5}.1\n  Code \{1-5}.2\nPart 2\n  Code 1.1"), "part 1", "code"),
  )

  numbers = each("3", "1-5", "2 and 4", "5 to 3")
  for answers in [[group, word, numbers], [word, numbers, group], [numbers, group, word]] {
    check_questions(list, answers.map(typed => "{typed}"))
  }
}
