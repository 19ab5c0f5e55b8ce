import ./playing { drilled, earned, last_reply, list_of, places }
import ./skeleton

const bones = skeleton.load()
const teeth = list_of("Teeth\n  Quadrant 1\n    Tooth \{1-8}\n  Quadrant 2\n    Tooth \{1-8}")

test "within one group, the quiz asks for what's missing" {
  expect last_reply(bones, "toes;distal;1-5") == "Which kind of “toes distal 1-5”? 5 still to name."
  expect earned(bones, "toes;distal;1-5;phalanx").size == 5

  expect last_reply(teeth, "quadrant 1 tooth")
    == "Which “quadrant 1 tooth”? Give a number or a range. 8 still to name."
  expect earned(teeth, "quadrant 1 tooth;1-8").size == 8
}

test "it asks for a group if the answer could be in several, named or not and targets or not" {
  typed = "distal phalanx 1-5"
  expect last_reply(bones, typed) == "“{typed}” in which group? 10 still to name."
  expect last_reply(bones, "hand {typed};{typed}") == "“{typed}” in which group? 5 still to name."
  expect earned(bones, "{typed};toes").size == 5

  var foot = drilled(bones, ["Foot"], "")
  outcome = foot.answer(typed)
  expect on(outcome, foot).text == "“{typed}” in which group? 5 still to name."
  expect foot.answer("toes").added.size == 5

  expect last_reply(teeth, "tooth 3") == "“tooth 3” in which group? 2 still to name."
  expect places(teeth, "tooth 3;quadrant 2") == ["Quadrant 2: Tooth 3"]
}
