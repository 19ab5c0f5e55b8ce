import ./skeleton

const bones = skeleton.load()

fn after(answers: [Str]) -> Round {
  var current = Round(Frozen.of(bones))
  for typed in answers { _ = current.answer(typed) }
  current
}

fn titles(answers: [Str]) -> Text {
  after(answers).named.keys().map(entry => bones.title(entry)).join(", ")
}

test "an entry counts once, however it's named" {
  var current = after(["atlas", "c1", "atlass", "first cervical"])
  expect current.score() == Tally { named: 1, total: 120 }
  expect current.answer("c1-3").added.size == 2 and current.score().named == 3
}

test "a broad answer earns nothing until it's narrowed" {
  expect titles(["vertebra", "lumbar"]) == ""
  expect titles(["vertebra", "lumbar", "2-3"]) == "L2, L3"
  expect titles(["phalanges", "distal", "1", "foot"]) == "Distal phalanx 1"
  expect titles(["middle phalanges 2-3", "hand"]) == "Middle phalanx 2, Middle phalanx 3"
}

test "a question stays open through replies and mistakes, until it's used up" {
  expect titles(["cuneiform", "medial", "spleen", "laterl"])
    == "Medial cuneiform, Lateral cuneiform"
  expect titles(["metacarpal", "6", "4-9", "third"]) == "Metacarpal 3"
  expect after(["floating ribs", "11"]).question is not none
  expect after(["floating ribs", "11", "12"]).question is none
}

test "an exact name wins over an open question, and closes it" {
  expect titles(["rib", "femur", "3"]) == "Femur"
}

test "another broad answer replaces the question" {
  expect after(["rib", "rib", "metacarpal"]).question?.asked == "metacarpal"
  expect after(["rib", "distal phalanges 1-5"]).question?.asked == "distal phalanges 1-5"
}

test "a question doesn't settle a misspelling that's close to two entries" {
  expect titles(["hand", "metacarsal 1"]) == ""
}

table Answer | text: Str {
  patella    | "patella"
  kneecap    | "kneecap"
  vertebra   | "vertebra"
  thoracic   | "thoracic"
  numbers    | "2-5"
  ribs       | "ribs"
  phalanges  | "distal phalanges"
  foot       | "foot"
  typo       | "vomor"
}

test "no answers lose an entry or upset a total" (answers: [Answer; 6]) {
  var current = after([])
  for answer in answers {
    before = current.score().named
    added = current.answer(answer.text).added
    expect current.score().named == before + added.size
  }

  for group in bones.ids_where(id => not bones.is_entry(id)) {
    parts = bones.parts(group).map(inner => current.tally(inner))
    expect current.tally(group).named == parts.sum(tally => tally.named)
    expect current.tally(group).total == parts.sum(tally => tally.total)
  }
}
