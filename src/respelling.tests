import ./judge
import ./playing { after, drilled, earned, last_reply, list_of }
import ./skeleton

const bones = skeleton.load()

test "a misspelling that's nearer to a broad answer brings that answer's question" {
  expect last_reply(bones, "cuniform") == "Which kind of “cuniform”? 3 still to name."
  expect drilled(bones, ["Tarsals"], "cuniform").question == after(bones, "cuniform").question
  expect last_reply(bones, "latral") == "Which kind of “latral”? 1 still to name."

  typed = each("fingr distal phalanx", "toe distal phalaux")
  expect last_reply(bones, typed) == "Which “{typed}”? Give a number or a range. 5 still to name."
}

test "it's that answer as a question and as a reply too" {
  answers = "cuniform;medial;latral"
  expect earned(bones, answers) == ["Medial cuneiform", "Lateral cuneiform"]
  expect after(bones, answers).question is not none
  expect earned(bones, each("wrist;cuniform", "cuniform;wrist", "spine;latral")) == []
}

test "other misspellings are accepted or refused as before" {
  expect earned(bones, "humerous;sacrel;uncifrom") == ["Humerus", "Sacrum", "Hamate"]
  expect judge.verdict(bones, each("fibia", "tarus")) == :unclear
}
