import ./playing { after, earned, last_reply, places }
import ./skeleton

const bones = skeleton.load()

test "a broad answer that doesn't narrow the question brings its own" {
  four = "finger;middle phalanx;2-5"
  expect earned(bones, four).size == 4 and earned(bones, "{four};distal phalanx").size == 4
  expect last_reply(bones, "{four};distal phalanx")
    == "Which “distal phalanx”? Give a number or a range. 10 still to name."

  middle = "middle phalanx of the finger"
  answers = each("distal phalanx", "middle phalanx") + ";{middle}"
  expect earned(bones, answers) == []
  expect after(bones, answers).question == after(bones, middle).question
  expect places(bones, "{answers};2-5") == [2, 3, 4, 5].map(at => "Fingers: Middle phalanx {at}")
}

test "a broad answer that narrows the question is still a reply" {
  expect places(bones, each("distal phalanx;middle finger", "middle finger;distal phalanx"))
    == ["Fingers: Distal phalanx 3"]
  expect places(bones, "middle phalanx;middle finger") == ["Fingers: Middle phalanx 3"]
  expect places(bones, "phalanx;distal phalanx;toe;3") == ["Toes: Distal phalanx 3"]
}
