import ./playing { after, earned, last_reply, list_of, places }
import ./skeleton

const bones = skeleton.load()

test "a broad answer that doesn't narrow the question brings its own" {
  four = "finger;middle phalanx;2-5"
  expect earned(bones, four).size == 4 and earned(bones, "{four};distal phalanx").size == 4
  expect last_reply(bones, "{four};distal phalanx")
    == "Which “distal phalanx”? Give a number or a range. 10 still to name."

  middle = "middle phalanx of the finger"
  answers = each("distal phalanx", "middle phalanx") + ";{middle}"
  expect earned(bones, answers) == []
  expect after(bones, answers).question == after(bones, middle).question
  expect places(bones, "{answers};2-5") == [2, 3, 4, 5].map(at => "Fingers: Middle phalanx {at}")
}

test "a broad answer that narrows the question is still a reply" {
  expect places(bones, each("distal phalanx;middle finger", "middle finger;distal phalanx"))
    == ["Fingers: Distal phalanx 3"]
  expect places(bones, "middle phalanx;middle finger") == ["Fingers: Middle phalanx 3"]
  expect places(bones, "phalanx;distal phalanx;toe;3") == ["Toes: Distal phalanx 3"]
}

test "middle is the finger's only if it was said of the finger" {
  expect earned(
    bones,
    each(
      "finger;middle phalanx;distal",
      "middle phalanx;distal phalanx;finger",
      "middle phalanx;middle phalanx of the hand;finger",
      "middle;middle phalanx of the finger",
      "middle;middle finger;phalanx",
      "phalanx, middle;finger;distal",
      "finger;finger phalanx, middle;finger;middle phalanges of the finger",
    ),
  ) == []

  expect earned(bones, each("finger;middle;distal phalanx", "distal phalanx;middle;finger"))
    == ["Distal phalanx 3"]
  expect earned(bones, "finger;middle phalanx;" + each("middle", "middle finger"))
    == ["Middle phalanx 3"]
}

test "a reply may repeat the question's words, or go between them" {
  expect earned(bones, "finger;middle phalanx;middle phalanx 2-5").size == 4
  expect earned(bones, "finger;middle;phalanx 5") == ["Middle phalanx 5"]

  knee = list_of("Lateral ligament of ankle\nLateral collateral ligament")
  expect earned(knee, "lateral ligament;collateral") == ["Lateral collateral ligament"]
}

// Broad answers about the phalanges, and what each of them says to a person.
table Vague     | text: Str                        | level: Str | digit: Int? | group: Str {
  phalanx       | "phalanx"                        | ""         | none        | ""
  finger        | "finger"                         | ""         | none        | "Fingers"
  hand          | "hand"                           | ""         | none        | "Fingers"
  toe           | "toe"                            | ""         | none        | "Toes"
  distal        | "distal"                         | "Distal"   | none        | ""
  proximal      | "proximal phalanx"               | "Proximal" | none        | ""
  of_finger     | "distal phalanx of the finger"   | "Distal"   | none        | "Fingers"
  numbered      | "distal phalanx 3"               | "Distal"   | 3           | ""
  middle        | "middle phalanx"                 | "Middle"   | none        | ""
  middle_of     | "middle phalanx of the finger"   | "Middle"   | none        | "Fingers"
  middle_after  | "finger middle phalanx"          | "Middle"   | none        | "Fingers"
  middle_last   | "finger phalanx, middle"         | "Middle"   | none        | "Fingers"
  middle_plural | "middle phalanges of the finger" | "Middle"   | none        | "Fingers"
  middle_hand   | "middle phalanx of the hand"     | "Middle"   | none        | "Fingers"
  middle_slip   | "midle phalanx of the finger"    | "Middle"   | none        | "Fingers"
  middle_number | "middle phalanx 3"               | "Middle"   | 3           | ""
  third         | "middle finger"                  | ""         | 3           | "Fingers"
  third_phalanx | "middle finger phalanx"          | ""         | 3           | "Fingers"
  third_of      | "phalanx of the middle finger"   | ""         | 3           | "Fingers"
  fourth        | "ring finger"                    | ""         | 4           | "Fingers"
  fifth         | "little finger"                  | ""         | 5           | "Fingers"
}

// Returns whether the answers give a bone's level, digit and group between them, and the last says
// nothing against it.
fn was_given(answers: [Vague], place: Str) -> Bool {
  says = answers.map(said => [
    if said.level.is_empty() { none } else { some(place.contains(said.level)) },
    said.digit.map(digit => place.ends_with("{digit}")),
    if said.group.is_empty() { none } else { some(place.starts_with(said.group)) },
  ])

  not says[says.size - 1].has(false) and every part in 0..3 { says.any(said => said[part] == true) }
}

fn check_chain(answers: [Vague]) {
  var current = after(bones, "")
  for at, said in answers {
    for entry in current.answer(said.text).added {
      place = "{bones.title(bones.groups_around(entry)[0])}: {bones.title(entry)}"
      expect was_given(answers[..=at], place)
    }
  }
}

test "two broad answers earn only a bone whose level, digit and limb they give" {
  check_chain([each(Vague.all), each(Vague.all)])
}

test "so do more of them" (answers: [Vague; 6]) { check_chain(answers) }

test "two broad answers that give a bone between them earn it, in either order" {
  (first, second) = (each(Vague.all), each(Vague.all))
  for place in ["Proximal", "Middle", "Distal"].map(level => "Fingers: {level} phalanx 3") {
    // The list's names have "phalanx" and "finger" in them, so the answers need those too.
    typed = "{first.text};{second.text}"
    has_words = typed.contains("phalanx") and typed.contains("finger")
    if has_words and was_given([first, second], place) and was_given([second, first], place) {
      expect places(bones, typed) == [place]
    }
  }
}
