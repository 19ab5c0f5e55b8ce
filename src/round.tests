import ./drawn_lists { Name, Outline }
import ./playing { after, drilled, earned, list_of, places, teeth }
import ./skeleton

const bones = skeleton.load()

test "an entry counts once, however it's named" {
  var current = after(bones, "atlas;c1;atlass;first cervical")
  expect current.score() == Tally { named: 1, total: 120 }
  expect current.answer("c1-3").added.size == 2 and current.score().named == 3
}

test "a broad answer earns nothing until it's narrowed" {
  expect earned(bones, "vertebra;lumbar") == []
  expect earned(bones, "vertebra;lumbar;2-3") == ["L2", "L3"]
  expect earned(bones, "phalanges;distal;1;foot") == ["Distal phalanx 1"]
  expect earned(bones, "middle phalanges 2-3;hand") == ["Middle phalanx 2", "Middle phalanx 3"]
}

test "a question stays open through replies and mistakes, until it's used up" {
  expect earned(bones, "cuneiform;medial;spleen;laterl")
    == ["Medial cuneiform", "Lateral cuneiform"]
  expect earned(bones, "metacarpal;6;4-9;third") == ["Metacarpal 3"]
  expect after(bones, "floating ribs;11").question is not none
  expect after(bones, "floating ribs;11;12").question is none
}

test "an exact name wins over an open question, and closes it" {
  expect earned(bones, "rib;femur;3") == ["Femur"]
}

test "another broad answer replaces the question" {
  expect after(bones, "rib;rib;metacarpal").question?.asked == "metacarpal"
  expect after(bones, "rib;distal phalanges 1-5").question?.asked == "distal phalanges 1-5"
}

test "a question doesn't settle a misspelling that's close to two entries" {
  expect earned(bones, "hand;metacarsal 1") == []
}

table Answer | text: Str {
  patella    | "patella"
  kneecap    | "kneecap"
  vertebra   | "vertebra"
  thoracic   | "thoracic"
  numbers    | "2-5"
  ribs       | "ribs"
  phalanges  | "distal phalanges"
  foot       | "foot"
  typo       | "vomor"
}

test "no answers lose an entry or upset a total" (answers: [Answer; 6]) {
  var current = Round(Frozen.of(bones))
  for answer in answers {
    before = current.score().named
    added = current.answer(answer.text).added
    expect current.score().named == before + added.size
  }

  for group in bones.ids_where(id => not bones.is_entry(id)) {
    parts = bones.parts(group).map(inner => current.tally(inner))
    expect current.tally(group).named == parts.sum(tally => tally.named)
    expect current.tally(group).total == parts.sum(tally => tally.total)
  }
}

test "after any answers, each unshared name wins and the score counts what's named" (
  drawn: Outline,
  answers: [Name; 4],
) {
  list = drawn.list()
  entries = list.entries(chart.root)
  var current = Round(Frozen.of(list))
  for answer in answers {
    _ = current.answer(answer.text())
    expect current.score() == Tally { named: current.named.size, total: entries.size }

    for entry in entries {
      title = list.nodes[entry].names[0]
      if entries.count(other => list.has_name_like(other, title)) > 1 { continue }
      var next = copy current
      _ = next.answer(title.written.lower_ascii())
      expect next.named == current.named.union(Set.of([entry]))
    }
  }
}

test "a reply that contradicts its question earns nothing" {
  expect earned(bones, "distal phalanx 3;middle") == []
  expect earned(bones, "distal phalanx 3;middle finger") == ["Distal phalanx 3"]
}

// How a number is linked to the one before it in a range.
table Link | text: Str | takes_between: Bool {
  dash     | "-"       | true
  to       | " to "    | true
  comma    | ", "      | false
  also     | " and "   | false
}

type Picks = List<(Link, u8)> where 2 <= it.size <= 5

// Returns a range as it's typed, and the numbers that it stands for. Its numbers go from just below
// `low` to just above `high`, and the first link isn't used.
fn write_range(picks: Picks, low: Int, high: Int) -> (Text, List<Int>) {
  choices = List.filled_by(high - low + 1, at => low + at) + [high + 1, low - 1]
  var typed = "", numbers = Set<Int>(), previous = 0
  for at, (link, pick) in picks {
    number = choices[Int(pick) % choices.size]
    from = if at > 0 and link.takes_between { previous } else { number }
    for between in min(from, number)..=max(from, number) { numbers.add(between) }
    typed.add(if at == 0 { "{number}" } else { "{link.text}{number}" })
    previous = number
  }

  (typed, numbers.keys().sorted())
}

// `stem` starts the title of each entry that the subject has, from `low` to `high`.
table Subject | text: Str         | stem: Str     | low: Int | high: Int {
  ribs        | "ribs"            | "Rib "        | 1        | 12
  false_ribs  | "false ribs"      | "Rib "        | 8        | 12
  thoracic    | "thoracic"        | "T"           | 1        | 12
  misspelled  | "lumbr"           | "L"           | 1        | 5
  metatarsals | "left metatarsal" | "Metatarsal " | 1        | 5
}

test "a range earns just its numbers or nothing, alone or as a reply" (
  subject: Subject,
  picks: Picks,
) {
  (range, numbers) = write_range(picks, subject.low, subject.high)
  is_whole = numbers.all(number => subject.low <= number <= subject.high)
  wanted = numbers.map(number => "{subject.stem}{number}")
  expected: List<Text> = if is_whole { wanted } else { [] }

  expect earned(bones, "{subject.text} {range}") == expected
  expect earned(bones, "{range} {subject.text}") == expected
  expect earned(bones, "{subject.text};{range}") == expected
}

test "a range that's asked about earns just its numbers, in the group that's given" (picks: Picks) {
  (range, numbers) = write_range(picks, 2, 5)
  named = after(bones, "middle phalanges;{range};foot").named.keys()
  wanted = numbers.map(number => "Middle phalanx {number}")
  is_whole = numbers.all(number => 2 <= number <= 5)
  expect named.map(entry => "{bones.title(entry)}") == if is_whole { wanted } else { [] }
  expect named.all(entry => bones.title(bones.groups_around(entry)[0]) == "Toes")
}

test "a numbered group can be given as a reply, before the entries' numbers or after them" {
  group = each("quadrant 2", "second quadrant", "2nd quadrant")
  answers = each("tooth;1-2;{group}", "tooth;{group};1-2", "{group};tooth;1-2", "tooth;{group};1;2")
  expect after(teeth, answers).named.keys() == teeth.entries(teeth.parts(chart.root)[1])[..2]
}

test "a number by itself goes after the question, and one with its word goes before" {
  expect places(teeth, "quadrant 1 tooth;2") == ["Quadrant 1: Tooth 2"]
  expect places(teeth, "tooth;second quadrant;1") == ["Quadrant 2: Tooth 1"]
}

test "a reply earns the entry that it and the question name together" {
  (quadrant, tooth) = (each(1..=2), each(1..=3))
  ordinals = ["", "first", "second", "third"]
  group = each("quadrant {quadrant}", "{ordinals[quadrant]} quadrant")
  for answers in [
    "{group} tooth;{tooth}",
    "{group} tooth;{ordinals[tooth]}",
    "{group};tooth {tooth}",
    "{group};{ordinals[tooth]} tooth",
    "{group};tooth;{tooth}",
    "tooth;{group};{tooth}",
    "tooth;{tooth};{group}",
    "tooth {tooth};{group}",
    "{ordinals[tooth]} tooth;{group}",
  ] {
    expect places(teeth, answers) == ["Quadrant {quadrant}: Tooth {tooth}"]
  }
}

fn drill_score(group: Str, answers: Str) -> Text {
  score = drilled(bones, [group], answers).score()
  "{score.named}/{score.total}"
}

fn drill_question(group: Str, answers: Str) -> Text? {
  drilled(bones, [group], answers).question?.asked
}

test "a drill earns and counts only its targets" {
  expect drill_score("Carpals", "femur;femer;ribs 1-12") == "0/8"
  expect drill_score("Carpals", "lunate;semilunar") == "1/8"
  expect drill_score("Rib 3", "ribs 1-12") == "1/1" and drill_score("Rib 3", "ribs 1-13") == "0/1"
}

test "entries outside a drill are still rivals, and still share their names" {
  expect drill_score("Tibia", "fibia") == "0/1"
  expect drill_score("Hand", "distal phalanges 1-5") == "0/27"
  expect drill_score("Hand", "distal phalanges 1-5;hand") == "5/27"
}

test "a drill on every entry is a whole round" {
  expect not drilled(bones, ["Skeleton"], "").is_drill
  expect drilled(bones, ["Hand"], "").is_drill
}

test "a question needs a target that's still to name" {
  expect drill_question("Carpals", each("vertebra", "12 ribs")) is none
  expect drill_question("Rib 3", "ribs;2") == "ribs" and drill_question("Rib 3", "ribs;3") is none
}

test "an answer outside a drill closes the question only if it's another subject" {
  expect drill_question("Hand", "phalanges;" + each("foot", "5 toes")) == "phalanges"
  expect drill_question("Hand", "phalanges;" + each("vertebra", "femur", "12 ribs")) is none
}

// Plays a drill, and gives each answer to a whole round that has the same question open.
fn check_against_whole_round(list: Chart, targets: Set<NodeId>, answers: [Text]) {
  start = Round(Frozen.of(list))
  var drill = Round.on(start.list, targets)
  for typed in answers {
    var whole = Round { ..start, question: drill.question }
    before = copy drill.named
    outcome = drill.answer(typed)
    expect whole.answer(typed).verdict == outcome.verdict
    expect drill.named == before.union(whole.named.intersection(targets))
    expect drill.score() == Tally { named: before.size + outcome.added.size, total: targets.size }
    if drill.question is some(open) {
      expect Set.of(open.candidates).has_any(targets.difference(drill.named))
    }
  }
}

test "a drill earns just the targets that a whole round would, on any list" (
  drawn: Outline,
  picks: [u8; 2],
  answers: [Name; 5],
) {
  list = drawn.list()
  targets = drawn_lists.targets_from(list, picks)
  check_against_whole_round(list, targets, answers.map(answer => answer.text()))
}

test "a drill earns just the targets that a whole round would, by ranges and replies" (
  picks: [u8; 40],
  answers: [Answer; 6],
) {
  targets = drawn_lists.targets_from(bones, picks)
  check_against_whole_round(bones, targets, answers.map(answer => "{answer.text}"))
}

test "a name is exact with any accents, even if its entry has a sign in another name" {
  list = list_of("Côte d'Ivoire\nPeru\nA+\nA- | A négatif")
  for entry, typed in ["cote d'ivoire", "PÉRÛ", "à+", "a negatif"] {
    expect judge.verdict(list, typed) == :named(entry + 1)
  }
}
