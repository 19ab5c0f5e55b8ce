// Short rounds through the real main, in each of which several rules meet.
import server/scenarios { HostProcess }
import ./terminals { on_machine, press, screen, shows, start, top_line }

// Types an answer, and checks the whole of the quiz's reply and the score.
fn answer(program: HostProcess, typed: Str, reply: Str, score: Str) {
  press(program, "{typed}\r", reply)
  expect shows(screen(program), reply, alone: true) and top_line(program).ends_with(" {score}")
}

fn is_prompt(program: HostProcess, asked: Str) -> Bool {
  shows(screen(program), "{asked} ›", alone: true)
}

const check_spelling = "is close to more than one name. Check the spelling."

test "the round in README.md runs as it's shown" with scenarios {
  on_machine("", () => {
    quiz = start("", "0/120")
    answer(quiz, "kneecap", "✓ Patella", "1/120")
    answer(quiz, "humerous", "✓ Humerus, though you typed “humerous”.", "2/120")
    answer(quiz, "fibia", "“fibia” {check_spelling}", "2/120")
    answer(quiz, "vertebra", "Which kind of “vertebra”? 26 still to name.", "2/120")
    expect is_prompt(quiz, "vertebra")
    which = "Which “vertebra lumbar”? Give a number or a range. 5 still to name."
    answer(quiz, "lumbar", which, "2/120")
    expect is_prompt(quiz, "vertebra lumbar")
    answer(quiz, "1-5", "✓ 5 more from “vertebra lumbar 1-5”.", "7/120")
    answer(quiz, "ribs 1-7", "✓ 7 more from “ribs 1-7”.", "14/120")

    press(quiz, "\x1b", "Give up and")
    press(quiz, "y", "106 are weak")
    for line in [
      "Chest 7/13 ✗Sternum",
      "└ Ribs 7/12 Rib 1 2 3 4 5 6 7 ✗8 ✗9 ✗10 ✗11 ✗12",
      "14 named, 106 forgotten",
      "▽ Came last: Head, Cervical, Thoracic, Base, Shoulder, Hand, Pelvis, Foot",
    ] {
      expect shows(screen(quiz), line, alone: true)
    }

    quiz.type_text("q")
    expect quiz.wait_for_exit(1m) == 0
  })
}

test "a synonym of the title keeps a word that's only part of a group's name" with scenarios {
  list = """
    Skull | Bones of the head
      Cranium
        Frontal
        Parietal
      Facial bones
        Maxilla
        Nasal
    """
  on_machine(list, () => {
    quiz = start("list.txt", "0/4")
    answer(quiz, "frontal bone", "✓ Frontal, though you typed “frontal bone”.", "1/4")
    answer(quiz, "parietal facial bones", "“parietal facial bones” isn't on the list.", "1/4")
    answer(quiz, "bones", "Which kind of “bones”? 3 still to name.", "1/4")
  })
}

test "a word that the title keeps may be in a range or a count" with scenarios {
  list = "Bones of the chest\n  Ribs\n    Rib \{1-12}\n  Other bones\n    Sternum"
  on_machine(list, () => {
    quiz = start("list.txt", "0/13")
    answer(quiz, "rib bones 1-3", "✓ 3 more from “rib bones 1-3”.", "3/13")
    answer(quiz, "rib 4 other bones", "“rib 4 other bones” isn't on the list.", "3/13")
    answer(quiz, "12 bones", "A count isn't enough. Which kind of “bones”?", "3/13")
    answer(quiz, "sternum bone", "✓ Sternum, though you typed “sternum bone”.", "4/13")
  })
}

test "a title that's just a group's name means that group" with scenarios {
  on_machine("Arm\n  Arm\n    Humerus\n  Forearm\n    Radius\n    Ulna", () => {
    quiz = start("list.txt", "0/3")
    answer(quiz, "arm", "Which kind of “arm”? 1 still to name.", "0/3")
    answer(quiz, "radius arm", "“radius arm” isn't on the list.", "0/3")
    answer(quiz, "humerus arm", "✓ Humerus", "1/3")

    answer(start("--only arm list.txt", "0/1"), "radius", "“radius” isn't in this drill.", "0/1")
  })
}

test "a group's own word isn't a slip for the title's" with scenarios {
  list = """
    Muscles of the upper limb
      Arm
        Biceps
        Triceps
      Thenar muscle
        Opponens pollicis
    """
  on_machine(list, () => {
    quiz = start("list.txt", "0/3")
    answer(quiz, "triceps muscle", "“triceps muscle” isn't on the list.", "0/3")
    answer(quiz, "triceps muscles", "✓ Triceps", "1/3")
  })
}

test "a question is narrowed step by step, and stays open until another subject" with scenarios {
  on_machine("", () => {
    quiz = start("", "0/120")
    press(quiz, "phalanx\r", " 28 still to name.")
    press(quiz, "distal\r", " 10 still to name.")
    press(quiz, "foot\r", " 5 still to name.")
    answer(quiz, "3-2", "✓ 2 more from “phalanx distal foot 3-2”.", "2/120")
    answer(quiz, "5", "✓ Distal phalanx 5", "3/120")
    expect is_prompt(quiz, "phalanx distal foot")

    press(quiz, "proximal phalanx\r", " 10 still to name.")
    expect is_prompt(quiz, "proximal phalanx")
    answer(quiz, "thumb", "✓ Proximal phalanx 1", "4/120")
    expect shows(screen(quiz), "Fingers 1/14 Proximal phalanx 1")
  })
}

test "in a drill, a question outlasts a hint and a reply that has no target" with scenarios {
  on_machine("", () => {
    quiz = start("--only foot", "0/26")
    press(quiz, "phalanx\r", " 14 still to name.")
    press(quiz, "distal\r", " 5 still to name.")
    press(quiz, "\t", "Dis…")
    expect shows(screen(quiz), "Toes 0/14 " + "·· ".repeat(9) + "Dis… ??")

    answer(quiz, "hand", "“phalanx distal hand” isn't in this drill.", "0/26")
    expect is_prompt(quiz, "phalanx distal")
    press(quiz, "toe\r", "phalanx distal toe ›")
    answer(quiz, "2", "✓ Distal phalanx 2", "1/26")
  })
}

test "in a drill, a misspelling is judged against the whole list" with scenarios {
  on_machine("", () => {
    quiz = start("--only leg", "0/4")
    answer(quiz, "pelvs", "“pelvs” isn't in this drill.", "0/4")
    answer(quiz, "frontall", "“frontall” isn't in this drill.", "0/4")
    answer(quiz, "tarus", "“tarus” {check_spelling}", "0/4")
    answer(quiz, "femer", "✓ Femur, though you typed “femer”.", "1/4")
  })
}

test "single letters are kept, and an X is a letter or a numeral by its name" with scenarios {
  list = """
    Vitamins
      Fat-soluble
        Vitamin A
        Vitamin K
      Others
        X-ray
        Factor X
        Iron
    """
  on_machine(list, () => {
    quiz = start("list.txt", "0/5")
    answer(quiz, "vitamink", "✓ Vitamin K", "1/5")
    answer(quiz, "vitamin b", "“vitamin b” {check_spelling}", "1/5")
    answer(quiz, "ray", "Which kind of “ray”? 1 still to name.", "1/5")
    answer(quiz, "ray x", "✓ X-ray", "2/5")
    answer(quiz, "facter 10", "✓ Factor X, though you typed “facter 10”.", "3/5")
  })
}
