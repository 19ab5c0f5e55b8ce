import ./playing { after, drilled, earned, last_reply, list_of, places, quadrants }
import ./chart { Chart }
import ./drawn_lists { Outline, Word }
import ./judge
import ./outline
import ./skeleton
import ./typos
import ./words { Phrase }

const bones = skeleton.load()
const forearm = "Radius\n  Head\n  Styloid process\nUlna\n  Head\n  Olecranon"

fn under(title: Str, text: Str) -> Text { title + "\n  " + text.replace("\n", "\n  ") }

test "a group's name means that group, though a title, a file or a region has the word too" {
  list = each(
    list_of(under("Forearm", forearm)),
    list_of(under("Radius and ulna", forearm)),
    outline.parse(forearm, "radius-and-ulna"),
    list_of(under("Upper limb", under("Radius and ulna", forearm) + "\nShoulder\n  Scapula")),
  )

  expect last_reply(list, "olecranon radius") == "“olecranon radius” isn't on the list."
  expect last_reply(list, "head") == "“head” in which group? 2 still to name."
  expect places(list, "head;radius;ulna head;olecranon ulna")
    == ["Radius: Head", "Ulna: Head", "Ulna: Olecranon"]
}

test "a region's own name, or a word of it that's another region's group, still means the region" {
  expect earned(bones, "rib cage sternum") == ["Sternum"]
  expect earned(bones, "ribs;thoracic;1-12") == List.filled_by(12, at => "Rib {at + 1}")
}

test "a title or a region may still be given in full, and a group after it" {
  text = under("Radius and ulna", forearm)
  list = list_of(each("", "@extra and of the\n") + each(text, text + "\nShoulder\n  Scapula"))
  expect earned(list, "radius and ulna olecranon") == ["Olecranon"]
  expect places(list, "radius and ulna;head;ulna") == ["Ulna: Head"]
  expect places(list, "raduis head;olecranon of the radius") == ["Radius: Head"]
}

test "a region keeps a word that's only part of a group's name, or a number beside its own word" {
  hand = list_of("Hand\n  Hand muscles\n    Lumbrical\n  Wrist\n    Scaphoid\nFoot\n  Talus")
  expect earned(hand, "hand scaphoid") == ["Scaphoid"]

  room = under("Reading room 1", "Shelf 1\n  Book \{1-3}\nShelf 2\n  Book \{1-3}")
  expect places(list_of(room + "\nHall"), "room 1 shelf 2 book 3") == ["Shelf 2: Book 3"]

  // It keeps its other numbers even where it gives one up.
  odd = list_of("4 4 | 3 3\n  3\n    Fibula\n  Radius | 3 Fibula\nOther")
  expect judge.verdict(odd, "3 zibula 4 4") == :unclear
}

test "a title's word that's a slip from a group's is taken for the group's" {
  limbs = "Arm\n  Tip\n  Humerus\n  Joint \{1-3}\nLeg\n  Tip\n  Joint \{1-2}"
  list = outline.parse(limbs, each("Quiz", "Arms and legs"))
  expect earned(list, each("legs humerus", "legs joint 3")) == []
  expect places(list, "tip legs;joint 1 arms;tip;arms") == ["Leg: Tip", "Arm: Joint 1", "Arm: Tip"]
  expect earned(list, "{list.title(chart.root)} humerus") == ["Humerus"]
}

const skull = "Cranium\n  Frontal\n  Parietal\nFacial bones\n  Maxilla\n  Nasal"

test "a title keeps a word that's only part of a group's name, and so does a file's name" {
  list =
    each(list_of(under("Bones of the skull", skull)), outline.parse(skull, "bones-of-the-skull"))
  expect earned(list, "frontal bone;parietal bones;nasal bone") == ["Frontal", "Parietal", "Nasal"]
  expect drilled(list, ["Cranium"], "frontal bone").named.size == 1
  expect last_reply(list, "bones") == "Which kind of “bones”? 4 still to name."

  group = each("cranium bones", "facial bones")
  expect last_reply(list, group) == "Which kind of “{group}”? 2 still to name."

  wrong = each("frontal facial bones", "frontal facial")
  expect last_reply(list, wrong) == "“{wrong}” isn't on the list."
}

fn upper_limb(title: Str, group: Str) -> Chart {
  list_of(under(title, "Arm\n  Biceps\n  Triceps\n{group}\n  Opponens pollicis"))
}

test "it keeps the word whether the group has it in the plural or not" {
  title = each("Muscles of the upper limb", "Muscles")
  expect earned(upper_limb(title, "Thenar muscles"), "triceps muscle") == ["Triceps"]

  list = upper_limb(title, each("Thenar muscles", "Thenar muscle"))
  expect earned(list, each("triceps muscles", "tricpes muscles", "triceps musles")) == ["Triceps"]
  expect last_reply(list, "triceps muscles;arm muscles")
    == "Which kind of “arm muscles”? 1 still to name."
  expect last_reply(list, "muscles") == "Which kind of “muscles”? 3 still to name."
  expect last_reply(list, "triceps thenar muscles") == "“triceps thenar muscles” isn't on the list."
}

test "it keeps its words even if a group's name has all of them" {
  heart = "Chambers\n  Left atrium\n  Right atrium\nWall of the heart\n  Myocardium"
  list = list_of(under("The heart", heart))
  expect earned(list, "the left atrium;the myocardium") == ["Left atrium", "Myocardium"]
  expect last_reply(list, "the left atrium;the myocardium;heart chambers")
    == "Which kind of “heart chambers”? 1 still to name."
}

test "a title gives up the words of a group's name that it has in full" {
  lobes =
    "Left lung\n  Upper lobe\n  Lower lobe\nRight lung\n  Upper lobe\n  Middle lobe\n  Lower lobe"
  list = list_of(under(each("Left and right lung", "Left and right lungs"), lobes))
  expect last_reply(list, "left middle lobe") == "“left middle lobe” isn't on the list."
  expect places(list, "left upper lobe") == ["Left lung: Upper lobe"]
}

test "it gives up those of one that the answer has in full" {
  text = forearm.replace("Radius", "Radius bone").replace("Ulna", "Ulna bone")
  list = list_of(under("Radius and ulna", text))
  expect last_reply(list, "olecranon radius bone") == "“olecranon radius bone” isn't on the list."
  expect places(list, "head radius bone") == ["Radius bone: Head"]
}

test "a plural or a slip counts toward the whole name in an answer" {
  text = "Arm bone\n  Tip\n  Humerus\nLeg bone\n  Tip"
  list = outline.parse(each("", "@extra bones\n") + text, each("Arm and leg", "Arms and legs"))
  group = list.title(chart.root).cut_last(' ').1 else panic("the title has three words")
  whole = "{group} " + each("bone", "bones", "bnoe")
  expect earned(list, "humerus {whole}") == []
  expect places(list, each("tip {whole}", "tipp {whole}")) == ["Leg bone: Tip"]

  // README.md gives this limit.
  expect earned(list, "humerus {group}") == ["Humerus"]
}

test "a plural in the title counts even if it's no slip, or an entry has it too" {
  vessels = outline.parse("Artery\n  Aorta\nVein\n  Jugular", "Arteries and veins")
  expect earned(vessels, "jugular arteries;aorta arteries") == ["Aorta"]

  lobes = "Left lung\n  Upper lobe\nRight lung\n  Upper lobe\n  Middle lobe\nRoots of lungs"
  list = outline.parse(lobes, "Left and right lungs")
  expect places(list, "left middle lobe;left lungs middle lobe;left lungs upper lobe")
    == ["Left lung: Upper lobe"]
}

test "a title doesn't have a group's name by way of and, another entry's word or a wrong number" {
  (title, group) = each(
    ("Muscles of the shoulder and arm", "Hand muscles"),
    ("Muscles with an opponens", "Opponent muscles"),
    ("Muscles of 1914", "1918 muscles"),
    ("Muscles of 1.3", "3.1 muscles"),
    ("Muscles of the palm", "Thenar muscles | palm"),
  )

  expect earned(upper_limb(title, group), "triceps muscles") == ["Triceps"]
}

test "a title that has all of a group's name gives it up unless I give more of the title" {
  text = "Shoulder girdle\n  Deltoid\nHand muscles\n  Lumbrical"
  list = outline.parse(text, "Muscles of the shoulder and hand")
  expect earned(list, "deltoid muscles") == []
  expect earned(list, "deltoid shoulder muscles") == ["Deltoid"]
}

fn group_names(list: Chart) -> List<Phrase> {
  list
    .ids_where(id => id != chart.root and not list.is_entry(id))
    .flat_map(group => list.nodes[group].names)
}

// Gives each group's name, and with `has_parts` each of its words, alone and with each entry's
// name, and some of them misspelled. None of these has the whole of a title that names two groups.
fn check_same_verdicts(plain: Chart, titled: Chart, has_parts: Bool = true) {
  var subjects = Set<Text>()
  for name in group_names(plain) {
    subjects.add(name.written)
    if has_parts { subjects.extend(name.words) }
  }

  entries = Set.of(plain.entries(chart.root).map(entry => " {plain.title(entry)}")).keys()
  for subject in subjects {
    for rest in ["", " left"] + entries {
      for typed in [subject + rest, rest + " " + subject, subject.replace("u", "uu") + rest] {
        expect (typed, judge.verdict(titled, typed)) == (typed, judge.verdict(plain, typed))
      }
    }
  }
}

test "a title that's made of its groups' names changes no verdict" (
  drawn: Outline,
  picks: [u8; 2],
) {
  plain = drawn.list()
  groups = plain.ids_where(id => id != chart.root and not plain.is_entry(id))
  if groups.is_empty() { return }
  [first, second] = picks.map(pick => plain.title(groups[Int(pick) % groups.size])) else return
  for title in ["{first} and {second}", "The {first}", "{first}"] {
    check_same_verdicts(plain, drawn.list(title))
  }
}

test "nor does one that has their names in pieces, or in the plural" {
  (title, text) = each(
    ("Left and right lung", "Left lung\n  Upper lobe\nRight lung\n  Upper lobe\n  Middle lobe"),
    ("Left and right lungs", "Left lung\n  Upper lobe\nRight lung\n  Upper lobe\n  Middle lobe"),
    ("Left and right arteries", "Left artery\n  Circumflex\nRight artery\n  Marginal"),
    ("Quadrant 1 and 2", quadrants(3, 4)),
    ("Quadrants 1-2", quadrants(3, 4)),
    ("Ulna", forearm),
  )

  check_same_verdicts(outline.parse(text, "Quiz"), outline.parse(text, title))
}

test "one that has only parts of their names changes none for a name that's given in full" {
  text = forearm.replace("Radius", "Radius bone").replace("Ulna", "Ulna bone")
  check_same_verdicts(list_of(text), outline.parse(text, "Radius and ulna"), has_parts: false)
}

// Returns whether a group's name has a word, and is all in the answer or in the title. Any close
// word is taken for a slip.
fn may_give_up(list: Chart, word: Str, typed: Str) -> Bool {
  group_names(list).any(name => {
    name.words.any(own => typos.is_close(word, own))
      and [typed, list.title(chart.root)].any(text => {
        name.words.all(own => Phrase(text).words.any(said => typos.is_close(said, own)))
      })
  })
}

test "a word that the title keeps may be added to any answer, as an extra word may" (
  drawn: Outline,
  kept: Word,
  other: Word,
) {
  if words.is_number(kept.text) { return }
  titled = drawn.list("Quiz {other.text} {kept.text}")
  with_extra = drawn.list("@extra {kept.text}\nQuiz {other.text}")
  for name in titled.entries(chart.root).flat_map(entry => titled.nodes[entry].names) {
    // A slip doesn't win back a word that's given up. And beside one that is, a word of the title's
    // own does more than an extra word would, as "cage" does in "rib cage sternum".
    right = "{name.written} {kept.text}"
    if Phrase(right).words.any(word => {
      titled.nodes[chart.root].names[0].words.has(word) and may_give_up(titled, word, right)
    }) {
      continue
    }

    for added in [kept.text, "{kept.text}s"] {
      typed = "{name.written} {added}"
      if may_give_up(titled, kept.name, typed) { continue }
      expect (typed, judge.verdict(titled, typed).earned())
        == (typed, judge.verdict(with_extra, typed).earned())
    }
  }
}

test "by itself it's about the whole list, unless it's a name" (drawn: Outline, kept: Word) {
  list = drawn.list("Quiz {kept.text}")
  is_name = list.nodes.any(node => node.names.any(name => name.written == kept.text))
  if is_name or may_give_up(list, Phrase(kept.text).words[0], kept.text) { return }
  expect judge.verdict(list, kept.text) == :too_broad(list.entries(chart.root))
}

test "no title lets a group's whole name earn an entry that a word of it is foreign to" (
  drawn: Outline,
  title: [Word; 3],
) {
  list = drawn.list("Quiz " + title.map(word => word.text).join(" "))
  for entry in list.entries(chart.root) {
    fitting = ([entry] + list.groups_around(entry))
      .filter(id => id != chart.root)
      .flat_map(id => list.nodes[id].names)
      .flat_map(name => name.words)
    for group in group_names(list).filter(name => name.words.any(word => not fitting.has(word))) {
      typed = "{list.title(entry)} {group.written}"
      expect (typed, judge.verdict(list, typed).earned()) != (typed, [entry])
    }
  }
}
