import unicode
import ./drawn_lists { Outline }
import ./playing { list_of }
import ./skeleton
import ./typos

const bones = skeleton.load()

// Writes a verdict with titles in place of ids.
fn said(list: Chart, typed: Str) -> Text {
  match verdict(list, typed) {
    :named(entry) => list.title(entry)
    :corrected(entry) => "~{list.title(entry)}"
    :range(entries) => entries.map(entry => list.title(entry)).join(", ")
    :broken_range(member) => "no {member}"
    :unclear => "unclear"
    :too_broad(entries) => "which of {entries.size}"
    :count(subject, _) => "count of {subject}"
    :unknown => "unknown"
  }
}

test "a name or a synonym names its entry" {
  expect said(bones, each("Patella", "kneecap", " KNEE CAP ")) == "Patella"
  expect said(bones, each("c1", "atlas", "first cervical vertebra", "vertebra C1")) == "C1"
  expect said(bones, each("metacarpal III", "3rd metacarpal", "metacarpals 3")) == "Metacarpal 3"
}

test "extra words may be added, and words may come in any order" {
  expect said(bones, "the left parietal bone") == "Parietal"
  expect said(bones, "cuneiform, medial") == "Medial cuneiform"
}

test "a broad answer asks which" {
  expect said(bones, "vertebra") == "which of 26"
  expect said(bones, "lumbar vertebrae") == "which of 5"
  expect said(bones, "cuneiform") == "which of 3"
  expect said(bones, "floating rib") == "which of 2"
  expect said(bones, "phalanges") == "which of 28"
  expect said(bones, "concha") == "which of 1"
}

test "a group's name tells apart entries that share a name" {
  expect said(bones, "Distal phalanx 2") == "which of 2"
  expect verdict(bones, "distal phalanx of the second toe") is :named(entry)
    and bones.title(bones.groups_around(entry)[0]) == "Toes"
}

test "a word that a name has twice is needed twice" {
  expect said(bones, "middle phalanx of the middle finger") == "Middle phalanx 3"
  expect verdict(bones, "middle finger phalanx") is :too_broad(_)
}

test "an exact name beats a longer name, a group and another case" {
  list = list_of("Guinea\n  Guinea\n  Equatorial Guinea\n  Co\n  CO")
  expect said(list, each("Guinea", "guinea")) == "Guinea"
  expect said(list, "Co") == "Co" and said(list, "CO") == "CO" and said(list, "co") == "which of 2"
}

// Changes the case of the letters that have a bit set.
fn in_mixed_case(name: Str, bits: u16) -> Text {
  var typed = ""
  for at, letter in name.char_list() {
    text = "{letter}"
    typed.add(if (bits >> (at % 16)) & 1 == 1 { text.upper_ascii() } else { text.lower_ascii() })
  }

  typed
}

test "a name that one entry has wins in any case and spacing" (drawn: Outline, bits: u16) {
  list = drawn.list()
  entries = list.entries(chart.root)
  for entry in entries {
    for name in list.nodes[entry].names {
      // A number may come on either side of its word, so names are compared as sets of words.
      sorted = name.words.sorted()
      is_shared = entries.any(other => {
        other != entry and list.nodes[other].names.any(rival => rival.words.sorted() == sorted)
      })

      if is_shared { continue }
      typed = in_mixed_case(name.written, bits)
      expect verdict(list, typed) == :named(entry)
      expect verdict(list, " " + typed.replace(" ", "  ") + "?") == :named(entry)
    }
  }
}

test "what isn't on the list is unknown" {
  expect said(bones, each("", "?", "the", "spleen", "rib 13", "femur tibia")) == "unknown"
}

test "every name in the skeleton reaches its entry, with its group if it's shared" {
  for entry in bones.entries(chart.root) {
    group = bones.title(bones.groups_around(entry)[0])
    for name in bones.nodes[entry].names {
      typed = name.written.lower_ascii()
      expect verdict(bones, "{typed} {group}") == :named(entry)
      if group is not "Fingers" | "Toes" { expect verdict(bones, typed) == :named(entry) }
    }
  }
}

test "a misspelling of one entry is accepted" {
  expect said(bones, each("humerous", "left humerous bnoe", "hume rous")) == "~Humerus"
  expect said(bones, each("twelth rib", "ribb 12")) == "~Rib 12"
  expect said(bones, "medail cunieform") == "~Medial cuneiform"
}

test "being close to two synonyms of one entry is still close to one entry" {
  expect said(bones, "calcaneux") == "~Calcaneus"
}

test "a misspelling that's close to two names is refused, even if one is nearer" {
  expect said(bones, each("fibia", "tibula", "trapezoim", "metacarsal 2", "tarus")) == "unclear"
}

test "an exact name wins over the names that it's close to" {
  name = each("Iran", "Iraq", "Niger", "Nigeria")
  expect said(list_of("Iran\nIraq\nNiger\nNigeria"), name.lower_ascii()) == name
}

test "a number or a real word is never corrected" {
  expect said(bones, each("metacarpal 6", "metacarpl 6", "c8", "thumb metatarsal")) == "unknown"
  expect said(list_of("Year 1066\nOther"), each("year 1067", "yeer 1067")) == "unknown"
}

test "a misspelled broad answer still asks which" {
  expect said(bones, "vertabra") == "which of 26" and said(bones, "cunieform") == "which of 3"
}

type Letter = a | b

fn spell(letters: [Letter]) -> Text { letters.map(letter => letter.name).join("") }

test "one-word answers follow the spec's rule" (names: [[Letter; 6]; 3], answer: [Letter; 6]) {
  titles = Set.of(names.map(name => spell(name))).keys()
  typed = spell(answer)
  close = titles.filter(title => typos.is_within(typed, title, 2))
  expected = match close {
    _ if titles.has(typed) => typed
    [] => "unknown"
    [only] => "~{only}"
    else => "unclear"
  }

  expect said(list_of(titles.join("\n")), typed) == expected
}

// A plain model of being close, for an answer whose only misspelled word is `wrong`.
fn is_near(list: Chart, id: NodeId, typed: [Text], wrong: Str) -> Bool {
  around = ([id] + list.groups_around(id)).flat_map(node => list.nodes[node].names)
  allowed = around.flat_map(name => name.words) + ["left"]
  has_no_stranger = typed.all(word => allowed.any(meant => could_be(word, meant, wrong)))
  whole = Phrase(typed.join(" ")).key
  not gives_other_group(list, id, typed, wrong) and list.nodes[id].names.any(name => {
    (gives(name, typed, wrong) and has_no_stranger)
      or (name.key.numbers == whole.numbers and typos.is_close(whole.letters, name.key.letters))
  })
}

fn gives(name: Phrase, typed: [Text], wrong: Str) -> Bool {
  has_each_word = name.words.size <= typed.size and name.words.all(meant => {
    typed.count(word => could_be(word, meant, wrong)) >= name.words.count(same => same == meant)
  })

  has_each_word and (name.key.numbers.size < 2 or typed.join(" ").contains(name.written))
}

fn could_be(word: Str, meant: Str, wrong: Str) -> Bool {
  if word == wrong { typos.is_close(word, meant) } else { word == meant }
}

// A word that a node has only from regions isn't its own if the answer gives a group inside each
// of them that has the word too.
fn gives_other_group(list: Chart, id: NodeId, typed: [Text], wrong: Str) -> Bool {
  typed.any(word => {
    lenders = ([id] + list.groups_around(id)).flat_map(outer => {
      list.nodes[outer].names.filter(name => uses(name, word, wrong)).map(name => (outer, name))
    })

    not lenders.is_empty() and lenders.all(((outer, name)) => {
      is_whole = gives(name, typed, wrong)
      if is_whole and list.is_entry(id) and list.nodes[id].parent == outer { return false }

      rivals = names_sharing_with(list, outer)
      rivals.any(rival => {
        // The region is still meant if the answer has a word of it that nothing else needs.
        has_mark = typed.any(mark => {
          not words.is_number(mark)
            and uses(name, mark, wrong)
            and not uses(rival, mark, wrong)
            and (is_whole or not rivals.any(other => uses(other, mark, wrong)))
            and (not list.is_entry(id)
              or list.nodes[id].names.all(own => is_spare(mark, own, typed, wrong)))
        })

        is_region = has_mark
          and (words.is_number(word) or (is_whole and not is_spare(word, name, typed, wrong)))
        uses(rival, word, wrong) and gives(rival, typed, wrong) and not is_region
      })
    })
  })
}

// Returns the names of the groups in a region that have one of its words.
fn names_sharing_with(list: Chart, region: NodeId) -> List<Phrase> {
  own = list.nodes[region].names.flat_map(name => name.words)
  list
    .ids_where(id => not list.is_entry(id) and list.groups_around(id).has(region))
    .map(group => list.nodes[group].names)
    .filter(names => names.any(name => name.words.any(word => own.has(word))))
    .flat_map(names => names)
}

fn uses(name: Phrase, word: Str, wrong: Str) -> Bool {
  name.words.any(meant => could_be(word, meant, wrong))
}

fn is_spare(word: Str, name: Phrase, typed: [Text], wrong: Str) -> Bool {
  given = typed.count(other => could_be(other, word, wrong) or could_be(word, other, wrong))
  given > name.words.count(meant => could_be(word, meant, wrong))
}

// The rule for a count, for words whose numbers are in digits.
fn is_recited(list: Chart, typed: [Text]) -> Bool {
  rest = typed[1..]
  words.is_number(typed[0])
    and not rest.any(word => words.is_number(word))
    and rest.any(word => word.ends_with("s") or word.ends_with("ae"))
    and verdict(list, rest.join(" ")) is :too_broad(_)
    and not list.nodes.any(node => node.names.any(name => name.words[0] == typed[0]))
}

// A slip in the name of the entry's own group is that broad answer.
fn without_rival(list: Chart, entry: NodeId, typed: [Text], wrong: Str, right: Str) -> Verdict {
  meant = Phrase(typed.join(" ").replace(wrong, right))
  is_group = list.groups_around(entry).any(group => list.has_name_like(group, meant))
  if is_group and not list.has_name_like(entry, meant) {
    :too_broad([entry])
  } else {
    :corrected(entry)
  }
}

type Addition = nothing | extra_word | its_group

test "a slip in any name or synonym earns its entry just if no other name is close" (
  drawn: Outline,
  place: u8,
  addition: Addition,
  is_reversed: Bool,
) {
  list = drawn.list()
  for entry in list.entries(chart.root) {
    for name in list.nodes[entry].names {
      var typed = copy name.words
      at = typed.find_where(word => not words.is_number(word)) else continue
      letter = Int(place) % typed[at].size
      right = typed[at]
      wrong = typed[at][..letter] + "z" + typed[at][letter + 1..]
      typed[at] = wrong
      if is_reversed { typed.reverse() }
      match addition {
        :nothing => {}
        :extra_word => typed.push("left")
        :its_group => typed += list.nodes[list.groups_around(entry)[0]].names[0].words
      }

      near = list.ids_where(id => is_near(list, id, typed, wrong))
      expect near.has(entry)
      given = verdict(list, typed.join(" "))
      if is_recited(list, typed) {
        expect given is :count(_, _)
      } else {
        has_rival = near.any(id => list.entries(id) != [entry])
        expect given
          == if has_rival { :unclear } else { without_rival(list, entry, typed, wrong, right) }
      }
    }
  }
}

test "a letter dropped from a bone's name never earns another bone" {
  for entry in bones.entries(chart.root) {
    title = bones.title(entry)
    for at in 0..title.find_or_end(' ') {
      if not title[at].is_letter() { continue }
      if verdict(bones, title[..at] + title[at + 1..]) is :named(given) | :corrected(given) {
        expect given == entry
      }
    }
  }
}

type RibNumber = Int where 0 <= it <= 14

test "a range earns just its numbers, or nothing" (first: RibNumber, last: RibNumber) {
  var expected = List<Text>()
  if 1 <= first <= 12 and 1 <= last <= 12 {
    for number in min(first, last)..=max(first, last) { expected.push("Rib {number}") }
  }

  earned = verdict(bones, "ribs {first}-{last}").earned()
  expect earned.map(entry => "{bones.title(entry)}") == expected
}

test "a range may use synonyms, groups and misspellings" {
  expect said(bones, each("C1-C3", "cervical vertebrae 1 to 3", "cervicle 1-3")) == "C1, C2, C3"
  expect said(bones, "toe distal phalanges 1, 5") == "Distal phalanx 1, Distal phalanx 5"
}

test "a range says why it was refused" {
  expect said(bones, each("ribs 1-13", "ribs 1-9223372036854775807")) == "no ribs 13"
  expect said(bones, "distal phalanges 1-5") == "which of 10"
  expect said(bones, "metacarsals 1-5") == "unclear"
}

test "a name may look like a range" {
  list = list_of("Ribs 1-3\n  Rib \{1-3}\nWar 1914-1918\nPage 1-2\nPage \{1-2}")
  expect said(list, "page 1-2") == "Page 1-2"
  expect said(list, "warr 1914-1918") == "~War 1914-1918"
  expect said(list, "ribs 1-3") == "Rib 1, Rib 2, Rib 3" and said(list, "rib 1-2") == "Rib 1, Rib 2"
}

test "words from different names earn nothing if they spell another entry too" {
  typed = each(
    "distal middle phalanx 3",
    "middle proximal phalanges 3 hand",
    "distal midle phalanx 3",
    "middle distal phalanx 2 hand",
  )
  expect said(bones, typed) == "unknown"
  expect said(bones, "distal middle phalanx 3-3") == "no distal middle phalanx 3"
}

test "two bones' names that share a word earn nothing when they're run together" {
  titles = Set.of(bones.entries(chart.root).map(entry => bones.nodes[entry].names[0].words)).keys()
  for at, first in titles {
    for second in titles[..at] {
      added = second.filter(word => not first.has(word))
      is_inside = added.is_empty() or first.all(word => second.has(word))
      if is_inside or added.size == second.size { continue }
      expect verdict(bones, (added + first).join(" ")).earned() == []
    }
  }
}

test "an entry's names may be joined where that leaves no doubt" {
  expect said(bones, "middle finger distal phalanx 3") == "Distal phalanx 3"
  expect said(bones, "distal phalanges 1 thumb") == "Distal phalanx 1"
  expect said(bones, "inferior nasal turbinate") == "Inferior nasal concha"
  expect said(bones, "calf fibia") == "~Fibula"
}

test "a range that's refused doesn't earn one member, by lending its other end to a group" {
  list = list_of("Chapter 5\n  Verse \{1-4}\nYears 1900-1950\n  Einstein")
  expect verdict(list, each("verse 1-5", "verse 2 and 5", "versse 1-5")).earned().is_empty()
  expect said(list, "einstein 1900-1950") == "Einstein"

  // As one name, this would be a misspelling of "middle phalanges 2 hand".
  expect said(bones, "middle phalanges 2 and 2") == "which of 2"
}

test "the parts of a number such as 3.1 keep their order and their zeros" {
  list = list_of("Code 1.1\nCode 1.2\nCode 3.1\nCode 4.05\nCode 4.06\nCode 4.5\nCode 4.6")
  expect verdict(list, each("code 1.3", "codde 1.3", "code 1.1-3", "code 4.05-06")).earned() == []
  expect said(list, "codes 3.1") == "Code 3.1" and said(list, "code 1.1-2") == "Code 1.1, Code 1.2"
}

test "a number above twenty that's spelled out is one number" {
  list = list_of("Amendment \{1-27}")
  expect said(list, "twenty-first amendment") == "Amendment 21"
  expect said(list, each("amendment sixty", "amendment fifty-five")) == "unknown"
  expect said(list_of("Amendment \{1-50}"), "amendment fourty") == "unclear"
}

test "a number counts only for the word that it's given with" {
  list = list_of("Level 2 item 3\nSection 2\nChapter 1\n  Verse \{1-3}")
  expect said(list, each("level 3 item 2", "levle 3 item 2", "section 2.2", "chapter 2 verse 1"))
    == "unknown"
  expect said(list, each("chapter 1 verse", "verse chapter 1", "chapter 1 versse")) == "which of 3"
  expect said(list, each("item 3 level 2", "3rd item 2nd level")) == "Level 2 item 3"

  // A number may be given again with another word.
  expect said(bones, "distal phalanx 2 second toe") == "Distal phalanx 2"
}

test "a word that an entry has without a number takes none" {
  list = list_of("Row 4\n  Seat 3\n    Row end\n    Aisle | aisle 1")
  expect said(list, "end row 3 seat") == "Row end" and said(list, "aisle 3rd seat") == "Aisle"
}

test "a range may give both of its ends in full, as in 1.1-1.3" {
  list = list_of("Chapter 1\n  Section 1.\{1-3}\nChapter 2\n  Section 2.\{1-3}")
  expect said(list, "sections 1.1-1.3") == "Section 1.1, Section 1.2, Section 1.3"
  expect verdict(list, "sections 1.2, 2.1").earned() == []
}

test "an exact name wins in any case over one with the same letters and numbers" {
  list = list_of("Chromosome 10\nX chromosome\nNO2\nN2O\nA\nA-\nCôte\nCôté")
  name = list.title(each(1..=8))
  expect said(list, each(unicode.lower(name), unicode.upper(name), unicode.nfd(name))) == name
}

test "the middle of middle finger isn't that of a middle phalanx" {
  typed = each(
    "second phalanx of the middle finger",
    "third phalanx of the middle finger",
    "middle phalanx 5 of the middle finger",
  )
  expect said(bones, typed) == "unknown"
  expect said(bones, "middle phalanges 3 middle finger") == "Middle phalanx 3"
}

table Finger | text: Str       | number: Int {
  thumb      | "thumb"         | 1
  index      | "index finger"  | 2
  middle     | "middle finger" | 3
  ring       | "ring finger"   | 4
  little     | "little finger" | 5
}

test "an answer that gives a finger earns a phalanx only of that finger and level" {
  (finger, level) = (each(Finger.all), each("", "Proximal", "Middle", "Distal"))
  for number in ["", "1", "2", "3", "4", "5"] {
    bone = "{level} phalanx {number}"
    is_right = level != ""
      and (number == "" or number == "{finger.number}")
      and (finger, level) != (:thumb, "Middle")
    for typed in ["{bone} of the {finger.text}", "{finger.text} {bone}"] {
      earned = verdict(bones, typed).earned().map(entry => "{bones.title(entry)}")
      expect earned == if is_right { ["{level} phalanx {finger.number}"] } else { [] }
    }
  }
}

test "a name and its group may happen to start another name" {
  list = list_of("North coast\n  Bora Bora\nBora North\nArtery\n  Femoral\n  Femoral artery fork")
  expect said(list, "bora bora north coast") == "Bora Bora"
  expect said(list, "femoral artery") == "Femoral"
}

test "left and right is no misspelling of hand" {
  expect said(bones, "left and right distal phalanges 1-5") == "which of 10"
  expect said(bones, "left and right femur") == "Femur"
}

test "giving one side or both never changes what a bone's name earns" {
  sides = each("left", "the right", "left and right", "right and left")
  for node in bones.nodes {
    for name in node.names {
      expect verdict(bones, "{sides} {name.written}").earned()
        == verdict(bones, name.written).earned()
    }
  }
}

test "a pair of bones can be named in the plural" {
  expect said(bones, "collar bones") == "Clavicle"
}
