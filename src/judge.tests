import ./outline
import ./skeleton

const bones = skeleton.load()

// Writes a verdict with titles in place of ids.
fn said(list: Chart, typed: Str) -> Text {
  match verdict(list, typed) {
    :named(entry) => list.title(entry)
    :too_broad(entries) => "which of {entries.size}"
    :unknown => "unknown"
  }
}

fn list_of(text: Str) -> Chart { outline.parse(text, "List") }

test "a name or a synonym names its entry" {
  expect said(bones, each("Patella", "kneecap", " KNEE CAP ")) == "Patella"
  expect said(bones, each("c1", "atlas", "first cervical vertebra", "vertebra C1")) == "C1"
  expect said(bones, each("metacarpal III", "3rd metacarpal", "metacarpals 3")) == "Metacarpal 3"
}

test "extra words may be added, and words may come in any order" {
  expect said(bones, "the left parietal bone") == "Parietal"
  expect said(bones, "cuneiform, medial") == "Medial cuneiform"
}

test "a broad answer asks which" {
  expect said(bones, "vertebra") == "which of 26"
  expect said(bones, "lumbar vertebrae") == "which of 5"
  expect said(bones, "cuneiform") == "which of 3"
  expect said(bones, "floating rib") == "which of 2"
  expect said(bones, "phalanges") == "which of 28"
  expect said(bones, "concha") == "which of 1"
}

test "a group's name tells apart entries that share a name" {
  expect said(bones, "Distal phalanx 2") == "which of 2"
  expect verdict(bones, "distal phalanx of the second toe") is :named(entry)
    and bones.title(bones.groups_around(entry)[0]) == "Toes"
}

test "a word that a name has twice is needed twice" {
  expect said(bones, "middle phalanx of the middle finger") == "Middle phalanx 3"
  expect verdict(bones, "middle finger phalanx") is :too_broad(_)
}

test "an exact name beats a longer name, a group and another case" {
  list = list_of("Guinea\n  Guinea\n  Equatorial Guinea\n  Co\n  CO")
  expect said(list, each("Guinea", "guinea")) == "Guinea"
  expect said(list, "Co") == "Co" and said(list, "CO") == "CO" and said(list, "co") == "which of 2"
}

test "what isn't on the list is unknown" {
  expect said(bones, each("", "?", "the", "spleen", "rib 13", "femur tibia")) == "unknown"
}

test "every name in the skeleton reaches its entry, with its group if it's shared" {
  for entry in bones.entries(chart.root) {
    group = bones.title(bones.groups_around(entry)[0])
    for name in bones.nodes[entry].names {
      typed = name.written.lower_ascii()
      expect verdict(bones, "{typed} {group}") == :named(entry)
      if group is not "Fingers" | "Toes" { expect verdict(bones, typed) == :named(entry) }
    }
  }
}
