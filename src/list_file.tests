import ./playing

const skeleton: Str = embed "../lists/skeleton.txt"
const nerves: Str = embed "../lists/cranial-nerves.txt"

test "the lists that come with the program can be finished" {
  expect parse(skeleton, "").entries(chart.root).size == 120
  expect parse(nerves, "").entries(chart.root).size == 12
}

test "entries may share a name if a group or a synonym tells them apart" {
  _ = parse(each("Asia\n  Georgia\nUSA\n  Georgia", "Congo | DRC\nCongo | ROC", "Co\nCO"), "List")
}

test "an entry that no answer could single out is refused" {
  expect parse("Arm\n  Ulna\n  Ulna", "") fails Unanswerable { title: "Ulna", group: "Arm" }
  expect parse("Arm\n  Tip\n  Hand\n    Tip", "") fails Unanswerable { title: "Tip", group: "Arm" }
}

test "numbered groups tell apart the numbered entries in them" {
  _ = parse(playing.quadrants(), "Teeth")
}

test "a group may start with the letter of a formula that it tells apart" {
  _ = parse("A Minor\n  A1\nB Major\n  A1", "Chords")
}

test "a region tells its own entries apart, even if a group in it has the same name" {
  _ = parse("Hand\n  Tip\n  Hand\n    Palm\nFoot\n  Tip", "Limbs")
}

test "groups side by side don't tell entries apart if one's name is part of the other's" {
  expect parse("Biceps\n  Long head\nBiceps femoris\n  Long head", "Muscles") fails Unanswerable {
    title: "Long head",
    group: "Biceps",
  }
}

test "a list opens whatever its title or its file's name says of its groups" {
  kind = each("", " bone")
  groups = "Radius{kind}\n  Head\n  Styloid process\nUlna{kind}\n  Head\n  Olecranon"
  text = each(groups, "Radius and ulna\n  " + groups.replace("\n", "\n  "))
  expect parse(text, "radius-and-ulna").entries(chart.root).size == 4
}
