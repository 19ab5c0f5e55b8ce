import ./playing { after, earned, list_of, places }

const mixed = list_of("X-ray\nFactor X\nChromosome \{1-22}\nX chromosome")

test "an X that starts a name is a letter, and elsewhere it's a numeral" {
  expect earned(mixed, "10 ray") == [] and earned(mixed, "xray") == ["X-ray"]
  expect earned(mixed, "factor 10") == ["Factor X"]
  expect earned(mixed, "chromosome x") == ["X chromosome"]

  numbered = List.filled_by(22, at => "Chromosome {at + 1}")
  expect earned(mixed, "chromosomes 1-22") == numbered
  expect earned(mixed, "chromosomes 1-22;x chromosome") == numbered + ["X chromosome"]
}

table Lone | letter: Str | number: Int {
  i        | "I"         | 1
  v        | "V"         | 5
  x        | "X"         | 10
}

test "a name's first letter and its number never earn each other's entry" {
  lone = each(Lone.all)
  list = list_of("@extra left\nBeam \{1-10}\n{lone.letter} beam")
  form = each("# beam", "beam #", "#-beam", "left # beam", "beam left #", "beams #", "# baem")
  expect earned(list, form.replace("#", lone.letter)) == ["{lone.letter} beam"]
  expect earned(list, form.replace("#", "{lone.number}")) == ["Beam {lone.number}"]

  expect earned(list, "beam;{lone.letter}") == ["{lone.letter} beam"]
  expect earned(list, "be am {lone.letter}").all(title => title == "{lone.letter} beam")
  expect earned(list, "beams 2, 3 and {lone.letter}") == []
}

test "the letter is still a numeral in an answer about anything else" {
  lone = each(Lone.all)
  list = list_of("@extra left\n{lone.letter}-ray\nRib \{1-10}")
  form =
    each("rib #", "# rib", "left # rib", "ribb #", "rib;#", "#-# ribs", "rib;#-#", "rib;# left")
  expect earned(list, form.replace("#", lone.letter)) == ["Rib {lone.number}"]
}

test "a numeral later in a name is told from the letter by the word before it" {
  letter = each(Lone.all).letter
  list = list_of("@extra left\nFactor {letter}\n{letter} factor\n{letter}-linked type {letter}")
  title = list.title(each(1..=3))
  for typed in ["left {title}", title.replace(" ", "-"), title.replace("actor", "actr")] {
    expect earned(list, typed) == [title]
  }
}

test "a letter that starts a name may have a number after it" {
  leads = list_of("V\{1-6}")
  expect earned(leads, each("V1-V3", "v 1-3", "v;1-3")) == ["V1", "V2", "V3"]
  expect earned(leads, "5 1") == []
}

test "a letter that starts a group's name tells entries apart" {
  scans = list_of("X-ray\n  Chest\nMRI\n  Chest")
  expect places(scans, each("chest x-ray", "x-ray chest", "chest;x ray")) == ["X-ray: Chest"]
  expect places(scans, "chest 10 ray") == []
}

test "spaces don't matter after the letter" {
  name = each("Xray", "X-ray", "X ray")
  expect earned(list_of("{name}\nMRI"), each("xray", "x-ray", "x ray")) == [name]
}

test "a title gives away a name that has its letter in another place" {
  (title, name) = each(("X factor", "Factor X"), ("Chest X-ray", "X-ray"))
  list = list_of("Region\n  {title}\n    Inner\n  {name}\nOther")
  expect not after(list, "inner").shows_title(2) and after(list, "inner;{name}").shows_title(2)
}
