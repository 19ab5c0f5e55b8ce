import ./judge
import ./playing { after, earned, last_reply, list_of, places }

const mixed = list_of("X-ray\nFactor X\nChromosome \{1-22}\nX chromosome")

test "an X that starts a name is a letter, and elsewhere it's a numeral" {
  expect earned(mixed, "10 ray") == [] and earned(mixed, "xray") == ["X-ray"]
  expect earned(mixed, "factor 10") == ["Factor X"]
  expect earned(mixed, "chromosome x") == ["X chromosome"]

  numbered = List.filled_by(22, at => "Chromosome {at + 1}")
  expect earned(mixed, "chromosomes 1-22") == numbered
  expect earned(mixed, "chromosomes 1-22;x chromosome") == numbered + ["X chromosome"]
}

table Lone | letter: Str | number: Int {
  i        | "I"         | 1
  v        | "V"         | 5
  x        | "X"         | 10
}

test "a name's first letter and its number never earn each other's entry" {
  lone = each(Lone.all)
  list = list_of("@extra left\nBeam \{1-10}\n{lone.letter} beam")
  form = each("# beam", "beam #", "#-beam", "left # beam", "beam left #", "beams #", "# baem")
  expect earned(list, form.replace("#", lone.letter)) == ["{lone.letter} beam"]
  expect earned(list, form.replace("#", "{lone.number}")) == ["Beam {lone.number}"]

  expect earned(list, "beam;{lone.letter}") == ["{lone.letter} beam"]
  expect earned(list, "be am {lone.letter}").all(title => title == "{lone.letter} beam")
  expect earned(list, "beams 2, 3 and {lone.letter}") == []
}

test "the letter is still a numeral in an answer about anything else" {
  lone = each(Lone.all)
  list = list_of("@extra left\n{lone.letter}-ray\nRib \{1-10}")
  form =
    each("rib #", "# rib", "left # rib", "ribb #", "rib;#", "#-# ribs", "rib;#-#", "rib;# left")
  expect earned(list, form.replace("#", lone.letter)) == ["Rib {lone.number}"]
}

test "a numeral later in a name is told from the letter by the word before it" {
  letter = each(Lone.all).letter
  list = list_of("@extra left\nFactor {letter}\n{letter} factor\n{letter}-linked type {letter}")
  title = list.title(each(1..=3))
  for typed in ["left {title}", title.replace(" ", "-"), title.replace("actor", "actr")] {
    expect earned(list, typed) == [title]
  }
}

test "a letter that starts a name may have a number after it" {
  leads = list_of("V\{1-6}")
  expect earned(leads, each("V1-V3", "v 1-3", "v;1-3")) == ["V1", "V2", "V3"]
  expect earned(leads, "5 1") == []
}

test "a letter that starts a group's name tells entries apart" {
  scans = list_of("X-ray\n  Chest\nMRI\n  Chest")
  expect places(scans, each("chest x-ray", "x-ray chest", "chest;x ray")) == ["X-ray: Chest"]
  expect places(scans, "chest 10 ray") == []
}

test "spaces don't matter after the letter" {
  name = each("Xray", "X-ray", "X ray")
  expect earned(list_of("{name}\nMRI"), each("xray", "x-ray", "x ray")) == [name]
}

test "a title gives away a name that has its letter in another place" {
  (title, name) = each(("X factor", "Factor X"), ("Chest X-ray", "X-ray"))
  list = list_of("Region\n  {title}\n    Inner\n  {name}\nOther")
  expect not after(list, "inner").shows_title(2) and after(list, "inner;{name}").shows_title(2)
}

test "a name's first letter isn't forgiven as a slip" {
  letter = each("I", "V", "X", "Y")
  list = list_of("Chromosome \{1-22}\n{letter} chromosome")
  for typed in ["chromosomes", "chromosme", "22 chromosomes"] {
    expect earned(list, typed) == [] and after(list, typed).question?.candidates.size == 23
  }

  expect earned(list, "z chromosome") == []
  expect earned(list, "{letter}chromosme") == ["{letter} chromosome"]
}

const health =
  list_of("Health\n  Topics\n    Vitamin C\n    Hepatitis B\n    Crohn's disease\n    Iron")

test "the wrong letter isn't a slip, wherever the name has it" {
  expect earned(list_of("Hepatitis B virus\nIron"), "hepatitis a virus") == []
  expect earned(list_of("Vitamin A deficiency\nIron"), "vitamin d deficiency") == []
  expect earned(health, "vitamins") == []

  typed = each("vitamin d", "hepatitis a")
  expect last_reply(health, typed) == "“{typed}” isn't on the list."
}

test "a misspelling that keeps the letter is still accepted" {
  expect earned(health, "vitamn c;hepatitus b;crohn disease")
    == ["Vitamin C", "Hepatitis B", "Crohn's disease"]
  expect earned(health, each("vitamnc", "vita mn c", "vitami c")) == ["Vitamin C"]
}

test "a sign or the s after an apostrophe needn't be kept" {
  list = list_of("Apollo 11" + each("'s", "’S") + " crew\nHead & neck")
  expect earned(list, "apollo 11z crew;head n neck").size == 2
}

test "a letter isn't a slip even if a word beside it has the right one" {
  list = list_of("Vitamin E deficiency\nProtein S kinase")
  expect earned(list, each("vitamine d deficiency", "proteins c kinase")) == []
}

test "a name with another letter is still a rival, but such a group isn't asked about" {
  expect judge.verdict(list_of("Vitamin C\nVitamin D"), "vitamn c") == :unclear
  expect earned(list_of("Vitamin C\nVitamins"), "vitamin d") == []
  expect after(list_of("Vitamin C\n  Ascorbate\nIron"), "vitamin d").question is none
}

// Each has # for its letter. The words beside it start and end with letters that are tried too.
const lettered: [Str; 7] = [
  "# chromosome",
  "Hepatitis #",
  "Vitamin # deficiency",
  "Protein # complex",
  "Vitamin #12",
  "Helper #-cell",
  "Type # or Z strain",
]

test "a misspelling earns a name just if it has that name's letter" {
  (form, own) = (each(lettered), each("a", "c", "d", "e", "s"))
  title = form.replace("#", own.upper_ascii())
  list = list_of("{title}\nOther")
  longest = form.words().list().max_by(word => word.size) else panic("it has no words")
  for word in [longest[..], longest[..2] + "q" + longest[3..], longest[..2] + longest[3..]] {
    for letter in ["", "a", "b", "c", "d", "e", "n", "s", "y"] {
      typed = form.replace(longest, word).replace("#", letter)
      expect earned(list, typed) == if letter == own { [title] } else { [] }
    }
  }
}
