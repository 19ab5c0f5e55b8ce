import ./judge
import ./playing { after, earned, last_reply, list_of }

test "a name's first letter isn't forgiven as a slip" {
  letter = each("I", "V", "X", "Y")
  list = list_of("Chromosome \{1-22}\n{letter} chromosome")
  for typed in ["chromosomes", "chromosme", "22 chromosomes"] {
    expect earned(list, typed) == [] and after(list, typed).question?.candidates.size == 23
  }

  expect earned(list, "z chromosome") == []
  expect earned(list, "{letter}chromosme") == ["{letter} chromosome"]
}

const health =
  list_of("Health\n  Topics\n    Vitamin C\n    Hepatitis B\n    Crohn's disease\n    Iron")

test "the wrong letter isn't a slip, wherever the name has it" {
  expect earned(list_of("Hepatitis B virus\nIron"), "hepatitis a virus") == []
  expect earned(list_of("Vitamin A deficiency\nIron"), "vitamin d deficiency") == []
  expect earned(health, "vitamins") == []

  typed = each("vitamin d", "hepatitis a")
  expect last_reply(health, typed) == "“{typed}” isn't on the list."
}

test "a misspelling that keeps the letter is still accepted" {
  expect earned(health, "vitamn c;hepatitus b;crohn disease")
    == ["Vitamin C", "Hepatitis B", "Crohn's disease"]
  expect earned(health, each("vitamnc", "vita mn c", "vitami c")) == ["Vitamin C"]
}

test "a sign or the s after an apostrophe needn't be kept" {
  list = list_of("Apollo 11" + each("'s", "’S") + " crew\nHead & neck")
  expect earned(list, "apollo 11z crew;head n neck").size == 2
}

test "a letter isn't a slip even if a word beside it has the right one" {
  list = list_of("Vitamin E deficiency\nProtein S kinase")
  expect earned(list, each("vitamine d deficiency", "proteins c kinase")) == []
}

test "a name with another letter is still a rival, but such a group isn't asked about" {
  expect judge.verdict(list_of("Vitamin C\nVitamin D"), "vitamn c") == :unclear
  expect earned(list_of("Vitamin C\nVitamins"), "vitamin d") == []
  expect after(list_of("Vitamin C\n  Ascorbate\nIron"), "vitamin d").question is none
}

// Each has # for its letter. The words beside it start and end with letters that are tried too.
const lettered: [Str; 7] = [
  "# chromosome",
  "Hepatitis #",
  "Vitamin # deficiency",
  "Protein # complex",
  "Vitamin #12",
  "Helper #-cell",
  "Type # or Z strain",
]

test "a misspelling earns a name just if it has that name's letter" {
  (form, own) = (each(lettered), each("a", "c", "d", "e", "s"))
  title = form.replace("#", own.upper_ascii())
  list = list_of("{title}\nOther")
  longest = form.words().list().max_by(word => word.size) else panic("it has no words")
  for word in [longest[..], longest[..2] + "q" + longest[3..], longest[..2] + longest[3..]] {
    for letter in ["", "a", "b", "c", "d", "e", "n", "s", "y"] {
      typed = form.replace(longest, word).replace("#", letter)
      expect earned(list, typed) == if letter == own { [title] } else { [] }
    }
  }
}
