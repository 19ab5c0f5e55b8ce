import ./playing { after, earned, list_of, places }

test "a blood type without its sign is broad" {
  types = list_of("A+\nA-\nAB+\nAB-")
  typed = each("A", "ab")
  expect earned(types, typed) == [] and after(types, typed).question?.asked == typed
  expect earned(types, "A;ab;a-;AB+") == ["A-", "AB+"]
  expect earned(list_of("Ab-\nHyper-"), "ab") == ["Ab-"]
}

// Each is a name without its sign.
const stems: [Str; 6] = ["A", "Rhesus", "CD4", "Type O", "X", "Rh- Kell"]

test "of two names that differ in their sign, an answer earns one only with that sign" {
  stem = each(stems)
  list = list_of("@extra left\nBlood\n  {stem}+\n  {stem}-\nOther")
  form = each("#", "#?", "left #", "# blood", "blood - #", "blood-#", "left # bloud", "blood;#")
  for sign in ["+", "-"] {
    expect earned(list, form.replace("#", "{stem}{sign}")) == ["{stem}{sign}"]
  }

  for bare in [form.replace("#", stem), "{stem}-blood", "{stem}.."] {
    expect earned(list, bare) == []
    expect after(list, bare).question?.candidates == [2, 3]
  }
}

test "the sign may be given as a reply" {
  (stem, sign) = (each(stems), each("+", "-"))
  expect earned(list_of("{stem}+\n{stem}-"), "{stem};{sign}") == ["{stem}{sign}"]
}

test "a misspelling or a range without a sign earns neither" {
  list = list_of("Rhesus+\nRhesus-\nGrade \{1-3}+\nGrade \{1-3}-")
  expect earned(list, each("rhsos", "rhesos", "rh sos", "grades 1-3", "grade;1-2")) == []
  expect earned(list, "grades 1-2-") == ["Grade 1-", "Grade 2-"]
}

test "a final dash may be left out if no other name has a plus there" {
  stem = each(stems)
  list = list_of("@extra left\n{stem}-\nB+\nB-")
  expect earned(list, each(stem, "left {stem}")) == ["{stem}-"]
}

test "a name that has no sign still wins" {
  expect earned(list_of("A+\nA\nA-"), each("A", "a")) == ["A"]
  expect earned(list_of("Rh+ | Rh-\nOther"), "rh") == ["Rh+"]

  list = list_of("A+ | A positive\nA- | A negative")
  expect earned(list, each("a negative", "negative a", "a negatve", "a;negative")) == ["A-"]
  expect earned(list, "a") == []
}

test "groups that differ in their sign tell entries apart only with it" {
  list = list_of("Rh+\n  Sample \{1-2}\nRh-\n  Sample \{1-2}")
  form = each("# sample 1", "sample 1 #", "#;sample 1", "# sampel 1", "# samples 1-1")
  expect earned(list, form.replace("#", "rh")) == []
  for sign in ["+", "-"] {
    expect places(list, form.replace("#", "rh{sign}")) == ["Rh{sign}: Sample 1"]
  }

  expect after(list, "rh").question?.candidates == list.entries(0)
}
