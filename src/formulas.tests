import ./playing { after, earned, list_of, places }
import ./skeleton

const bones = skeleton.load()

test "a formula's digits have to be in their places" {
  gases = list_of("NO2\nCO2\nH2O")
  expect earned(gases, each("N2O", "C2O", "HO2")) == []
  expect earned(gases, "no2;co 2;h2o") == ["NO2", "CO2", "H2O"]
  expect earned(bones, "t 1;3 rib") == ["T1", "Rib 3"]
}

// Writes the letters with a 2 after the first few, and `gap` on each side of that.
fn with_digit(letters: Str, place: Size, gap: Str) -> Text {
  "{letters[..place]}{gap}2{gap}{letters[place..]}".trim()
}

test "a digit earns a formula just where the formula has it, however the answer is spaced" {
  letters = each("no", "nacl", "nahcooh")
  (listed, given) = (each(0..=letters.size), each(0..=letters.size))
  name = with_digit(letters, listed, "").upper_ascii()
  list = list_of("@extra left\nGases\n  {name}\n  Argon")
  typed = with_digit(letters, given, each("", " "))
  for answer in [typed, "left {typed}", "{typed} gases", "gases;{typed}", "{typed} gasez"] {
    expect earned(list, answer) == if given == listed { [name] } else { [] }
  }
}

test "a slip in a formula's letters is forgiven, but doesn't let its digit move" {
  list = list_of("NaHC2OOH\nArgon")
  place = each(0..=7)
  expect earned(list, with_digit(each("zahcooh", "nahcooz"), place, ""))
    == if place == 4 { ["NaHC2OOH"] } else { [] }
}

test "a formula's parts can't be reordered or given another digit" {
  list = list_of("@extra left\nH2O\nH2SO4\nT1")
  typed = each("o2h", "2 h o", "h o 2", "h2o2", "2h2o", "so4h2", "h2s4o", "h4so2", "1t", "1 left t")
  expect earned(list, typed) == []
}

test "formulas that differ in a digit's place each get their own answers" {
  list = list_of("@extra left\nH2O\nO2H\nHO2\nNO2\nN2O")
  name = list.title(each(1..=5))
  for typed in [name.replace("2", " 2 "), "left {name}"] { expect earned(list, typed) == [name] }
}

test "a formula that isn't listed brings no question" {
  list = list_of("H2O\nNO2\n  Smog")
  expect after(list, each("ho2", "o2h", "h2o2", "n2o")).question is none
}

test "the rest of a name may still move around its joined part" {
  list = list_of("Vitamin B12\nOmega3\n3rd ventricle\nCarbon-14\nRoom 2\n  H2O\nRoom 3\n  H2O")
  expect earned(list, each("b12 vitamin", "vitamn b 12", "b vitamin;12")) == ["Vitamin B12"]
  expect earned(list, each("12 b vitamin", "vitamin 12 b", "vitamn 12b")) == []
  expect earned(list, "omga 3;ventricle 3;14 carbon") == ["Omega3", "3rd ventricle", "Carbon-14"]
  expect places(list, each("room 2 h2o", "h2o second room")) == ["Room 2: H2O"]
  expect earned(bones, each("t vertebra 1", "t;1", "t1 first vertebra")) == ["T1"]
}
