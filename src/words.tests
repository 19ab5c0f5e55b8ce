fn is_same(first: Str, second: Str) -> Bool { Phrase(first).key == Phrase(second).key }

test "case, accents, spaces and punctuation don't matter" {
  expect is_same("Côte d’Ivoire", "  cote d'ivoire ")
  expect is_same("Kneecap", each("knee cap", "KNEE-CAP", "kneecap?"))
}

test "a number can be written in any way, before or after its name" {
  expect is_same("Rib 3", each("rib3", "3rd rib", "third rib", "rib three", "rib III"))
}

test "different numbers and symbols stay different" {
  expect not is_same("Rib 12", each("rib 1-2", "rib 1 2", "rib 21", "rib"))
  expect not is_same("C", each("C#", "C++"))
  expect not is_same("Xi", "11")
}

test "the marks of a range are kept as tokens" {
  expect tokens("T1–T4, 6..8") == ["t", "1", "-", "t", "4", ",", "6", "-", "8"]
}

test "no text has an empty word" (text: Text) {
  expect Phrase(text).words.all(word => not word.is_blank())
}

test "invisible characters are dropped" {
  expect Phrase("\u{200d}").words.is_empty() and is_same("fe\u{ad}mur", "femur")
}

test "zeros that pad a number don't matter" {
  expect is_same("Track 05", "track 5") and not is_same("Code 1.05", "code 1.5")
}
