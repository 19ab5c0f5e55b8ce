// "And" joins two things, and is a slip or two from many words.
import ./playing { earned, list_of, places }

test "and isn't taken for hand" {
  limbs = list_of("@extra left right\nHand\n  Distal phalanx \{1-5}\nFoot\n  Distal phalanx \{1-5}")
  expect earned(limbs, "left and right distal phalanx 1-5") == []
  expect earned(limbs, "distal phalanx 1;and") == []
  expect places(limbs, "hnd distal phalanx 1") == ["Hand: Distal phalanx 1"]
}

test "and never stands in for a word, though another slip in that word may" {
  word = each("Hand", "Band", "Sand", "Andy", "Aned")
  list = list_of("{word}\n  Outer shell\nOther\n  Outer shell\n{word} signals")
  rest = each("outer shell", "outer shel", "signals", "signal", "sig nalz")
  for typed in ["and {rest}", "{rest} AND", "{rest};and", "and;{rest}"] {
    expect earned(list, typed) == []
  }

  expect places(list, "{word}z outer shell") == ["{word}: Outer shell"]
}

test "a name that has and may still be misspelled" {
  list = list_of("Trinidad and Tobago\nHand and foot")
  expect earned(list, each("trinidad and tobego", "trini dad and tobego"))
    == ["Trinidad and Tobago"]
  expect earned(list, "hnd and foot") == ["Hand and foot"] and earned(list, "and and fot") == []
}
