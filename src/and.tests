// "And" joins two things, and is a slip or two from many words.
import ./playing { earned, list_of, places }

test "and isn't taken for hand" {
  limbs = list_of("@extra left right\nHand\n  Distal phalanx \{1-5}\nFoot\n  Distal phalanx \{1-5}")
  expect earned(limbs, "left and right distal phalanx 1-5") == []
  expect earned(limbs, "distal phalanx 1;and") == []
  expect places(limbs, "hnd distal phalanx 1") == ["Hand: Distal phalanx 1"]
}
