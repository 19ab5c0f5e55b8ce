import ./outline
import ./skeleton

const bones = skeleton.load()

test "a group is found by its name or a synonym, in any case" {
  expect within(bones, [each("Carpals", "carpals", "WRIST")]).size == 8
  expect within(bones, ["skeleton"]).size == 120 and within(bones, []).size == 120
  expect within(bones, ["pelvis"]).map(entry => "{bones.title(entry)}") == ["Hip bone"]
}

test "every group with a name counts, and each entry just once" {
  expect within(bones, ["phalanges"]).size == 28 and within(bones, ["neck"]).size == 8
  expect within(bones, ["hand", "carpals"]).size == 27 and within(bones, ["arm", "leg"]).size == 7
}

test "a group's name means that group, even if it's the list's title too" {
  list = outline.parse("Radius\n  Head\nUlna\n  Head\n  Olecranon", "ulna")
  expect within(list, ["ulna"]).size == 2
}

test "an entry, a misspelling or part of a name isn't a group" {
  name = each("femur", "carpels", "limb", "")
  expect within(bones, ["hand", name]) fails NoSuchGroup { .. }
}
