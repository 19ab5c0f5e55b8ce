import ./outline

const body = """
  Head
    Vomer
  Chest
    Rib \{1-3}
  Limbs
    Arm
      Ulna
    Leg
      Femur
  """

fn last_after(answers: [Str]) -> Text {
  list = outline.parse(body, "Body")
  var current = Round(Frozen.of(list))
  for typed in answers { _ = current.answer(typed) }
  last_groups(current).map(group => list.title(group)).join(", ")
}

test "at each level, the group that was named latest on average comes last" {
  expect last_after(["vomer", "ribs 1-3", "femur", "ulna"]) == "Limbs, Arm"
  expect last_after(["ulna", "femur", "ribs 1-3", "vomer"]) == "Head, Leg"
}

test "one straggler doesn't put a large group last" {
  expect last_after(["ribs 1-2", "vomer", "ulna", "femur", "rib 3"]) == "Limbs, Leg"
}

test "what's forgotten comes after what's named" {
  expect last_after(["rib 1", "ulna", "femur", "vomer"]) == "Chest, Leg"
}

test "groups can tie for last, but not if they all tie" {
  expect last_after(["vomer"]) == "Chest, Limbs"
  expect last_after([]) == ""
}
