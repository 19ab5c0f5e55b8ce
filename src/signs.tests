import ./playing { after, earned, list_of }

test "a blood type without its sign is broad" {
  types = list_of("A+\nA-\nAB+\nAB-")
  typed = each("A", "ab")
  expect earned(types, typed) == [] and after(types, typed).question?.asked == typed
  expect earned(types, "A;ab;a-;AB+") == ["A-", "AB+"]
  expect earned(list_of("Ab-\nHyper-"), "ab") == ["Ab-"]
}
