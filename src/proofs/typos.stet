// Why the search for slips can skip the letters that two words start with.
part of typos

proof fn same_letter_is_free(typed: [Char], name: [Char], slips: Int) {
  require typed.size > 0 and name.size > 0 and typed[0] == name[0]
  claim are_within(typed, name, slips) == are_within(typed[1..], name[1..], slips)

  dropping_is_one_slip(typed[1..], name, slips - 1)
  dropping_is_one_slip(typed, name[1..], slips - 1)
}

proof fn dropping_is_one_slip(typed: [Char], name: [Char], slips: Int) {
  decreases typed.size + name.size
  claim if are_within(typed, name, slips) and typed.size > 0 {
    are_within(typed[1..], name, slips + 1)
  }

  claim if are_within(typed, name, slips) and name.size > 0 {
    are_within(typed, name[1..], slips + 1)
  }

  if typed.size == 0 or name.size == 0 { return }
  dropping_is_one_slip(typed[1..], name, slips - 1)
  dropping_is_one_slip(typed, name[1..], slips - 1)
}
