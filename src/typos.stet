// What counts as a misspelling. A slip is a letter that's added, left out or changed, or two
// neighbors that are swapped.
part proofs/typos

// README.md's rule: one slip in four or five letters, or two in more.
pub spec fn are_close(typed: Str, name: Str) -> Bool {
  (left, right) = (typed.chars.remaining(), name.chars.remaining())
  letters = max(left.size, right.size)
  are_within(left, right, if letters >= 6 { 2 } else if letters >= 4 { 1 } else { 0 })
}

// Says that this many slips or fewer, made anywhere, turn one word into the other.
pub spec fn are_within(typed: [Char], name: [Char], slips: Int) -> Bool {
  decreases typed.size + name.size
  claim if result {
    typed.size - name.size <= slips and name.size - typed.size <= slips
  }

  if typed.size == 0 or name.size == 0 { return typed.size + name.size <= slips }
  is_swap = typed.size > 1 and name.size > 1 and typed[0] == name[1] and typed[1] == name[0]
  (typed[0] == name[0] and are_within(typed[1..], name[1..], slips))
    or are_within(typed[1..], name, slips - 1)
    or are_within(typed, name[1..], slips - 1)
    or are_within(typed[1..], name[1..], slips - 1)
    or (is_swap and are_within(typed[2..], name[2..], slips - 1))
}

// A short word gets no allowance, since one slip usually makes it another word.
table slips_allowed(letters: Size) -> Size {
  0..=3 => 0
  4..=5 => 1
  else  => 2
}

pub fn is_close(typed: Str, name: Str) -> Bool {
  claim result == are_close(typed, name)

  is_within(typed, name, slips_allowed(max(typed.char_count(), name.char_count())))
}

pub fn is_within(typed: Str, name: Str, slips: Size) -> Bool {
  claim result == are_within(typed.chars.remaining(), name.chars.remaining(), slips)

  (typed.char_count() - name.char_count()).abs() <= slips
    and can_mend(typed.char_list(), name.char_list(), slips)
}

// This is only for words that are close, since each further slip takes four times as long.
pub fn count_slips(typed: Str, name: Str) -> Size {
  var slips = 0
  while not is_within(typed, name, slips) { slips += 1 }
  slips
}

// Tries each kind of slip at the first place where the two differ.
fn can_mend(typed: [Char], name: [Char], slips: Size) -> Bool {
  claim result == are_within(typed, name, slips)

  var same = 0
  while same < min(typed.size, name.size) and typed[same] == name[same] {
    invariant are_within(typed, name, slips) == are_within(typed[same..], name[same..], slips)

    proof same_letter_is_free(typed[same..], name[same..], slips)
    same += 1
  }

  (left, right) = (typed[same..], name[same..])
  if left.is_empty() or right.is_empty() { return left.size + right.size <= slips }
  if slips == 0 { return false }

  is_swap = left.size > 1 and right.size > 1 and left[0] == right[1] and left[1] == right[0]
  can_mend(left[1..], right, slips - 1)
    or can_mend(left, right[1..], slips - 1)
    or can_mend(left[1..], right[1..], slips - 1)
    or (is_swap and can_mend(left[2..], right[2..], slips - 1))
}
