// What counts as a misspelling. A slip is a letter that's added, left out or changed, or two
// neighbors that are swapped.

// A short word gets no allowance, since one slip usually makes it another word.
table slips_allowed(letters: Size) -> Size {
  0..=3 => 0
  4..=5 => 1
  else  => 2
}

pub fn is_close(typed: Str, name: Str) -> Bool {
  is_within(typed, name, slips_allowed(max(typed.char_count(), name.char_count())))
}

pub fn is_within(typed: Str, name: Str, slips: Size) -> Bool {
  (typed.char_count() - name.char_count()).abs() <= slips
    and can_mend(typed.char_list(), name.char_list(), slips)
}

// Tries each kind of slip at the first place where the two differ.
fn can_mend(typed: [Char], name: [Char], slips: Size) -> Bool {
  var same = 0
  while same < min(typed.size, name.size) and typed[same] == name[same] { same += 1 }
  (left, right) = (typed[same..], name[same..])
  if left.is_empty() or right.is_empty() { return left.size + right.size <= slips }
  if slips == 0 { return false }

  is_swap = left.size > 1 and right.size > 1 and left[0] == right[1] and left[1] == right[0]
  can_mend(left[1..], right, slips - 1)
    or can_mend(left, right[1..], slips - 1)
    or can_mend(left[1..], right[1..], slips - 1)
    or (is_swap and can_mend(left[2..], right[2..], slips - 1))
}
