fn spans_in(typed: Str) -> List<(Int, Int)>? {
  parse(Phrase(typed)).map(range => range.spans.map(span => (span.first, span.last)))
}

test "a range can be written in many ways" {
  typed = each("ribs 1-7", "C1–C7", "first to seventh ribs", "ribs I..VII", "rib 7 thru rib 1")
  expect spans_in(typed) == [(1, 7)]
}

test "a list leaves out the numbers between" {
  expect spans_in("ribs 9, 1-3, 2, and 5") == [(1, 3), (5, 5), (9, 9)]
  expect spans_in("C-1, C-7") == [(1, 1), (7, 7)]
}

test "the other words and numbers stay around each member" {
  expect parse(Phrase("level 2 items 1-3 of mine"))?.member(3).written == "level 2 items 3 of mine"
}

test "numbers that aren't linked are no range" {
  typed = each("rib 3", "rib 1 7", "C1-L5", "ribs 1-", "ribs 1-99999999999999999999")
  expect parse(Phrase(typed)) is none
}
