test "the allowance grows with the longer of the two words" {
  expect not is_close("lip", "hip")
  expect is_close(each("ulan", "ula", "ullna", "alna"), "ulna") and not is_close("fimer", "femur")
  expect is_close("coxyx", "coccyx") and not is_close("coxix", "coccyx")
}

// The textbook table of edit distances, with swaps.
fn distance(a: [u8], b: [u8]) -> Int {
  var costs = List.filled_by(a.size + 1, i => List.filled_by(b.size + 1, j => Int(i) + j))
  for i in 1..=a.size {
    for j in 1..=b.size {
      change = if a[i - 1] == b[j - 1] { 0 } else { 1 }
      costs[i][j] = min(min(costs[i - 1][j], costs[i][j - 1]) + 1, costs[i - 1][j - 1] + change)
      if i > 1 and j > 1 and a[i - 1] == b[j - 2] and a[i - 2] == b[j - 1] {
        costs[i][j] = min(costs[i][j], costs[i - 2][j - 2] + 1)
      }
    }
  }

  costs[a.size][b.size]
}

fn words_up_to(letters: Size) -> List<Text> {
  if letters == 0 { return [""] }
  var found: List<Text> = [""]
  for rest in words_up_to(letters - 1) { found += ["a{rest}", "b{rest}", "c{rest}"] }
  found
}

test "slips are counted as the table counts them, for all short words" {
  candidates = words_up_to(4)
  for typed in candidates {
    for name in candidates {
      for slips in 0..=2 {
        expect is_within(typed, name, slips) == (distance(typed, name) <= slips)
      }
    }
  }
}
