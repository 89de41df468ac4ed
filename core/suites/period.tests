expect period_of([]) == 0

test "a period is the least shift that leaves a word the same" (bits: List<Bool>, repeats: u8) {
  if bits.is_empty() { return }
  word = List.filled_by(Int(repeats) + 1, at => Size(Int(bits[at % bits.size])))
  period = period_of(word)
  for shift in 1..=period {
    expect (word[shift..] == word[..word.size - shift]) == (shift == period)
  }

  expect period > 0
}
