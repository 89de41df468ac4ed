// Finds how a word repeats itself.

// The fewest inputs that the word repeats from start to end, though the last repeat may stop short.
pub fn period_of(word: [Size]) -> Size {
  // For each size, how many inputs both begin and end that much of the word, short of all of it.
  var borders = List.filled(word.size + 1, Size(0))
  for at in 1..word.size {
    var border = borders[at]
    while border > 0 and word[border] != word[at] { border = borders[border] }
    borders[at + 1] = border + Int(word[border] == word[at])
  }

  word.size - borders[word.size]
}
