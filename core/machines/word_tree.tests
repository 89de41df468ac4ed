type Letter = Int where 0 <= it <= 2

fn longest_of(words: [Word], max_steps: Size) -> List<Word> {
  var tree = WordTree.new(max_steps)
  for word in words { tree.add_suffix(root, word) }
  tree.longest_words()
}

expect longest_of([[1], [1, 2], [], [0], [1, 2], [1, 0]], 5) == [[1, 2], [0], [1, 0]]
expect longest_of([[]], 0).is_empty()

test "it keeps just the words that no other extends, if they fit" (drawn: List<List<Letter>>) {
  words = drawn.map(word => word.map(letter => Size(letter)))
  var longest = words
    .filter(word => {
      not word.is_empty()
        and not words.any(other => other.size > word.size and other[..word.size] == word)
    })
    .sorted()
  longest.dedup()

  steps = longest.sum(word => word.size)
  expect longest_of(words, steps).sorted() == longest
  if steps > 0 { expect longest_of(words, steps - 1) fails Full {} }
}

test "grafting a tree is the same as adding each of its words in turn" (
  stem: List<Letter>,
  drawn: List<List<Letter>>,
) {
  suffixes = drawn.map(word => word.map(letter => Size(letter)))
  var grafted = WordTree.of([stem.map(letter => Size(letter))], 1_000_000)
  var added = copy grafted
  for node in 0..=stem.size {
    grafted.graft(node, WordTree.of(suffixes, 1_000_000))
    for suffix in suffixes { added.add_suffix(node, suffix) }
  }

  expect grafted.longest_words() == added.longest_words()
}
