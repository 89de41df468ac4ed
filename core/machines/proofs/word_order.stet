// The order of a tree's words after each way of adding to it. No limit comes into it. Nothing here
// is compiled.

import ../machine { Word }

pub spec fn with_word(words: [Word], word: [Size]) -> [Word] {
  opaque

  if words.has(word) { words } else { words + [word] }
}

// Adds the stem followed by each start of the suffix, from the shortest.
pub spec fn with_suffix(words: [Word], stem: [Size], suffix: [Size]) -> [Word] {
  if suffix.size == 0 { return words }
  with_word(with_suffix(words, stem, suffix[..suffix.size - 1]), stem + suffix)
}

// Does that for each of the first `count` suffixes.
pub spec fn with_suffixes(words: [Word], stem: [Size], suffixes: [Word], count: Int) -> [Word] {
  decreases count

  if not (0 < count <= suffixes.size) { return words }
  with_suffix(with_suffixes(words, stem, suffixes, count - 1), stem, suffixes[count - 1])
}

// Adds the stem followed by each of a tree's first `count` words, other than its empty one.
pub spec fn with_graft(words: [Word], stem: [Size], tree: [Word], count: Int) -> [Word] {
  decreases count

  if not (1 < count <= tree.size) { return words }
  with_word(with_graft(words, stem, tree, count - 1), stem + tree[count - 1])
}

// Those of a tree's first `count` words that no other extends, other than its empty one.
pub spec fn longest_among(tree: [Word], count: Int) -> [Word] {
  decreases count

  if not (1 < count <= tree.size) { return [] }
  longest_among(tree, count - 1) + if is_extended(tree, count - 1) { [] } else { [tree[count - 1]] }
}

pub spec fn is_extended(tree: [Word], at: Int) -> Bool {
  0 <= at < tree.size and any other, word in tree { other != at and tree[at].is_prefix_of(word) }
}
