// How many steps it takes for tests to run some words. Nothing here is compiled.

import ../machine { Word }

// Whether running these tests runs the word.
pub spec fn covers(tests: [Word], word: [Size]) -> Bool {
  word.size == 0 or any longer in tests { word.is_prefix_of(longer) }
}

pub spec fn covers_all(tests: [Word], words: [Word]) -> Bool {
  every word in words { covers(tests, word) }
}

pub spec fn step_count(tests: [Word]) -> Int { tests.sum(word => word.size) }

// The steps of those tests that begin with a word.
pub spec fn steps_through(tests: [Word], word: [Size]) -> Int {
  claim result >= 0

  tests.sum(longer => if word.is_prefix_of(longer) { longer.size } else { 0 })
}

// Whether no word is a prefix of another, so that no test can run two of them.
pub spec fn are_apart(words: [Word]) -> Bool {
  every a in 0..words.size {
    every b in 0..words.size { a == b or not words[a].is_prefix_of(words[b]) }
  }
}

// Whether no word is there twice, and each comes with all of its prefixes.
pub spec fn is_tree(words: [Word]) -> Bool {
  every at, word in words {
    (every other in 0..at { words[other] != word })
      and every size in 0..word.size { words.has(word[..size]) }
  }
}

// Words that are apart share out the steps that go through their common stem.
pub proof fn steps_are_shared_out(tests: [Word], stem: [Size], words: [Word]) {
  require are_apart(words), every word in words { stem.is_prefix_of(word) }
  decreases tests.size

  claim words.sum(word => steps_through(tests, word)) <= steps_through(tests, stem)

  if tests.last() is some(last) {
    spec rest = tests[..tests.size - 1]
    steps_are_shared_out(rest, stem, words)
    one_more_test(rest, last, words)
  }
}

proof fn one_more_test(tests: [Word], added: Word, words: [Word]) {
  require are_apart(words)
  decreases words.size

  claim words.sum(word => steps_through(tests + [added], word))
    == words.sum(word => steps_through(tests, word))
      + if words.any(word => word.is_prefix_of(added)) { added.size } else { 0 }

  if words.size > 0 { one_more_test(tests, added, words[..words.size - 1]) }
}

pub proof fn covered_word_takes_its_steps(tests: [Word], word: [Size]) {
  require covers(tests, word)

  claim steps_through(tests, word) >= word.size
}

// Tests that run words which are apart have at least as many steps as those words.
pub proof fn no_fewer_steps(tests: [Word], words: [Word]) {
  require are_apart(words), covers_all(tests, words)

  claim step_count(words) <= step_count(tests)

  steps_are_shared_out(tests, [], words)
}

pub proof fn each_takes_its_share(tests: [Word], stem: [Size], words: [Word], least: Int) {
  require are_apart(words),
    every word in words {
      stem.is_prefix_of(word) and steps_through(tests, word) >= least
    }

  claim steps_through(tests, stem) >= words.size * least
  claim step_count(tests) >= steps_through(tests, stem)

  steps_are_shared_out(tests, stem, words)
}

// What's left of each test that begins with a stem.
pub spec fn rests_after(tests: [Word], stem: [Size]) -> [Word] {
  claim step_count(result) <= steps_through(tests, stem)

  tests.map(word => if stem.is_prefix_of(word) { word[stem.size..] } else { [] })
}

pub proof fn rests_cover(tests: [Word], stem: [Size], word: [Size]) {
  require covers(tests, stem + word)

  claim covers(rests_after(tests, stem), word)
}

// A word followed by each input in turn.
pub spec fn extensions(word: [Size], input_count: Size) -> [Word] {
  claim result.size == input_count and every input, longer in result { longer == word + [input] }
  claim are_apart(result)

  range_list(0, input_count).map(input => word + [Size(input)])
}

// The words that leave a tree by one input.
pub spec fn ways_out(tree: [Word], input_count: Size) -> [Word] {
  claim every word in result {
    word.size > 0
      and tree.has(word[..word.size - 1])
      and word[word.size - 1] < input_count
      and not tree.has(word)
  }

  all_extensions(tree, input_count).filter(word => not tree.has(word))
}

spec fn all_extensions(words: [Word], input_count: Size) -> [Word] {
  claim result.size == words.size * input_count
  claim every word in result {
    word.size > 0 and words.has(word[..word.size - 1]) and word[word.size - 1] < input_count
  }

  claim if words.all_distinct(word => word) { result.all_distinct(word => word) }

  last = words.last() else return []
  all_extensions(words[..words.size - 1], input_count) + extensions(last, input_count)
}

// Of all the extensions of a tree's words, only one for each word but the empty one stays in it.
pub proof fn enough_ways_out(tree: [Word], input_count: Size) {
  spec exits = ways_out(tree, input_count)

  require is_tree(tree), tree.has([])

  claim are_apart(exits) and exits.size >= tree.size * input_count - (tree.size - 1)

  spec inside = all_extensions(tree, input_count).filter(word => tree.has(word))
  prove all_extensions(tree, input_count).all_distinct(word => word)
  prove inside.all_distinct(word => word) and exits.all_distinct(word => word)
  pigeonhole(inside + [[]], word => word, tree)
  prove inside.size + exits.size == tree.size * input_count
  prove every a in 0..exits.size {
    every b in 0..exits.size { a == b or not exits[a].is_prefix_of(exits[b]) }
  } by {
    stays_in_tree(tree, exits[a], exits[b])
  }
}

proof fn stays_in_tree(tree: [Word], prefix: [Size], word: [Size]) {
  require is_tree(tree), word.size > 0, tree.has(word[..word.size - 1])

  claim if prefix.is_prefix_of(word) { prefix == word or tree.has(prefix) }

  if prefix.is_prefix_of(word) and prefix.size < word.size {
    spec at = tree.find(word[..word.size - 1]) else 0
    prove prefix.is_prefix_of(tree[at]) and tree.has(tree[at][..prefix.size])
  }
}
