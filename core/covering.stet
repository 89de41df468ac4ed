// How many steps it takes for tests to run some words. Nothing here is compiled.

import ./machine { Word }

// Whether running these tests runs the word.
pub spec fn covers(tests: [Word], word: [Size]) -> Bool {
  word.size == 0 or any longer in tests { word.is_prefix_of(longer) }
}

pub spec fn covers_all(tests: [Word], words: [Word]) -> Bool {
  every word in words { covers(tests, word) }
}

pub spec fn step_count(tests: [Word]) -> Int { tests.sum(word => word.size) }

// The steps of those tests that begin with a word.
pub spec fn steps_through(tests: [Word], word: [Size]) -> Int {
  claim result >= 0

  tests.sum(longer => if word.is_prefix_of(longer) { longer.size } else { 0 })
}

// Whether no word is a prefix of another, so that no test can run two of them.
pub spec fn are_apart(words: [Word]) -> Bool {
  every a in 0..words.size {
    every b in 0..words.size { a == b or not words[a].is_prefix_of(words[b]) }
  }
}

// Whether no word is there twice, and each comes with all of its prefixes.
pub spec fn is_tree(words: [Word]) -> Bool {
  every at, word in words {
    (every other in 0..at { words[other] != word })
      and every size in 0..word.size { words.has(word[..size]) }
  }
}

// Words that are apart share out the steps that go through their common stem.
pub proof fn steps_are_shared_out(tests: [Word], stem: [Size], words: [Word]) {
  require are_apart(words), every word in words { stem.is_prefix_of(word) }
  decreases tests.size

  claim words.sum(word => steps_through(tests, word)) <= steps_through(tests, stem)

  if tests.last() is some(last) {
    spec rest = tests[..tests.size - 1]
    steps_are_shared_out(rest, stem, words)
    one_more_test(rest, last, words)
    prove tests == rest + [last]
  }
}

proof fn one_more_test(tests: [Word], added: Word, words: [Word]) {
  require are_apart(words)
  decreases words.size

  claim words.sum(word => steps_through(tests + [added], word))
    == words.sum(word => steps_through(tests, word))
      + if words.any(word => word.is_prefix_of(added)) { added.size } else { 0 }

  if words.size > 0 { one_more_test(tests, added, words[..words.size - 1]) }
}

pub proof fn covered_word_takes_its_steps(tests: [Word], word: [Size]) {
  require covers(tests, word)

  claim steps_through(tests, word) >= word.size
}

// Tests that run words which are apart have at least as many steps as those words.
pub proof fn no_fewer_steps(tests: [Word], words: [Word]) {
  require are_apart(words), covers_all(tests, words)

  claim step_count(words) <= step_count(tests)

  steps_are_shared_out(tests, [], words)
  prove every word in words { word.size <= steps_through(tests, word) } by {
    covered_word_takes_its_steps(tests, word)
  }
}
