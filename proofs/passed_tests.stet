// The lemmas that carry what's proved of skipped words over to a user's own tests.

part of proved

// A suite's tests are the words of any whole suite, whatever its limit.
proof fn suite_is_whole(model: Model<Int, Int>, extra_states: Size, max_steps: Size) {
  claim if model.suite(extra_states, max_steps) returns suite {
    words = wp.generate(model.machine, extra_states, max_steps)
    is_whole_suite(words, model.machine, extra_states) and are_tests_of(model, suite.tests, words)
  }
}

proof fn test_begins_as_its_word(
  model: Model<Int, Int>,
  case: Test<Int, Int>,
  word: [Size],
  longer: Test<Int, Int>,
) {
  require model.spells(word, case.inputs), model.answers(word, case.expected)

  claim begins_with(model, longer, word) == is_start_of(case, longer)
}

proof fn tests_remain_as_their_words(
  model: Model<Int, Int>,
  tests: [Test<Int, Int>],
  words: [Word],
  passed: [Test<Int, Int>],
) {
  require are_tests_of(model, tests, words)
  decreases words.size

  claim are_tests_of(model, not_yet_passed(tests, passed), unpassed(model, words, passed))
  claim not_yet_passed(tests, passed).sum(case => case.inputs.size)
    == step_count(unpassed(model, words, passed))

  if words.size > 0 {
    spec last = words.size - 1
    tests_remain_as_their_words(model, tests[..last], words[..last], passed)
    prove every longer in passed {
      begins_with(model, longer, words[last]) == is_start_of(tests[last], longer)
    } by {
      test_begins_as_its_word(model, tests[last], words[last], longer)
    }
  }
}

proof fn same_words_same_tests(
  model: Model<Int, Int>,
  one: [Test<Int, Int>],
  other: [Test<Int, Int>],
  words: [Word],
) {
  require are_tests_of(model, one, words), are_tests_of(model, other, words)

  claim one == other
}

proof fn same_passed_same_words(
  model: Model<Int, Int>,
  words: [Word],
  one: [Test<Int, Int>],
  other: [Test<Int, Int>],
) {
  require one.all(case => other.has(case)), other.all(case => one.has(case))

  claim unpassed(model, words, one) == unpassed(model, words, other)
}

// An implementation that passes a test gives the model's outputs for any word that it begins with.
proof fn passed_word_is_answered(
  model: Model<Int, Int>,
  implementation: Behaviour,
  case: Test<Int, Int>,
  word: [Size],
) {
  require begins_with(model, case, word), implementation.outputs(case.inputs) == case.expected

  claim are_below(word, model.inputs.size)
    and model.answers(word, implementation.outputs(picked(model.inputs, word)))

  same_start_same_outputs(implementation, picked(model.inputs, word), case.inputs)
}

// Each word of the whole suite was either passed before, or is one of the tests that remain.
proof fn every_word_is_answered(
  model: Model<Int, Int>,
  implementation: Behaviour,
  usual: [Word],
  passed: [Test<Int, Int>],
  remaining: [Test<Int, Int>],
) {
  spec left = unpassed(model, usual, passed)

  require are_tests_of(model, remaining, left)
  require implementation.passes(passed), implementation.passes(remaining)

  claim every word in usual {
    are_below(word, model.inputs.size)
      and model.answers(word, implementation.outputs(picked(model.inputs, word)))
  } by {
    if passed.first_where(case => begins_with(model, case, word)) is some(case) {
      passed_word_is_answered(model, implementation, case, word)
    }
  }
}
