// What it means to have passed a word, and why the wider limit is wide enough. Nothing here is
// compiled.

part of skipping

// Whether these are the words that `generate` gives under some limit, with all that it claims of
// them.
pub spec fn is_whole_suite(words: [Word], machine: Machine, extra_states: Int) -> Bool {
  wp.are_usual(words, machine, extra_states)
    and wp.is_wp_suite(words, machine, extra_states)
    and wp.expose_all_faults(words, machine, extra_states)
    and are_apart(words)
    and step_count(words) <= Size.largest()
    and every word in words { word.size > 0 }
}

// Whether a test begins with a word's inputs, and expects the model's outputs for them.
pub spec fn begins_with<Input: Equal + Owned, Output: Equal + Owned>(
  model: Model<Input, Output>,
  case: Test<Input, Output>,
  word: [Size],
) -> Bool {
  word.size <= min(case.inputs.size, case.expected.size) and every at, input in word {
    model.inputs.get(input) == case.inputs[at]
      and model.outputs.get(model.machine.outputs(start_state, word)[at]) == case.expected[at]
  }
}

// Whether a test begins with just those words that `start` does.
spec fn is_agreed_start<Input: Equal + Owned, Output: Equal + Owned>(
  model: Model<Input, Output>,
  case: Test<Input, Output>,
  start: [Size],
) -> Bool {
  every word: AnyWord {
    begins_with(model, case, word.inputs) == word.inputs.is_prefix_of(start)
  }
}

pub spec fn unpassed<Input: Equal + Owned, Output: Equal + Owned>(
  model: Model<Input, Output>,
  words: [Word],
  passed: [Test<Input, Output>],
) -> [Word] {
  words.filter(word => not passed.any(case => begins_with(model, case, word)))
}

spec fn uncovered(words: [Word], passed: [Word]) -> [Word] {
  words.filter(word => not covers(passed, word))
}

// The words that are left out have no more steps than any tests that run the passed words.
proof fn few_steps_are_skipped(words: [Word], passed: [Word], longest: [Word]) {
  require are_apart(words), covers_all(longest, passed)

  claim step_count(words) <= step_count(uncovered(words, passed)) + step_count(longest)

  spec skipped = words.filter(word => covers(passed, word))
  no_fewer_steps(longest, skipped)
}

// A start that the test doesn't carry on with any input is the whole of what it agrees on.
proof fn start_is_agreed<Input: Equal + Owned, Output: Equal + Owned>(
  model: Model<Input, Output>,
  case: Test<Input, Output>,
  start: [Size],
) {
  require has_no_repeats(model.inputs), begins_with(model, case, start)
  require every input in 0..model.inputs.size { not begins_with(model, case, start + [input]) }

  claim is_agreed_start(model, case, start)

  prove every word: AnyWord {
    begins_with(model, case, word.inputs) == word.inputs.is_prefix_of(start)
  } by {
    if word.inputs.is_prefix_of(start) {
      begins_with_less(model, case, start, word.inputs.size)
    } else if begins_with(model, case, word.inputs) {
      begins_with_less(model, case, word.inputs, start.size + 1)
      prove word.inputs[..start.size + 1] == start + [word.inputs[start.size]]
    }
  }
}

proof fn begins_with_less<Input: Equal + Owned, Output: Equal + Owned>(
  model: Model<Input, Output>,
  case: Test<Input, Output>,
  word: [Size],
  size: Int,
) {
  require begins_with(model, case, word), 0 <= size <= word.size

  claim begins_with(model, case, word[..size])
}
