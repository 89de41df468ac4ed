// Reaches the verdict on a run of a suite.

import ./codebook { Codebook }
import ./explanation { Diagnosis, Explanation, InvalidTest }
import ./machine { Machine, Word, start_state }
import ./numbering { Numbering }
import ./suite { Test }
import ../conformance { Model }

// The two numberings are empty, and only decide how values are looked up.
pub fn explain_run<Input: Equal + Copy + Owned, Output: Equal + Copy + Owned, Inputs: Numbering<Input> + Owned, Outputs: Numbering<Output> + Owned>(
  model: Model<Input, Output>,
  tests: [Test<Input, Output>],
  results: [List<Output>],
  take no_inputs: Inputs,
  take no_outputs: Outputs,
) -> Explanation<Input, Output> fails InvalidTest {
  _ = words_of(model, tests, no_inputs)
  if first_surplus(tests, results) is some(test_index) { return :surplus(test_index) }

  unfinished = unfinished_tests(tests, results)
  if has_wrong_output(tests, results) {
    return :faulty(Diagnosis { unfinished_count: unfinished.size })
  }

  if unfinished.first() is some(first) { :unfinished(unfinished.size, first) } else { :passed }
}

// Returns each test's inputs as numbers, if the model would pass them all.
fn words_of<Input: Equal + Copy + Owned, Output: Equal + Copy + Owned, Inputs: Numbering<Input> + Owned>(
  model: Model<Input, Output>,
  tests: [Test<Input, Output>],
  take no_inputs: Inputs,
) -> List<Word> fails InvalidTest {
  var inputs = Codebook<Input, Inputs>.of(model.inputs, no_inputs), words = List<Word>()
  for test_index, case in tests {
    word = case.inputs.map(input => inputs.number_of(input))
    if word.any(input => input >= model.inputs.size) or model.outputs_for(word) != case.expected {
      fail InvalidTest { test_index }
    }

    words.push(word)
  }

  words
}

fn first_surplus<Input: Owned, Output: Owned>(
  tests: [Test<Input, Output>],
  results: [List<Output>],
) -> Size? {
  for at, outputs in results {
    if at >= tests.size or outputs.size > tests[at].inputs.size { return at }
  }

  none
}

fn has_wrong_output<Input: Owned, Output: Equal + Owned>(
  tests: [Test<Input, Output>],
  results: [List<Output>],
) -> Bool {
  any at, outputs in results { is_wrong(outputs, tests[at].expected) }
}

fn unfinished_tests<Input: Owned, Output: Equal + Owned>(
  tests: [Test<Input, Output>],
  results: [List<Output>],
) -> List<Size> {
  var unfinished = List<Size>()
  for at, case in tests {
    if at >= results.size
        or (results[at].size < case.expected.size and not is_wrong(results[at], case.expected)) {
      unfinished.push(at)
    }
  }

  unfinished
}

fn is_wrong<Output: Equal>(outputs: [Output], expected: [Output]) -> Bool {
  outputs != expected[..outputs.size]
}
