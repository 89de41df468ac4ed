// Reaches the verdict on a run of a suite.

import ./codebook { Codebook }
import ./explanation { Diagnosis, Disagreement, Explanation, InvalidTest, Suspect, Symptom }
import ./machine { Machine, Word, start_state }
import ./numbering { Numbering }
import ./runs { Run, first_conflict }
import ./state_names { Route, StateNames }
import ./suite { Test }
import ./suspects { find_suspects }
import ./symptoms { group_by_slip }
import ../conformance { Model }

// The two numberings are empty, and only decide how values are looked up.
pub fn explain_run<Input: Equal + Copy + Owned, Output: Equal + Copy + Owned, Inputs: Numbering<Input> + Owned, Outputs: Numbering<Output> + Owned>(
  model: Model<Input, Output>,
  tests: [Test<Input, Output>],
  results: [List<Output>],
  take no_inputs: Inputs,
  take no_outputs: Outputs,
) -> Explanation<Input, Output> fails InvalidTest {
  words = words_of(model, tests, no_inputs)
  if first_surplus(tests, results) is some(test_index) { return :surplus(test_index) }

  unfinished = unfinished_tests(tests, results)

  // Tests can only disagree if one of them has a wrong output.
  if not has_wrong_output(tests, results) {
    first = unfinished.first() else return :passed
    return :unfinished(unfinished.size, first)
  }

  var outputs = Codebook<Output, Outputs>.of(model.outputs, no_outputs)
  runs = runs_of(words, results, edit outputs)
  if first_conflict(runs) is some(conflict) {
    return :unrepeatable(Disagreement {
      earlier_test_index: conflict.earlier,
      later_test_index: conflict.later,
      inputs: copy tests[conflict.later].inputs[..conflict.step + 1],
      earlier_output: results[conflict.earlier][conflict.step],
      later_output: results[conflict.later][conflict.step],
    })
  }

  names = StateNames.of(model.machine, model.inputs)
  symptoms = group_by_slip(model.machine, runs).map(group => Symptom {
    state: Route.to(group.slip.state, names),
    input: model.inputs[group.slip.input],
    expected: tests[group.run].expected[group.step],
    actual: results[group.run][group.step],
    test_count: group.count,
    example_test_index: group.run,
    example_inputs: copy tests[group.run].inputs[..group.step + 1],
  })

  changes = find_suspects(model.machine, runs)
  suspects = changes.map(change => Suspect {
    state: Route.to(change.site.state, names),
    input: model.inputs[change.site.input],
    next_state: Route.to(change.target, names),
    output: outputs.numbered(change.site.output),
  })

  :faulty(Diagnosis { symptoms, suspects, unfinished_count: unfinished.size, model, changes })
}

// Returns each test's inputs as numbers, if the model would pass them all.
fn words_of<Input: Equal + Copy + Owned, Output: Equal + Copy + Owned, Inputs: Numbering<Input> + Owned>(
  model: Model<Input, Output>,
  tests: [Test<Input, Output>],
  take no_inputs: Inputs,
) -> List<Word> fails InvalidTest {
  var inputs = Codebook<Input, Inputs>.of(model.inputs, no_inputs), words = List<Word>()
  for test_index, case in tests {
    word = case.inputs.map(input => inputs.number_of(input))
    if word.any(input => input >= model.inputs.size) or model.outputs_for(word) != case.expected {
      fail InvalidTest { test_index }
    }

    words.push(word)
  }

  words
}

fn runs_of<Output: Equal + Owned, Outputs: Numbering<Output> + Owned>(
  words: [Word],
  results: [List<Output>],
  edit outputs: Codebook<Output, Outputs>,
) -> List<Run> {
  var runs = List<Run>()
  for at, given in results {
    runs.push(Run {
      inputs: copy words[at][..given.size],
      outputs: given.map(output => outputs.number_of(output)),
    })
  }

  runs
}

fn first_surplus<Input: Owned, Output: Owned>(
  tests: [Test<Input, Output>],
  results: [List<Output>],
) -> Size? {
  for at, outputs in results {
    if at >= tests.size or outputs.size > tests[at].inputs.size { return at }
  }

  none
}

fn has_wrong_output<Input: Owned, Output: Equal + Owned>(
  tests: [Test<Input, Output>],
  results: [List<Output>],
) -> Bool {
  any at, outputs in results { is_wrong(outputs, tests[at].expected) }
}

fn unfinished_tests<Input: Owned, Output: Equal + Owned>(
  tests: [Test<Input, Output>],
  results: [List<Output>],
) -> List<Size> {
  var unfinished = List<Size>()
  for at, case in tests {
    if at >= results.size
        or (results[at].size < case.expected.size and not is_wrong(results[at], case.expected)) {
      unfinished.push(at)
    }
  }

  unfinished
}

fn is_wrong<Output: Equal>(outputs: [Output], expected: [Output]) -> Bool {
  outputs != expected[..outputs.size]
}
