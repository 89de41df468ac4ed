// Reaches the verdict on a run of a suite. explanation.stet has the types that it returns.

part proofs/judging_lemmas, proofs/judging_terms

import ./codebook { Codebook }
import ./explanation { Diagnosis, Disagreement, Explanation, InvalidTest, Suspect, Symptom }
import ./proofs/faults {
  Fault, are_runs_of, extend_outputs, fault_acts_as_change, fault_explains_as_change,
}
import ./state_names { Route, StateNames }
import ./symptoms { group_by_slip }
import ../machines/machine { AnyWord, Word }
import ../machines/numbering { Numbering }
import ../machines/proofs/stepping { are_below, has_no_repeats, picked }
import ../suites/suite { Test }
import ../suspects/changes { Change, Site }
import ../suspects/follow_up { follow_up_words, tell_apart }
import ../suspects/runs { Run, first_conflict }
import ../suspects/suspects { find_suspects, is_suspect }
import ../../conformance { Model }

// The two numberings are empty, and only decide how values are looked up.
pub fn explain_run<Input: Equal + Copy + Owned, Output: Equal + Copy + Owned, Inputs: Numbering<Input> + Owned, Outputs: Numbering<Output> + Owned>(
  model: Model<Input, Output>,
  tests: [Test<Input, Output>],
  results: [List<Output>],
  take no_inputs: Inputs,
  take no_outputs: Outputs,
) -> Explanation<Input, Output> fails InvalidTest {
  proved require no_inputs.values().size == 0 and no_outputs.values().size == 0

  claim has_no_repeats(model.inputs) and succeeds == tests.all(case => model.passes(case))
  claim if succeeds {
    (result is :passed) == (results == tests.map(case => case.expected))
  }

  claim if succeeds and not has_surplus(tests, results) {
    (result is :faulty(_) | :unrepeatable(_))
      == any at, outputs in results { not outputs.is_prefix_of(tests[at].expected) }
  }

  claim if succeeds and result is :unrepeatable(disagreement) {
    is_disagreement(disagreement, tests, results)
  }

  claim if succeeds and result is :faulty(diagnosis) {
    is_about(diagnosis, model) and has_exact_suspects(diagnosis, model, tests, results)
  }

  words = words_of(model, tests, no_inputs)
  if first_surplus(tests, results) is some(test_index) { return :surplus(test_index) }

  unfinished = unfinished_tests(tests, results)

  // Tests can only disagree if one of them has a wrong output.
  if not has_wrong_output(tests, results) {
    first = unfinished.first() else return :passed
    return :unfinished(unfinished.size, first)
  }

  var outputs = Codebook<Output, Outputs>.of(model.outputs, no_outputs)
  runs = runs_of(words, results, edit outputs)
  prove are_runs_of(runs, model, outputs.values(), tests, results)
  if first_conflict(runs) is some(conflict) {
    return :unrepeatable(Disagreement {
      earlier_test_index: conflict.earlier,
      later_test_index: conflict.later,
      inputs: copy tests[conflict.later].inputs[..conflict.step + 1],
      earlier_output: results[conflict.earlier][conflict.step],
      later_output: results[conflict.later][conflict.step],
    })
  }

  :faulty(diagnose(model, tests, results, runs, outputs, unfinished.size))
}

fn diagnose<Input: Equal + Copy + Owned, Output: Equal + Copy + Owned, Outputs: Numbering<Output> + Owned>(
  model: Model<Input, Output>,
  tests: [Test<Input, Output>],
  results: [List<Output>],
  runs: [Run],
  outputs: Codebook<Output, Outputs>,
  unfinished_count: Size,
) -> Diagnosis<Input, Output> {
  // This isn't so of a NaN. As a `proved require`, it would fail the proofs of any user with
  // floats.
  spec is_numbered = extend_outputs(outputs.values(), model)
    and are_runs_of(runs, model, outputs.values(), tests, results)

  claim if is_numbered {
    is_about(result, model) and has_exact_suspects(result, model, tests, results)
  }

  names = StateNames.of(model.machine, model.inputs)
  symptoms = group_by_slip(model.machine, runs).map(group => Symptom {
    state: Route.to(group.slip.state, names),
    input: model.inputs[group.slip.input],
    expected: tests[group.run].expected[group.step],
    actual: results[group.run][group.step],
    test_count: group.count,
    example_test_index: group.run,
    example_inputs: copy tests[group.run].inputs[..group.step + 1],
  })

  changes = find_suspects(model.machine, runs)
  suspects = changes.map(change => Suspect {
    state: Route.to(change.site.state, names),
    input: model.inputs[change.site.input],
    next_state: Route.to(change.target, names),
    output: outputs.numbered(change.site.output),
  })

  diagnosis = Diagnosis.new(
    symptoms,
    suspects,
    unfinished_count,
    model,
    changes,
    proof_only(outputs.values()),
  )

  prove if is_numbered { has_exact_suspects(diagnosis, model, tests, results) } by {
    changes_make_exact_suspects(diagnosis, model, runs, tests, results)
  }

  diagnosis
}

// Returns each test's inputs as numbers, if the model would pass them all.
fn words_of<Input: Equal + Copy + Owned, Output: Equal + Copy + Owned, Inputs: Numbering<Input> + Owned>(
  model: Model<Input, Output>,
  tests: [Test<Input, Output>],
  take no_inputs: Inputs,
) -> List<Word> fails InvalidTest {
  proved require no_inputs.values().size == 0

  claim has_no_repeats(model.inputs) and succeeds == tests.all(case => model.passes(case))
  claim if succeeds {
    result.size == tests.size and every at, case in tests {
      model.spells(result[at], case.inputs) and case.expected.size == case.inputs.size
    }
  }

  var inputs = Codebook<Input, Inputs>.of(model.inputs, no_inputs), words = List<Word>()
  for test_index, case in tests {
    invariant model.inputs.is_prefix_of(inputs.values()) and has_no_repeats(inputs.values())
    invariant words.size == test_index and every at in 0..test_index {
      model.passes(tests[at])
        and model.spells(words[at], tests[at].inputs)
        and tests[at].expected.size == tests[at].inputs.size
    }

    word = inputs.numbers_of(case.inputs)
    prove if are_below(word, model.inputs.size) { word == model.word_for(case.inputs) }
    if word.any(input => input >= model.inputs.size) or model.outputs_for(word) != case.expected {
      fail InvalidTest { test_index }
    }

    words.push(word)
  }

  words
}

fn runs_of<Output: Equal + Owned, Outputs: Numbering<Output> + Owned>(
  words: [Word],
  results: [List<Output>],
  edit outputs: Codebook<Output, Outputs>,
) -> List<Run> {
  claim outputs.grew_from(old outputs)
  claim result.size == results.size and are_numbered(result, words, results, outputs.values())

  var runs = List<Run>()
  for at, given in results {
    runs.push(Run { inputs: copy words[at][..given.size], outputs: outputs.numbers_of(given) })
  }

  runs
}

fn first_surplus<Input: Owned, Output: Owned>(
  tests: [Test<Input, Output>],
  results: [List<Output>],
) -> Size? {
  claim (result is not none) == has_surplus(tests, results)

  for at, outputs in results {
    if at >= tests.size or outputs.size > tests[at].inputs.size { return at }
  }

  none
}

fn has_wrong_output<Input: Owned, Output: Equal + Owned>(
  tests: [Test<Input, Output>],
  results: [List<Output>],
) -> Bool {
  any at, outputs in results { is_wrong(outputs, tests[at].expected) }
}

fn unfinished_tests<Input: Owned, Output: Equal + Owned>(
  tests: [Test<Input, Output>],
  results: [List<Output>],
) -> List<Size> {
  claim result.is_empty() == every at, case in tests {
    at < results.size
      and (results[at].size >= case.expected.size or is_wrong(results[at], case.expected))
  }

  var unfinished = List<Size>()
  for at, case in tests {
    if at >= results.size
        or (results[at].size < case.expected.size and not is_wrong(results[at], case.expected)) {
      unfinished.push(at)
    }
  }

  unfinished
}

fn is_wrong<Output: Equal>(outputs: [Output], expected: [Output]) -> Bool {
  outputs != expected[..outputs.size]
}
