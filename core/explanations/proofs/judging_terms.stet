// What the claims about a verdict are written in. Nothing here is compiled.

part of judging

pub spec fn has_surplus<Input: Owned, Output: Owned>(
  tests: [Test<Input, Output>],
  results: [List<Output>],
) -> Bool {
  any at, outputs in results { at >= tests.size or outputs.size > tests[at].inputs.size }
}

// Whether both tests begin with its inputs, and gave its two different outputs for the last one.
pub spec fn is_disagreement<Input: Owned + Equal, Output: Owned + Equal>(
  found: Disagreement<Input, Output>,
  tests: [Test<Input, Output>],
  results: [List<Output>],
) -> Bool {
  (earlier, later, step) = (found.earlier_test_index, found.later_test_index, found.inputs.size - 1)
  max(earlier, later) < results.size <= tests.size
    and found.inputs.is_prefix_of(tests[earlier].inputs)
    and found.inputs.is_prefix_of(tests[later].inputs)
    and results[earlier].get(step) == found.earlier_output
    and results[later].get(step) == found.later_output
    and found.earlier_output != found.later_output
}

pub spec fn fault_of<Input: Owned, Output: Owned>(
  suspect: Suspect<Input, Output>,
) -> Fault<Input, Output> {
  Fault {
    state: suspect.state.state_number(),
    input: suspect.input,
    next_state: suspect.next_state.state_number(),
    output: suspect.output,
  }
}

// Whether its suspects are its changes, written in this model's routes, inputs and outputs.
pub spec fn is_about<Input: Owned + Equal, Output: Owned + Equal>(
  diagnosis: Diagnosis<Input, Output>,
  model: Model<Input, Output>,
) -> Bool {
  identical(diagnosis.model, model)
    and extend_outputs(diagnosis.outputs, model)
    and diagnosis.outputs.size <= Size.max_items()
    and diagnosis.suspects.size == diagnosis.changes.size
    and every at, suspect in diagnosis.suspects {
      fault_of(suspect).is_numbered(diagnosis.changes[at], model, diagnosis.outputs)
        and suspect.state.is_in(model.machine, model.inputs)
        and suspect.next_state.is_in(model.machine, model.inputs)
    }
}

pub spec fn has_exact_suspects<Input: Owned + Equal, Output: Owned + Equal>(
  diagnosis: Diagnosis<Input, Output>,
  model: Model<Input, Output>,
  tests: [Test<Input, Output>],
  results: [List<Output>],
) -> Bool {
  not model.is_well_numbered() or every fault: Fault<Input, Output> {
    is_listed(fault, diagnosis) == (fault.is_in(model) and fault.gives(model, tests, results))
  }
}

pub spec fn is_listed<Input: Owned + Equal, Output: Owned + Equal>(
  fault: Fault<Input, Output>,
  diagnosis: Diagnosis<Input, Output>,
) -> Bool {
  any suspect in diagnosis.suspects { fault_of(suspect) == fault }
}

// Whether the runs are the first of the results, when output numbers are positions in `values`.
spec fn are_numbered<Output: Owned + Equal>(
  runs: [Run],
  words: [Word],
  results: [List<Output>],
  values: [Output],
) -> Bool {
  runs.size <= min(words.size, results.size) and every at, run in runs {
    run.inputs == words[at].first_items(results[at].size)
      and run.outputs.size == results[at].size
      and every step, number in run.outputs { values.get(number) == results[at][step] }
  }
}
