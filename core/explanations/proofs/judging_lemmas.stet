// Why a diagnosis's suspects, routes and follow-up mean what their numbers do. Nothing here is
// compiled.

part of judging

proof fn changes_make_exact_suspects<Input: Owned + Equal, Output: Owned + Equal>(
  diagnosis: Diagnosis<Input, Output>,
  model: Model<Input, Output>,
  runs: [Run],
  tests: [Test<Input, Output>],
  results: [List<Output>],
) {
  require is_about(diagnosis, model), are_runs_of(runs, model, diagnosis.outputs, tests, results)
  require every change: Change {
    diagnosis.changes.has(change) == is_suspect(model.machine, runs, change)
  }

  claim has_exact_suspects(diagnosis, model, tests, results)

  if model.is_well_numbered() {
    prove every at, suspect in diagnosis.suspects {
      fault_of(suspect).is_in(model) and fault_of(suspect).gives(model, tests, results)
    } by {
      fault_explains_as_change(
        fault_of(suspect),
        diagnosis.changes[at],
        model,
        diagnosis.outputs,
        runs,
        tests,
        results,
      )
    }

    prove every fault: Fault<Input, Output> {
      if fault.is_in(model) and fault.gives(model, tests, results) { is_listed(fault, diagnosis) }
    } by {
      no_fault_is_missed(fault, diagnosis, model, runs, tests, results)
    }
  }
}

proof fn no_fault_is_missed<Input: Owned + Equal, Output: Owned + Equal>(
  fault: Fault<Input, Output>,
  diagnosis: Diagnosis<Input, Output>,
  model: Model<Input, Output>,
  runs: [Run],
  tests: [Test<Input, Output>],
  results: [List<Output>],
) {
  require is_about(diagnosis, model), are_runs_of(runs, model, diagnosis.outputs, tests, results)
  require every change: Change {
    diagnosis.changes.has(change) == is_suspect(model.machine, runs, change)
  }

  require model.is_well_numbered(), fault.is_in(model), fault.gives(model, tests, results)

  claim is_listed(fault, diagnosis)

  // An output that has no number is given the next one, which no change can have.
  spec known = diagnosis.outputs
  spec values = if known.has(fault.output) { known[..] } else { known[..] + [fault.output] }
  spec site = Site {
    state: fault.state,
    input: model.inputs.find(fault.input) else 0,
    output: known.find(fault.output) else known.size,
  }

  spec change = Change { site, target: fault.next_state }
  fault_explains_as_change(fault, change, model, values, runs, tests, results)
}

pub proof fn routes_lead_to_states<Input: Owned + Copy + Equal, Output: Owned + Copy + Equal>(
  diagnosis: Diagnosis<Input, Output>,
  model: Model<Input, Output>,
  at: Size,
) {
  spec suspect = diagnosis.suspects[at]

  require is_about(diagnosis, model), at < diagnosis.suspects.size

  claim if suspect.state.inputs() returns route {
    model.state_after(route) == fault_of(suspect).state
  }

  claim if suspect.next_state.inputs() returns route {
    model.state_after(route) == fault_of(suspect).next_state
  }

  word_is_found_again(model, suspect.state.spelling())
  word_is_found_again(model, suspect.next_state.spelling())
}

pub proof fn word_is_found_again<Input: Owned + Copy + Equal, Output: Owned + Copy + Equal>(
  model: Model<Input, Output>,
  word: [Size],
) {
  require has_no_repeats(model.inputs)

  claim if are_below(word, model.inputs.size) { model.word_for(picked(model.inputs, word)) == word }
}

pub proof fn follow_up_shows_difference<Input: Owned + Copy + Equal, Output: Owned + Copy + Equal>(
  explanation: Explanation<Input, Output>,
  model: Model<Input, Output>,
  max_steps: Size,
  one: Fault<Input, Output>,
  other: Fault<Input, Output>,
  inputs: [Input],
) {
  require model.is_well_numbered(), inputs.all(input => model.inputs.has(input))
  require explanation is :faulty(found)
    and is_about(found, model)
    and is_listed(one, found)
    and is_listed(other, found)
  require one.outputs(model, inputs) != other.outputs(model, inputs)

  claim if explanation.follow_up(max_steps) returns more {
    any case in more.tests {
      one.outputs(model, case.inputs) != other.outputs(model, case.inputs)
    }
  }

  if explanation is :faulty(diagnosis)
      and diagnosis.suspects.find_where(suspect => fault_of(suspect) == one) is some(a)
      and diagnosis.suspects.find_where(suspect => fault_of(suspect) == other) is some(b)
      and explanation.follow_up(max_steps) returns more {
    spec words = follow_up_words(model.machine, diagnosis.changes, max_steps)
    spec word = AnyWord { inputs: model.word_for(inputs) }
    spec first = diagnosis.changes[a].on(model.machine)
    spec second = diagnosis.changes[b].on(model.machine)
    prove picked(model.inputs, word.inputs) == inputs
    agree_as_their_changes(model, diagnosis, a, b, word.inputs)
    prove tell_apart(words, model.machine, diagnosis.changes[a], diagnosis.changes[b])
    prove every at, telling in words {
      first.agrees_on(second, telling)
        == (one.outputs(model, more.tests[at].inputs)
          == other.outputs(model, more.tests[at].inputs))
    } by {
      agree_as_their_changes(model, diagnosis, a, b, telling)
    }
  }
}

proof fn agree_as_their_changes<Input: Owned + Copy + Equal, Output: Owned + Copy + Equal>(
  model: Model<Input, Output>,
  diagnosis: Diagnosis<Input, Output>,
  a: Int,
  b: Int,
  word: [Size],
) {
  spec inputs = picked(model.inputs, word)
  spec one = diagnosis.changes[a].on(model.machine)
  spec other = diagnosis.changes[b].on(model.machine)

  require model.is_well_numbered(), is_about(diagnosis, model), are_below(word, model.inputs.size)
  require 0 <= a < diagnosis.suspects.size, 0 <= b < diagnosis.suspects.size

  claim one.agrees_on(other, word)
    == (fault_of(diagnosis.suspects[a]).outputs(model, inputs)
      == fault_of(diagnosis.suspects[b]).outputs(model, inputs))

  fault_acts_as_change(
    fault_of(diagnosis.suspects[a]),
    diagnosis.changes[a],
    model,
    diagnosis.outputs,
    word,
  )
  fault_acts_as_change(
    fault_of(diagnosis.suspects[b]),
    diagnosis.changes[b],
    model,
    diagnosis.outputs,
    word,
  )
}
