// The lemmas that carry what's proved of numbered tables over to a user's own values.

part of proved

// A model that was made from a step function gives that function's outputs for every word.
proof fn answers_as_written(model: Model<Int, Int>, behaviour: Behaviour, word: List<Size>) {
  require model.is_made_from(behaviour.start, (state, input) => behaviour.step(state, input))
  require are_below(word, model.inputs.size)

  claim model.answers(word, behaviour.outputs(picked(model.inputs, word)))

  prove every explored: Machine {
    every states: List<Int> {
      if model.machine.behaves_like(explored)
          and is_table_of(
            explored,
            behaviour.start,
            states,
            model.inputs,
            model.outputs,
            (state, input) => behaviour.step(state, input),
          ) {
        model.answers(word, behaviour.outputs(picked(model.inputs, word)))
      }
    }
  } by {
    table_keeps_step(
      explored,
      behaviour.start,
      states,
      model.inputs,
      model.outputs,
      (state, input) => behaviour.step(state, input),
      word,
    )
  }
}

// An output that the model never gives gets a number that the model doesn't use.
spec fn number_of(output: Int, outputs: [Int]) -> Int { outputs.find(output) else outputs.size }

// An implementation as a table, whose inputs and outputs are numbered as the model's are.
spec fn Behaviour.numbered(self, states: List<Int>, model: Model<Int, Int>) -> Machine {
  require states.size > 0

  rows = states.map(state => model.inputs.map(input => {
    (next, output) = @step(state, input)
    Transition { target: states.find(next) else 0, output: number_of(output, model.outputs) }
  }))

  Machine { input_count: model.inputs.size, rows }
}

proof fn table_runs_alike(
  implementation: Behaviour,
  states: List<Int>,
  model: Model<Int, Int>,
  word: [Size],
) {
  spec machine = implementation.numbered(states, model)
  spec inputs = picked(model.inputs, word)

  require implementation.stays_among(states, model.inputs), are_below(word, model.inputs.size)
  decreases word.size

  claim states[machine.state_after(start_state, word)] == state_after(
    implementation.start,
    inputs,
    (state, input) => implementation.step(state, input),
  )
  claim machine.outputs(start_state, word)
    == implementation.outputs(inputs).map(output => number_of(output, model.outputs))

  if word.size > 0 {
    spec before = word[..word.size - 1]
    table_runs_alike(implementation, states, model, before)
    prove inputs[..word.size - 1] == picked(model.inputs, before)
  }
}

// The two tables agree on a word just when the two step functions do on the inputs that it stands
// for.
proof fn agrees_as_its_table(
  model: Model<Int, Int>,
  written: Behaviour,
  implementation: Behaviour,
  states: List<Int>,
  word: List<Size>,
) {
  spec inputs = picked(model.inputs, word)

  require model.is_made_from(written.start, (state, input) => written.step(state, input))
  require implementation.stays_among(states, model.inputs), are_below(word, model.inputs.size)

  claim implementation.numbered(states, model).agrees_on(model.machine, word)
    == (implementation.outputs(inputs) == written.outputs(inputs))

  answers_as_written(model, written, word)
  table_runs_alike(implementation, states, model, word)
}

proof fn alike_as_its_table(
  model: Model<Int, Int>,
  written: Behaviour,
  implementation: Behaviour,
  states: List<Int>,
) {
  require model.is_made_from(written.start, (state, input) => written.step(state, input))
  require implementation.stays_among(states, model.inputs)
  require implementation.numbered(states, model).behaves_like(model.machine)

  claim implementation.is_like(written, model.inputs)

  prove every sequence: Sequence {
    if sequence.inputs.all(input => model.inputs.has(input)) {
      implementation.outputs(sequence.inputs) == written.outputs(sequence.inputs)
    }
  } by {
    spec word = AnyWord { inputs: model.word_for(sequence.inputs) }
    prove picked(model.inputs, word.inputs) == sequence.inputs
    agrees_as_its_table(model, written, implementation, states, word.inputs)
  }
}

proof fn acts_as_its_table(
  model: Model<Int, Int>,
  written: Behaviour,
  implementation: Behaviour,
  states: List<Int>,
) {
  spec machine = implementation.numbered(states, model)

  require model.is_made_from(written.start, (state, input) => written.step(state, input))
  require implementation.stays_among(states, model.inputs),
    implementation.is_like(written, model.inputs)

  claim acts_as(machine, start_state, model.machine, start_state)

  prove every word: AnyWord {
    if model.machine.has_inputs(word.inputs) { machine.agrees_on(model.machine, word.inputs) }
  } by {
    agrees_as_its_table(model, written, implementation, states, word.inputs)
  }
}
