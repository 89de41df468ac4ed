// The lemmas that carry what's proved of explanations over to a user's own step function.

part of proved

proof fn same_start_same_outputs(behaviour: Behaviour, start: [Int], inputs: [Int]) {
  require start.is_prefix_of(inputs)
  decreases inputs.size

  claim behaviour.outputs(start).is_prefix_of(behaviour.outputs(inputs))

  if inputs.size > start.size {
    same_start_same_outputs(behaviour, start, inputs[..inputs.size - 1])
  }
}

// Every state can be reached, so each transition gives an output that the step function gave.
proof fn made_model_is_well_numbered(model: Model<Int, Int>, behaviour: Behaviour) {
  spec machine = model.machine

  require model.is_made_from(behaviour.start, (state, input) => behaviour.step(state, input))

  claim model.is_well_numbered()

  prove every word: AnyWord {
    every input in 0..machine.input_count {
      if machine.has_inputs(word.inputs) {
        machine.transition(machine.state_after(start_state, word.inputs), input).output
          < model.outputs.size
      }
    }
  } by {
    answers_as_written(model, behaviour, word.inputs + [input])
  }
}
