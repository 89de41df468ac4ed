// The lemmas that carry what's proved of numbered tables over to a user's own values.

part of proved

// A model that was made from a step function gives that function's outputs for every word.
proof fn answers_as_written(model: Model<Int, Int>, behaviour: Behaviour, word: List<Size>) {
  require model.is_made_from(behaviour.start, (state, input) => behaviour.step(state, input))
  require are_below(word, model.inputs.size)

  claim model.answers(word, behaviour.outputs(picked(model.inputs, word)))

  prove every explored: Machine {
    every states: List<Int> {
      if model.machine.behaves_like(explored)
          and is_table_of(
            explored,
            behaviour.start,
            states,
            model.inputs,
            model.outputs,
            (state, input) => behaviour.step(state, input),
          ) {
        model.answers(word, behaviour.outputs(picked(model.inputs, word)))
      }
    }
  } by {
    prove model.machine.agrees_on(explored, word)
    table_keeps_step(
      explored,
      behaviour.start,
      states,
      model.inputs,
      model.outputs,
      (state, input) => behaviour.step(state, input),
      word,
    )
  }
}
