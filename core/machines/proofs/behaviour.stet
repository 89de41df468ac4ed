// What a user's step function does over a sequence of inputs, and why its table does the same.
// Nothing here is compiled.

import ./stepping { are_below, is_table_of, picked }
import ../machine { Machine, start_state }

pub spec fn state_after<State, Input, Output>(
  start: State,
  inputs: [Input],
  step: pure fn(State, Input) -> (State, Output),
) -> State {
  if inputs.size == 0 { return start }
  step(state_after(start, inputs[..inputs.size - 1], step), inputs[inputs.size - 1]).0
}

pub spec fn outputs_of<State, Input, Output>(
  start: State,
  inputs: [Input],
  step: pure fn(State, Input) -> (State, Output),
) -> [Output] {
  claim result.size == inputs.size

  if inputs.size == 0 { return [] }
  before = inputs[..inputs.size - 1]
  (_, output) = step(state_after(start, before, step), inputs[inputs.size - 1])
  outputs_of(start, before, step) + [output]
}

// Whether a step function does the same in any two states that are `==`. One that looks at the
// order of a Set, or at the sign of a zero, doesn't.
pub spec fn treats_equals_alike<State: Equal, Input, Output: Equal>(
  step: pure fn(State, Input) -> (State, Output),
) -> Bool {
  every a: State {
    every b: State {
      every input: Input {
        if a == b { step(a, input) == step(b, input) }
      }
    }
  }
}

pub proof fn table_keeps_step<State: Equal, Input, Output: Equal>(
  machine: Machine,
  start: State,
  states: [State],
  inputs: [Input],
  outputs: [Output],
  step: pure fn(State, Input) -> (State, Output),
  word: [Size],
) {
  spec numbers = machine.outputs(start_state, word)
  spec reached = state_after(start, picked(inputs, word), step)

  require is_table_of(machine, start, states, inputs, outputs, step)
  require treats_equals_alike(step), are_below(word, inputs.size)
  decreases word.size

  claim word.size == 0 or states[machine.state_after(start_state, word)] == reached
  claim every at, number in numbers {
    number < outputs.size and outputs[number] == outputs_of(start, picked(inputs, word), step)[at]
  }

  if word.size > 0 {
    spec before = word[..word.size - 1]
    spec last = word[word.size - 1]
    table_keeps_step(machine, start, states, inputs, outputs, step, before)

    spec number = machine.state_after(start_state, before)
    spec transition = machine.rows[number][last]
    spec copied = step(states[number], inputs[last])
    spec real = step(state_after(start, picked(inputs, before), step), inputs[last])
    prove states[transition.target] == copied.0 and outputs[transition.output] == copied.1
    prove identical(copied, real) or copied == real
    prove states[transition.target] == real.0 and outputs[transition.output] == real.1
  }
}
