// What it means for a table to be a copy of a user's step function. Nothing here is compiled.

import ../machine { Machine, Transition, start_state }

// Whether a row has what a step function does in this state, for the first of the inputs.
pub spec fn is_row_of<State: Equal, Input, Output: Equal, E>(
  row: [Transition],
  state: State,
  states: [State],
  inputs: [Input],
  outputs: [Output],
  step: fn(State, Input) -> (State, Output) fails E,
) -> Bool {
  row.size <= inputs.size and every at, transition in row {
    transition.target < states.size
      and transition.output < outputs.size
      and step(state, inputs[at]) returns (next, output)
      and states[transition.target] == next
      and outputs[transition.output] == output
  }
}

// Whether each row has what a step function does in the state of that number.
pub spec fn are_rows_of<State: Equal, Input, Output: Equal, E>(
  rows: [List<Transition>],
  states: [State],
  inputs: [Input],
  outputs: [Output],
  step: fn(State, Input) -> (State, Output) fails E,
) -> Bool {
  rows.size <= states.size and every number, row in rows {
    row.size == inputs.size and is_row_of(row, states[number], states, inputs, outputs, step)
  }
}

// Whether a machine is a step function's table. Its numbers are positions in these three lists.
pub spec fn is_table_of<State: Equal, Input, Output: Equal, E>(
  machine: Machine,
  start: State,
  states: [State],
  inputs: [Input],
  outputs: [Output],
  step: fn(State, Input) -> (State, Output) fails E,
) -> Bool {
  machine.input_count == inputs.size
    and are_rows_of(machine.rows, states, inputs, outputs, step)
    and identical(states[start_state], start)
    and has_no_repeats(outputs)
}

// Whether each number is a position in the list.
pub spec fn are_below(numbers: [Size], size: Int) -> Bool {
  every number in numbers { number < size }
}

// The values that these positions stand for.
pub spec fn picked<T>(values: [T], numbers: [Size]) -> [T] {
  require are_below(numbers, values.size)

  numbers.map(number => values[number])
}

pub spec fn has_no_repeats<T: Equal>(values: [T]) -> Bool {
  every at in 0..values.size {
    every earlier in 0..at { values[earlier] != values[at] }
  }
}
