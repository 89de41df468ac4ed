// Writes the tests for anything that should behave like a deterministic state machine.

pub module

import ./core/machine { Machine, Transition, start_state }
import ./core/minimise { minimise }
import ./core/suite
import ./core/wp

pub type Suite<Input: Owned, Output: Owned> = suite.Suite<Input, Output>
pub type Test<Input: Owned, Output: Owned> = suite.Test<Input, Output>
pub type Mismatch<Input: Owned, Output: Owned> = suite.Mismatch<Input, Output>
pub type Difference<Output: Owned> = suite.Difference<Output>

// A state machine that has been explored and minimised.
pub type Model<Input: Owned, Output: Owned> {
  // The machine's inputs and outputs are positions in these lists.
  inputs: List<Input>,
  outputs: List<Output>,
  machine: Machine,
  // How many states can be reached from the start.
  pub readonly explored_state_count: Size,
}

pub data TooManyStates { max_states: Size }

TooManyStates is Shown {
  fn text(self) -> Text {
    "the model has more than {@max_states} reachable states (max_states)"
  }
}

pub data SuiteTooLarge { extra_states: Size, max_steps: Size }

SuiteTooLarge is Shown {
  fn text(self) -> Text {
    "a complete suite for {@extra_states.with_noun("extra state", "extra states")} "
      + "needs more than {@max_steps.with_noun("step", "steps")} (max_steps)"
  }
}

// Finds every state that the inputs can lead to, and merges those that behave alike. `step` returns
// the next state and the output, and is called once for each state and input. An input that's
// listed twice counts once.
//
// A model whose states never run out, such as one with an unbounded counter, would be explored
// until memory did. Give `max_states` to have it refused instead.
pub fn explore<State: Key + Copy + Owned, Input: Key + Copy + Owned, Output: Key + Copy + Owned>(
  start: State,
  inputs: [Input],
  step: pure fn(State, Input) -> (State, Output),
  max_states: Size? = none,
) -> Model<Input, Output> fails TooManyStates {
  alphabet = Set.of(inputs).into_list()
  var states = Set<State>(), outputs = Set<Output>(), rows = List<List<Transition>>()
  states.add(start)
  while rows.size < states.size {
    if max_states is some(limit) and states.size > limit {
      fail TooManyStates { max_states: limit }
    }

    var row = List<Transition>()
    for input in alphabet {
      (next, output) = step(states.key_at(rows.size), input)
      row.push(Transition {
        target: number(edit states, next),
        output: number(edit outputs, output),
      })
    }

    rows.push(row)
  }

  machine = Machine { input_count: alphabet.size, rows }
  Model {
    inputs: alphabet,
    outputs: outputs.into_list(),
    explored_state_count: machine.size(),
    machine: minimise(machine),
  }
}

fn number<T: Key + Copy + Owned>(edit seen: Set<T>, value: T) -> Size {
  if seen.position(value) is some(position) { return position }
  seen.add(value)
  seen.size - 1
}

// How many states are left once those that behave alike have been merged.
pub fn Model.state_count(self) -> Size { @machine.size() }

// Returns the outputs that the model gives for these inputs, from its starting state. Returns none
// if one of them isn't among the model's inputs.
pub fn Model.run<Input: Owned + Equal, Output: Owned + Copy>(
  self,
  inputs: [Input],
) -> List<Output>? {
  var word = List<Size>()
  for input in inputs { word.push(try @inputs.find(input)) }
  @outputs_for(word)
}

// Writes the tests. An implementation that behaves like the model passes them all. One that doesn't
// fails at least one, provided that it's deterministic, is reset before each test, and has at most
// `state_count() + extra_states` states.
//
// Each extra state multiplies the suite's size by about the number of inputs. If the tests would
// have more than `max_steps` inputs between them, this fails, since part of a suite guarantees
// nothing.
pub fn Model.suite<Input: Owned + Copy, Output: Owned + Copy>(
  self,
  extra_states: Size,
  max_steps: Size,
) -> Suite<Input, Output> fails SuiteTooLarge {
  words = wp.generate(@machine, extra_states, max_steps) catch _ {
    fail SuiteTooLarge { extra_states, max_steps }
  }

  tests = words.map(word => Test {
    inputs: word.map(input => @inputs[input]),
    expected: @outputs_for(word),
  })

  Suite { tests }
}

fn Model.outputs_for<Input: Owned, Output: Owned + Copy>(self, word: [Size]) -> List<Output> {
  @machine.run(start_state, word).map(output => @outputs[output])
}
