// Writes the tests for anything that should behave like a deterministic state machine.

pub module

import ./core/explanations/explanation
import ./core/explanations/judging { explain_run }
import ./core/explanations/state_names
import ./core/machines/machine { Machine, Transition, Word, start_state }
import ./core/machines/minimise { minimise }
import ./core/machines/numbering { Numbering }
import ./core/machines/proofs/fewest { earlier_sources_lead_to, has_earlier_source }
import ./core/machines/proofs/stepping {
  are_below, are_rows_of, has_no_repeats, is_row_of, is_table_of, picked,
}
import ./core/suites/skipping { remaining_tests }
import ./core/suites/suite
import ./core/suites/wp

pub type Suite<Input: Owned, Output: Owned> = suite.Suite<Input, Output>
pub type Test<Input: Owned, Output: Owned> = suite.Test<Input, Output>
pub type Mismatch<Input: Owned, Output: Owned> = suite.Mismatch<Input, Output>
pub type Difference<Output: Owned> = suite.Difference<Output>
pub type Explanation<Input: Owned, Output: Owned> = explanation.Explanation<Input, Output>
pub type Disagreement<Input: Owned, Output: Owned> = explanation.Disagreement<Input, Output>
pub type Diagnosis<Input: Owned, Output: Owned> = explanation.Diagnosis<Input, Output>
pub type Symptom<Input: Owned, Output: Owned> = explanation.Symptom<Input, Output>
pub type Suspect<Input: Owned, Output: Owned> = explanation.Suspect<Input, Output>
pub type Route<Input: Owned> = state_names.Route<Input>
pub type InvalidTest = explanation.InvalidTest
pub type FollowUpTooLarge = explanation.FollowUpTooLarge

// A state machine that has been explored and minimised.
pub type Model<Input: Owned, Output: Owned> {
  // The machine's inputs and outputs are positions in these lists.
  internal readonly inputs: List<Input>,
  internal readonly outputs: List<Output>,
  internal readonly machine: Machine,
  // How many states can be reached from the start.
  pub readonly explored_state_count: Size,
}
  claim @machine.is_minimal()

// Whether the model behaves like a table that has just what a step function does, in each state
// that it can reach from `start`.
internal spec fn Model.is_made_from<Input: Owned, Output: Owned + Equal, State: Owned + Equal>(
  self,
  start: State,
  step: pure fn(State, Input) -> (State, Output),
) -> Bool {
  @machine.input_count == @inputs.size and any explored: Machine {
    any states: List<State> {
      @machine.behaves_like(explored)
        and is_table_of(explored, start, states, @inputs, @outputs, step)
    }
  }
}

// Whether each of the machine's numbers stands for an input or an output.
internal spec fn Model.is_well_numbered(self) -> Bool {
  @machine.input_count == @inputs.size and every row in @machine.rows {
    every transition in row { transition.output < @outputs.size }
  }
}

// Whether these are the inputs that a word stands for.
internal spec fn Model.spells(self, word: [Size], inputs: [Input]) -> Bool {
  are_below(word, @inputs.size) and identical(inputs, picked(@inputs, word))
}

// Whether these are the outputs that the machine's answer to a word stands for.
internal spec fn Model.answers(self, word: [Size], outputs: [Output]) -> Bool {
  numbers = @machine.outputs(start_state, word)
  are_below(numbers, @outputs.size) and identical(outputs, picked(@outputs, numbers))
}

// Whether each test has a word's inputs, and expects the model's outputs for them.
internal spec fn are_tests_of<Input: Owned, Output: Owned>(
  model: Model<Input, Output>,
  tests: [Test<Input, Output>],
  words: [Word],
) -> Bool {
  tests.size == words.size and every at, case in tests {
    model.spells(words[at], case.inputs) and model.answers(words[at], case.expected)
  }
}

internal spec fn Model.word_for<Input: Owned + Equal, Output: Owned>(
  self,
  inputs: [Input],
) -> [Size] {
  inputs.map(input => @inputs.find(input) else @inputs.size)
}

internal spec fn Model.state_after<Input: Owned + Equal, Output: Owned>(
  self,
  inputs: [Input],
) -> Int {
  @machine.state_after(start_state, @word_for(inputs))
}

internal spec fn Model.passes<Input: Owned + Equal, Output: Owned>(
  self,
  case: Test<Input, Output>,
) -> Bool {
  case.inputs.all(input => @inputs.has(input)) and @answers(@word_for(case.inputs), case.expected)
}

pub data TooManyStates { max_states: Size }

TooManyStates is Shown {
  fn text(self) -> Text {
    "the model has more than {@max_states} reachable states (max_states)"
  }
}

pub data NotEqualToItself {}

NotEqualToItself is Shown {
  fn text(self) -> Text {
    "the model has a state or an output that doesn't equal itself, such as a NaN"
  }
}

pub data SuiteTooLarge { extra_states: Size, max_steps: Size }

SuiteTooLarge is Shown {
  fn text(self) -> Text {
    "a complete suite for {@extra_states.with_noun("extra state", "extra states")} "
      + "needs more than {@max_steps.with_noun("step", "steps")} (max_steps)"
  }
}

// Finds every state that the inputs can lead to, and merges those that behave alike. `step` returns
// the next state and the output, and is called once for each state and input. An input that's
// listed twice counts once.
//
// A model whose states never run out, such as one with an unbounded counter, would be explored
// until memory did. Give `max_states` to have it refused instead.
pub fn explore<State: Key + Copy + Owned, Input: Key + Copy + Owned, Output: Key + Copy + Owned>(
  start: State,
  inputs: [Input],
  step: pure fn(State, Input) -> (State, Output),
  max_states: Size? = none,
) -> Model<Input, Output> fails TooManyStates {
  claim if succeeds {
    every input: Input { result.inputs.has(input) == inputs.has(input) }
  }

  claim if succeeds { result.is_made_from(start, step) }

  claim if max_states is none { never fails }

  alphabet = Set.of(inputs).into_list()
  var states = Set<State>(), outputs = Set<Output>()
  explored = tabulate(start, alphabet, edit states, edit outputs, max_states, step)
  minimal_model(explored, alphabet, outputs.into_list())
}

// The same as `explore`, for types that have `==` but can't be hashed, such as those that hold a
// Map, a Set or a float. It compares each state with all that came before, so it suits some
// thousands of them.
//
// States or inputs that are `==` count as one. So `step` mustn't depend on the order of a Map or a
// Set, or on the sign of a zero, or else the tests may be wrong. Keep an order that matters in a
// List.
pub fn explore_by_equality<State: Equal + Copy + Owned, Input: Equal + Copy + Owned, Output: Equal + Copy + Owned>(
  start: State,
  inputs: [Input],
  step: pure fn(State, Input) -> (State, Output),
  max_states: Size? = none,
) -> Model<Input, Output> fails TooManyStates | NotEqualToItself {
  claim if succeeds {
    every input: Input { result.inputs.has(input) == inputs.has(input) }
  }

  claim if succeeds { result.is_made_from(start, step) }

  claim if max_states is none { never fails TooManyStates }

  var alphabet = List<Input>()
  for input in inputs { _ = alphabet.number_of(input) }
  var states = List<State>(), outputs = List<Output>()
  explored = tabulate(start, alphabet, edit states, edit outputs, max_states, (state, input) => {
    // Such a state would be new each time that it was reached, and such an output could never pass.
    outcome = step(state, input)
    if outcome != outcome { fail NotEqualToItself {} }
    outcome
  })

  minimal_model(explored, alphabet, outputs)
}

fn tabulate<State: Owned + Equal, Input: Owned, Output: Owned + Equal, States: Numbering<State>, Outputs: Numbering<Output>, E>(
  start: State,
  inputs: [Input],
  edit states: States,
  edit outputs: Outputs,
  max_states: Size?,
  step: fn(State, Input) -> (State, Output) fails E,
) -> Machine fails TooManyStates | E {
  proved require states.values().size == 0 and outputs.values().size == 0
  claim if succeeds {
    is_table_of(result, start, states.values(), inputs, outputs.values(), step)
      and result.can_reach_all()
  }

  claim if max_states is none { never fails TooManyStates }

  var rows = List<List<Transition>>()
  _ = states.number_of(start)
  while rows.size < states.seen_count() {
    // The rows so far say what `step` does.
    invariant are_rows_of(rows, states.values(), inputs, outputs.values(), step)

    // So that outputs are equal just when their numbers are.
    invariant has_no_repeats(outputs.values())

    // Each state was reached from an earlier one, so all can be reached from the start.
    invariant every later in 1..states.values().size { has_earlier_source(rows, later) }
    invariant states.values().size > 0 and identical(states.values()[0], start)

    if max_states is some(limit) and states.seen_count() > limit {
      fail TooManyStates { max_states: limit }
    }

    state = states.numbered(rows.size)
    var row = List<Transition>()
    for at, input in inputs {
      invariant are_rows_of(rows, states.values(), inputs, outputs.values(), step)

      // An output only gets a number if it has none yet.
      invariant has_no_repeats(outputs.values())

      // Each state was reached from an earlier one, by a finished row or by this one.
      invariant every later in 1..states.values().size {
        has_earlier_source(rows, later)
          or (later > rows.size and row.any(transition => transition.target == later))
      }

      invariant rows.size < states.values().size
        and identical(states.values()[0], start)
        and identical(states.values()[rows.size], state)
      invariant row.size == at
        and is_row_of(row, state, states.values(), inputs, outputs.values(), step)

      (next, output) = step(state, input)
      row.push(Transition { target: states.number_of(next), output: outputs.number_of(output) })
    }

    rows.push(row)
  }

  explored = Machine { input_count: inputs.size, rows }
  prove every state in 0..explored.size() { explored.can_reach(state) } by {
    earlier_sources_lead_to(explored, state)
  }

  explored
}

fn minimal_model<Input: Owned, Output: Owned>(
  explored: Machine,
  take inputs: List<Input>,
  take outputs: List<Output>,
) -> Model<Input, Output> {
  proved require explored.can_reach_all()

  Model { inputs, outputs, machine: minimise(explored), explored_state_count: explored.size() }
}

// How many states are left once those that behave alike have been merged.
pub fn Model.state_count(self) -> Size {
  claim result == @machine.rows.size

  @machine.size()
}

// Returns the outputs that the model gives for these inputs, from its starting state. Returns none
// if one of them isn't among the model's inputs.
pub fn Model.run<Input: Owned + Equal, Output: Owned + Copy>(
  self,
  inputs: [Input],
) -> List<Output>? {
  claim (result is not none) == inputs.all(input => @inputs.has(input))
  claim if result is some(outputs) { @answers(@word_for(inputs), outputs) }

  var word = List<Size>()
  for input in inputs { word.push(try @inputs.find(input)) }
  @outputs_for(word)
}

// Writes the tests. An implementation that behaves like the model passes them all. One that doesn't
// fails at least one, provided that it's deterministic, is reset before each test, and has at most
// `state_count() + extra_states` states.
//
// Each extra state multiplies the suite's size by about the number of inputs. If the tests would
// have more than `max_steps` inputs between them, this fails, since part of a suite guarantees
// nothing.
pub fn Model.suite<Input: Owned + Copy, Output: Owned + Copy>(
  self,
  extra_states: Size,
  max_steps: Size,
) -> Suite<Input, Output> fails SuiteTooLarge {
  claim fails == (wp.generate(@machine, extra_states, max_steps) fails)
  claim if succeeds {
    are_tests_of(self, result.tests, wp.generate(@machine, extra_states, max_steps))
  }

  words = wp.generate(@machine, extra_states, max_steps) catch _ {
    fail SuiteTooLarge { extra_states, max_steps }
  }

  @suite_of(words)
}

// The same as `suite`, less each test that the implementation has already passed, on its own or as
// the start of a longer one. `max_steps` only counts the tests that remain.
//
// The passed tests can come from anywhere, in any order. Each counts for as long as it has this
// model's inputs and expects this model's outputs.
pub fn Model.remaining_suite<Input: Key + Copy + Owned, Output: Equal + Copy + Owned>(
  self,
  extra_states: Size,
  max_steps: Size,
  passed: [Test<Input, Output>],
) -> Suite<Input, Output> fails SuiteTooLarge {
  remaining_tests(self, extra_states, max_steps, passed, Set<Input>())
}

// The same as `remaining_suite`, for inputs that have `==` but can't be hashed. It may compare an
// input with each of the model's, so it suits some thousands of them.
//
// An input that doesn't equal itself, such as a NaN, is never the model's. So the tests that have
// one always come back.
pub fn Model.remaining_suite_by_equality<Input: Equal + Copy + Owned, Output: Equal + Copy + Owned>(
  self,
  extra_states: Size,
  max_steps: Size,
  passed: [Test<Input, Output>],
) -> Suite<Input, Output> fails SuiteTooLarge {
  remaining_tests(self, extra_states, max_steps, passed, List<Input>())
}

// Takes the outputs that an implementation gave for each test, in the suite's order, and says what
// went wrong, if anything. The suite may have been filtered or joined, but this fails if the model
// wouldn't pass one of its tests.
pub fn Model.explain<Input: Key + Copy + Owned, Output: Key + Copy + Owned>(
  self,
  suite: Suite<Input, Output>,
  results: [List<Output>],
) -> Explanation<Input, Output> fails InvalidTest {
  explain_run(self, suite.tests, results, Set<Input>(), Set<Output>())
}

// The same as `explain`, for inputs or outputs that have `==` but can't be hashed. It compares each
// with all that came before, so it suits some hundreds of different ones.
pub fn Model.explain_by_equality<Input: Equal + Copy + Owned, Output: Equal + Copy + Owned>(
  self,
  suite: Suite<Input, Output>,
  results: [List<Output>],
) -> Explanation<Input, Output> fails InvalidTest {
  explain_run(self, suite.tests, results, List<Input>(), List<Output>())
}

internal fn Model.suite_of<Input: Owned + Copy, Output: Owned + Copy>(
  self,
  words: [Word],
) -> Suite<Input, Output> {
  claim are_tests_of(self, result.tests, words)

  tests = words.map(word => Test {
    inputs: word.map(input => @inputs[input]),
    expected: @outputs_for(word),
  })

  Suite { tests }
}

internal fn Model.outputs_for<Input: Owned, Output: Owned + Copy>(
  self,
  word: [Size],
) -> List<Output> {
  claim @answers(word, result)

  @machine.run(start_state, word).map(output => @outputs[output])
}
