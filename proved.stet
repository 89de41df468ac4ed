// The package's rules, stated from end to end on the calls that a user makes. Nothing here is
// compiled into a user's program.

part proofs/by_equality, proofs/end_to_end

import ./conformance { Model, Suite, explore, explore_by_equality }
import ./core/behaviour { outputs_of, state_after, table_keeps_step, treats_equals_alike }
import ./core/fewest { acts_as, none_is_smaller }
import ./core/machine { AnyWord, Machine, Transition, start_state }
import ./core/stepping { are_below, has_no_repeats, is_table_of, picked }
import ./core/wp

// A proof needs a particular step function. This one looks its answers up, so it can be any
// function on finitely many states and inputs.
pub data Behaviour { start: Int, steps: Map<(Int, Int), (Int, Int)> }

fn Behaviour.step(self, state: Int, input: Int) -> (Int, Int) {
  @steps.get((state, input)) else (state, 0)
}

pub spec fn Behaviour.outputs(self, inputs: [Int]) -> [Int] {
  outputs_of(@start, inputs, (state, input) => @step(state, input))
}

// A sequence can be longer than memory could hold, but each of its inputs is a real Int.
pub spec data Sequence { inputs: List<Input> }
pub type Input = Int where Int.min_value() <= it <= Int.max_value()

// Whether two behaviours give the same outputs for every sequence of these inputs.
pub spec fn Behaviour.is_like(self, other: Behaviour, inputs: [Int]) -> Bool {
  every sequence: Sequence {
    if sequence.inputs.all(input => inputs.has(input)) {
      @outputs(sequence.inputs) == other.outputs(sequence.inputs)
    }
  }
}

// Whether these are the results of running each of a suite's tests from the start.
pub spec fn Behaviour.gives(self, results: [List<Int>], suite: Suite<Int, Int>) -> Bool {
  results.size == suite.tests.size
    and every at, case in suite.tests { results[at] == @outputs(case.inputs) }
}

// Whether these states begin with its start, and none of these inputs leads out of them.
pub spec fn Behaviour.stays_among(self, states: [Int], inputs: [Int]) -> Bool {
  states.first() == @start and every state in states {
    every input in inputs { states.has(@step(state, input).0) }
  }
}

// All that a user gives in order to get a model.
pub data Written { behaviour: Behaviour, inputs: List<Int>, max_states: Size?, is_hashed: Bool }

pub fn Written.model(self) -> Model<Int, Int> {
  claim if succeeds {
    every input: Int { result.inputs.has(input) == @inputs.has(input) }
  }

  claim if succeeds {
    result.is_made_from(@behaviour.start, (state, input) => @behaviour.step(state, input))
  }

  claim if @max_states is none { never fails }

  if @is_hashed {
    explore(@behaviour.start, @inputs, (state, input) => @behaviour.step(state, input), @max_states)
  } else {
    explore_by_equality(
      @behaviour.start,
      @inputs,
      (state, input) => @behaviour.step(state, input),
      @max_states,
    )
  }
}

// The minimised model behaves just like the one that I wrote.
pub proof fn model_behaves_as_written(written: Written, inputs: List<Int>) {
  claim if written.model() returns model and model.run(inputs) returns outputs {
    if inputs.all(input => written.inputs.has(input)) {
      outputs is some(given) and given == written.behaviour.outputs(inputs)
    } else {
      outputs is none
    }
  }

  if written.model() returns model and inputs.all(input => written.inputs.has(input)) {
    answers_as_written(model, written.behaviour, model.word_for(inputs))
    prove picked(model.inputs, model.word_for(inputs)) == inputs
  }
}

// Nothing that behaves like my model has fewer states than `state_count` says.
pub proof fn state_count_is_the_fewest(
  written: Written,
  implementation: Behaviour,
  states: List<Int>,
) {
  require implementation.is_like(written.behaviour, written.inputs)
  require implementation.stays_among(states, written.inputs)

  claim if written.model() returns model { model.state_count() <= states.size }

  if written.model() returns model {
    acts_as_its_table(model, written.behaviour, implementation, states)
    none_is_smaller(model.machine, implementation.numbered(states, model))
  }
}

// An implementation that behaves like my model passes every test.
pub proof fn correct_implementation_passes(
  written: Written,
  extra_states: Size,
  max_steps: Size,
  implementation: Behaviour,
  results: List<List<Int>>,
) {
  require implementation.is_like(written.behaviour, written.inputs)

  claim if written.model() returns model
      and model.suite(extra_states, max_steps) returns suite
      and implementation.gives(results, suite) {
    suite.first_mismatch(results) is none
  }

  tests_expect_what_was_written(written, extra_states, max_steps)
}

// One that passes every test behaves like my model, if it has no more states than the minimised
// model plus my allowance.
pub proof fn faulty_implementation_fails(
  written: Written,
  extra_states: Size,
  max_steps: Size,
  implementation: Behaviour,
  states: List<Int>,
  results: List<List<Int>>,
) {
  require implementation.stays_among(states, written.inputs)

  claim if written.model() returns model
      and model.suite(extra_states, max_steps) returns suite
      and states.size <= model.state_count() + extra_states
      and implementation.gives(results, suite)
      and suite.first_mismatch(results) is none {
    implementation.is_like(written.behaviour, written.inputs)
  }

  if written.model() returns model
      and model.suite(extra_states, max_steps) returns suite
      and states.size <= model.state_count() + extra_states
      and implementation.gives(results, suite)
      and suite.first_mismatch(results) is none {
    spec words = wp.generate(model.machine, extra_states, max_steps)
    spec machine = implementation.numbered(states, model)
    prove every at, word in words { machine.agrees_on(model.machine, word) } by {
      prove results[at] == suite.tests[at].expected
      answers_as_written(model, written.behaviour, word)
      agrees_as_its_table(model, written.behaviour, implementation, states, word)
    }

    prove machine.behaves_like(model.machine)
    alike_as_its_table(model, written.behaviour, implementation, states)
  }
}

// A suite keeps to my limit, and only a limit that it doesn't fit gets a refusal.
pub proof fn suite_that_fits_is_not_refused(
  model: Model<Int, Int>,
  extra_states: Size,
  max_steps: Size,
  other_limit: Size,
) {
  claim if model.suite(extra_states, max_steps) returns suite {
    suite.tests.sum(case => case.inputs.size) <= max_steps
  }

  claim if model.suite(extra_states, max_steps) returns suite
      and model.suite(extra_states, other_limit) fails {
    suite.tests.sum(case => case.inputs.size) > other_limit
  }

  if model.suite(extra_states, max_steps) returns suite {
    spec words = wp.generate(model.machine, extra_states, max_steps)
    prove suite.tests.map(case => case.inputs.size) == words.map(word => word.size)
  }
}

// Every test expects just what my step function gives for its inputs, which are all among mine.
pub proof fn tests_expect_what_was_written(written: Written, extra_states: Size, max_steps: Size) {
  claim if written.model() returns model and model.suite(extra_states, max_steps) returns suite {
    every case in suite.tests {
      case.inputs.all(input => written.inputs.has(input))
        and case.expected == written.behaviour.outputs(case.inputs)
    }
  }

  if written.model() returns model and model.suite(extra_states, max_steps) returns suite {
    spec words = wp.generate(model.machine, extra_states, max_steps)
    prove every at, case in suite.tests {
      case.expected == written.behaviour.outputs(case.inputs)
    } by {
      answers_as_written(model, written.behaviour, words[at])
    }
  }
}
