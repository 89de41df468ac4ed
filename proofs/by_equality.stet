// Two of the rules again, for types whose `==` isn't the same as being the same: a Set ignores its
// order, 0.0 equals -0.0, and a NaN equals nothing.

part of proved

pub data Loose { switches: Set<Int>, level: F64 }

// This step function can see that order and that sign.
pub data LooseBehaviour { start: Loose, steps: Map<(List<Int>, u64, u64), (Loose, F64)> }

fn LooseBehaviour.step(self, state: Loose, input: F64) -> (Loose, F64) {
  @steps.get((state.switches.keys(), state.level.bits(), input.bits())) else (@start, 0.0)
}

pub proof fn loose_tests_expect_what_was_written(
  written: LooseBehaviour,
  inputs: List<F64>,
  extra_states: Size,
  max_steps: Size,
) {
  require treats_equals_alike((state: Loose, input: F64) => written.step(state, input))

  claim if written.model(inputs) returns model
      and model.suite(extra_states, max_steps) returns suite {
    every case in suite.tests {
      case.expected
        == outputs_of(written.start, case.inputs, (state, input) => written.step(state, input))
    }
  }

  if written.model(inputs) returns model and model.suite(extra_states, max_steps) returns suite {
    spec words = wp.generate(model.machine, extra_states, max_steps)
    prove every at, case in suite.tests {
      case.expected
        == outputs_of(written.start, case.inputs, (state, input) => written.step(state, input))
    } by {
      prove every explored: Machine {
        every states: List<Loose> {
          if model.machine.behaves_like(explored)
              and is_table_of(
                explored,
                written.start,
                states,
                model.inputs,
                model.outputs,
                (state, input) => written.step(state, input),
              ) {
            case.expected == outputs_of(
              written.start,
              case.inputs,
              (state, input) => written.step(state, input),
            )
          }
        }
      } by {
        table_keeps_step(
          explored,
          written.start,
          states,
          model.inputs,
          model.outputs,
          (state, input) => written.step(state, input),
          words[at],
        )
      }
    }
  }
}

pub fn LooseBehaviour.model(self, inputs: [F64]) -> Model<F64, F64> {
  claim if succeeds {
    result.is_made_from(@start, (state, input) => @step(state, input))
  }

  explore_by_equality(@start, inputs, (state, input) => @step(state, input))
}

// A test is left out only if a passed test begins with inputs and expected outputs that equal its
// own.
pub proof fn only_passed_floats_are_skipped(
  model: Model<F64, F64>,
  extra_states: Size,
  max_steps: Size,
  passed: List<Test<F64, F64>>,
  any_limit: Size,
) {
  claim if model.suite(extra_states, any_limit) returns usual
      and model.remaining_suite_by_equality(extra_states, max_steps, passed) returns suite {
    every case in usual.tests {
      suite.tests.any(left => identical(left, case)) or passed.any(longer => {
        longer.inputs.first_items(case.inputs.size) == case.inputs
          and longer.expected.first_items(case.expected.size) == case.expected
      })
    }
  }

  if model.suite(extra_states, any_limit) returns usual
      and model.remaining_suite_by_equality(extra_states, max_steps, passed) returns suite {
    spec words = wp.generate(model.machine, extra_states, any_limit)
    prove is_whole_suite(words, model.machine, extra_states)
    prove are_tests_of(model, suite.tests, unpassed(model, words, passed))
    prove every at, case in usual.tests {
      if unpassed(model, words, passed).has(words[at]) {
        suite.tests.any(left => identical(left, case))
      }
    }
  }
}
