// Corrects generated models, and compares what remains of their suites with a slow, plain reading
// of the rule.

import conformance { Suite, SuiteTooLarge, Test }
import random
import ./machines { Recipe, Table, UpToOneExtra, behave_alike }
import ./models { model_of }

type Correction = nothing | one_transition | one_more_input | one_less_input | unrelated

// The earlier model comes from the recipe, and the implementation behaves like it.
data History { recipe: Recipe, correction: Correction, earlier_extra_states: UpToOneExtra }

fn History.corrected(self) -> Table {
  var rng = random.new(@recipe.seed), written = @recipe.table()
  size = written.rows.size
  match @correction {
    :nothing => {}
    :one_transition => if @recipe.input_count > 0 {
      written.rows[rng.below(size)][rng.below(@recipe.input_count)] =
        (rng.below(size), rng.below(2))
    }
    :one_more_input => for edit row in written.rows { row.push((rng.below(size), rng.below(2))) }
    :one_less_input => for edit row in written.rows { _ = row.pop() }
    :unrelated => written = Recipe { ..@recipe, seed: @recipe.seed +% 1 }.table()
  }

  written
}

// The earlier suite, with some tests dropped, cut short or carried on.
fn History.passed(self) -> List<Test<Int, Int>> {
  var rng = random.new(@recipe.seed), passed = List<Test<Int, Int>>()
  earlier = @recipe.table()
  for case in model_of(earlier).suite(@earlier_extra_states, 1_000_000).tests {
    var inputs = copy case.inputs
    match rng.below(8) {
      0 => continue
      1 => inputs.truncate(rng.below(inputs.size))
      2 => inputs.push(rng.below(@recipe.input_count))
      else => {}
    }

    passed.push(Test { inputs, expected: earlier.run(inputs) })
  }

  passed
}

fn begins_with(longer: Test<Int, Int>, case: Test<Int, Int>) -> Bool {
  longer.inputs.first_items(case.inputs.size) == case.inputs
    and longer.expected.first_items(case.expected.size) == case.expected
}

test "what remains is the usual suite less the passed tests, and just that has to fit" (
  history: History,
  extra_states: UpToOneExtra,
) {
  (model, passed) = (model_of(history.corrected()), history.passed())
  usual = model.suite(extra_states, 1_000_000).tests
  left = Suite { tests: usual.filter(case => not passed.any(longer => begins_with(longer, case))) }

  steps = left.step_count()
  expect model.remaining_suite(extra_states, 1_000_000, passed) == left
  expect model.remaining_suite(extra_states, steps, passed) == left
  expect model.remaining_suite_by_equality(extra_states, steps, passed) == left
  if steps > 0 {
    expect model.remaining_suite(extra_states, steps - 1, passed) fails refusal
      and refusal == SuiteTooLarge { extra_states, max_steps: steps - 1 }
  }
}

test "shuffling and repeating the passed tests changes nothing" (history: History) {
  (model, passed) = (model_of(history.corrected()), history.passed())
  var rng = random.new(history.recipe.seed)
  var muddled = passed + passed.filter(_ => rng.below(2) == 0)
  rng.shuffle(edit muddled)

  suite = model.remaining_suite(0, 1_000_000, passed)
  expect model.remaining_suite(0, suite.step_count(), muddled) == suite
}

test "an implementation that a correction makes wrong fails a test that remains" (
  recipe: Recipe,
  earlier_extra_states: UpToOneExtra,
) {
  history = History { recipe, correction: each(:one_transition, :unrelated), earlier_extra_states }
  (implementation, corrected) = (recipe.table(), history.corrected())
  model = model_of(corrected)
  extra_states = max(implementation.minimal().rows.size - model.state_count(), 0)
  if extra_states > 4 { return }

  suite = model.remaining_suite(extra_states, 1_000_000, history.passed())
  mismatch = suite.first_mismatch(suite.tests.map(case => implementation.run(case.inputs)))
  expect (mismatch is none) == behave_alike(implementation, 0, corrected, 0)
}
