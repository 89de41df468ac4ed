import conformance { Mismatch, Suite, Test }
import ./machines { Recipe, UpToOneExtra }
import ./models { model_of }

type Letter = a | b | c

fn two_tests() -> Suite<Letter, Int> {
  Suite {
    tests: [
      Test { inputs: [:a, :b], expected: [1, 2] },
      Test { inputs: [:c, :a, :b], expected: [3, 4, 5] },
    ],
  }
}

fn report(results: [List<Int>]) -> Text {
  mismatch = two_tests().first_mismatch(results) else return "passed"
  "{mismatch}"
}

expect report([[1, 2], [3, 4, 5]]) == "passed"
expect report([[1, 9], [9, 9, 9]]) == "test 0, after [a, b]: expected 2, but got 9"
expect report([[1, 2], [3]]) == "test 1, after [c, a]: expected 4, but got no output"
expect report([[1, 2, 7], [3, 4, 5]]) == "test 0, after [a, b]: expected no more outputs, but got 7"
expect report([[1, 2]]) == "test 1 has no result"
expect report([]) == "test 0 has no result"
expect report([[1, 2], [3, 4, 5], []]) == "there are more results than the suite's 2 tests"

// A run that stopped at its first failure is told about that, and not about the tests it skipped.
expect report([[0]]) == "test 0, after [a]: expected 1, but got 0"

test "a mismatch has the inputs that lead to it, and no more" {
  expect two_tests().first_mismatch([[1, 2], [3, 0, 0]]) == Mismatch<Letter, Int> {
    test_index: 1,
    step_index: 1,
    inputs: [:c, :a],
    difference: :wrong_output(4, 0),
  }
}

test "only the expected results pass" (expected: List<List<Bool>>, results: List<List<Bool>>) {
  suite = Suite { tests: expected.map(outputs => Test { inputs: outputs, expected: outputs }) }
  expect suite.first_mismatch(expected) is none
  expect (suite.first_mismatch(results) is none) == (results == expected)
}

test "replaying a mismatch's inputs shows the fault at the last of them, and no sooner" (
  recipe: Recipe,
  seed: u32,
  extra_states: UpToOneExtra,
) {
  (written, other) = (recipe.table(), Recipe { ..recipe, seed }.table())
  model = model_of(written)
  suite = model.suite(extra_states, max_steps: 1_000_000)
  mismatch = suite.first_mismatch(suite.tests.map(case => other.run(case.inputs))) else return

  (expected, actual) = (written.run(mismatch.inputs), other.run(mismatch.inputs))
  at = mismatch.step_index
  expect mismatch.inputs.size == at + 1 and expected[..at] == actual[..at]
  expect mismatch.difference == :wrong_output(expected[at], actual[at])
}
