import conformance { Disagreement, InvalidTest, Suite, Test, explore, explore_by_equality }
import ./turnstile { Action, explained, results_of, turnstile, turnstile_suite }

test "the expected results have passed" {
  expect turnstile_suite().tests.map(case => case.inputs)
    == [[:push, :push], [:coin, :coin, :push], [:coin, :push, :push]]
  expect explained(["FF", "FFT", "FTF"]) is :passed
}

test "a result with no test or too many outputs is surplus, even after a wrong output" {
  expect explained(["FF", "FFT", "FTF", ""]) is :surplus(3)
  expect explained(["TF", "FFTF"]) is :surplus(1)
}

test "tests that disagree after the same inputs are unrepeatable" {
  expect explained(["FF", "FFT", "TTF"]) is :unrepeatable(found)
    and found == Disagreement<Action, Bool> {
      earlier_test_index: 1,
      later_test_index: 2,
      inputs: [:coin],
      earlier_output: false,
      later_output: true,
    }
}

test "an implementation that always gives a NaN is faulty, and not unrepeatable" {
  nan = F64.nan()
  model = explore_by_equality(0, [1.0], (state, input) => (state, input))
  twice = Suite { tests: model.suite(0, 100).tests + model.suite(0, 100).tests }
  expect model.explain_by_equality(twice, [[nan], [nan]]) is :faulty(_)
  expect model.explain_by_equality(twice, [[nan], [2.0]]) is :unrepeatable(_)
}

test "a test that lacks its result or some outputs is unfinished" {
  expect explained(["FF", "FF"]) is :unfinished(2, 1)
  expect explained([]) is :unfinished(3, 0)
}

test "a test that stops at a wrong output isn't among the unfinished" {
  expect explained(["T"]) is :faulty(diagnosis) and diagnosis.unfinished_count == 2
}

test "a test with no inputs still needs its result" {
  suite = Suite<Action, Bool> { tests: [Test { inputs: [], expected: [] }] }
  expect turnstile().explain(suite, []) is :unfinished(1, 0)
  expect turnstile().explain(suite, [[]]) is :passed
}

test "the first test that the model wouldn't pass is refused, ahead of any verdict" {
  var suite = turnstile_suite()
  expected = results_of([each("FF", "F", "FTF")])[0]
  suite.tests[1] = Test { inputs: [:coin, :push], expected }
  suite.tests[2].expected.clear()
  expect turnstile().explain(suite, results_of(["FFF"])) fails InvalidTest { test_index: 1 }
  expect "{InvalidTest { test_index: 1 }}" == "the model wouldn't pass test 1"
}

test "a test with an input that the model lacks is refused" {
  model = explore(0, [1, 2], (state, input) => (state, input))
  suite = Suite<Int, Int> { tests: [Test { inputs: [1, 3], expected: [1, 3] }] }
  expect model.explain(suite, []) fails InvalidTest { test_index: 0 }
  expect model.explain_by_equality(suite, []) fails InvalidTest { test_index: 0 }
}

test "a NaN among the inputs is recognised, unless the model has several" {
  nan = F64.nan()
  one = explore_by_equality(0, [1.0, nan], (state, input) => (state, input.is_nan()))
  expect one.explain_by_equality(one.suite(0, 100), [[false], [true]]) is :passed

  two = explore_by_equality(0, [1.0, nan, nan], (state, input) => (state, input.is_nan()))
  expect two.explain_by_equality(two.suite(0, 100), []) fails InvalidTest { test_index: 1 }
}
