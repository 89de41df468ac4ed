// The tests that were written for a model, and how results are compared with them.

import ./quoting { quoted }

// Reset the implementation, and then give it the inputs in order. Each should get the output that's
// at the same position in `expected`.
pub data Test<Input: Owned, Output: Owned> { inputs: List<Input>, expected: List<Output> }

pub data Suite<Input: Owned, Output: Owned> { tests: List<Test<Input, Output>> }

// How many inputs the tests have between them. It's what `max_steps` limits.
pub fn Suite.step_count(self) -> Size { @tests.sum(each_test => each_test.inputs.size) }

pub type Difference<Output: Owned> =
  | wrong_output(expected: Output, actual: Output)
  | missing_output(expected: Output)
  | extra_output(actual: Output)
  // The results ended before this test.
  | missing_result
  // There were more results than tests, and this is the first that's left over.
  | extra_result

// Where results first differ from a suite. Both positions count from 0.
pub data Mismatch<Input: Owned, Output: Owned> {
  test_index: Size,
  step_index: Size,
  // The test's inputs up to and including that step, which are enough to see it again.
  inputs: List<Input>,
  difference: Difference<Output>,
}

// Takes the outputs that an implementation gave for each test, in the suite's order. Returns none
// only if they're exactly the expected ones.
pub fn Suite.first_mismatch<Input: Owned + Copy, Output: Owned + Copy + Equal>(
  self,
  results: [List<Output>],
) -> Mismatch<Input, Output>? {
  claim (result is none) == (results == @tests.map(case => case.expected))
  claim if result is some(found) {
    found.test_index <= min(@tests.size, results.size)
      and every earlier in 0..found.test_index { results[earlier] == @tests[earlier].expected }
  }

  claim if result is some(found) {
    if found.test_index == @tests.size {
      found.difference is :extra_result and results.size > @tests.size
    } else if found.test_index == results.size {
      found.difference is :missing_result
    } else {
      case = @tests[found.test_index]
      is_first_difference(
        case.expected,
        results[found.test_index],
        found.step_index,
        found.difference,
      )
    }
  }

  // The inputs to replay are that test's own, as far as the step that differs. An extra output
  // comes after all of them, and a missing or extra result has none.
  claim if result is some(found) {
    if found.test_index < min(@tests.size, results.size) {
      inputs = @tests[found.test_index].inputs
      identical(found.inputs[..], inputs[..min(found.step_index + 1, inputs.size)])
    } else {
      found.inputs.is_empty() and found.step_index == 0
    }
  }

  for test_index, case in @tests {
    outputs = results.get(test_index)
      else return Mismatch { test_index, step_index: 0, inputs: [], difference: :missing_result }

    if first_difference(case.expected, outputs) is some((step_index, difference)) {
      inputs = copy case.inputs.first_items(step_index + 1)
      return Mismatch { test_index, step_index, inputs, difference }
    }
  }

  if results.size == @tests.size { return none }
  Mismatch { test_index: @tests.size, step_index: 0, inputs: [], difference: :extra_result }
}

fn first_difference<Output: Owned + Copy + Equal>(
  expected: [Output],
  actual: [Output],
) -> (Size, Difference<Output>)? {
  claim (result is none) == (expected == actual)
  claim if result is some((at, difference)) {
    is_first_difference(expected, actual, at, difference)
  }

  for at, wanted in expected {
    given = actual.get(at) else return (at, :missing_output(wanted))
    if given != wanted { return (at, :wrong_output(wanted, given)) }
  }

  (expected.size, :extra_output(try actual.get(expected.size)))
}

// Whether the outputs are the same before `at`, and differ there in just that way.
spec fn is_first_difference<Output: Owned + Equal>(
  expected: [Output],
  actual: [Output],
  at: Int,
  difference: Difference<Output>,
) -> Bool {
  0 <= at <= min(expected.size, actual.size)
    and expected[..at] == actual[..at]
    and match difference {
      :wrong_output(wanted, given) =>
        expected.get(at) == wanted and actual.get(at) == given and wanted != given
      :missing_output(wanted) => expected.get(at) == wanted and at == actual.size
      :extra_output(given) => actual.get(at) == given and at == expected.size
      :missing_result | :extra_result => false
    }
}

pub Mismatch<Input: Owned + Shown, Output: Owned + Shown> is Shown {
  fn text(self) -> Text {
    place = "test {@test_index}, after {@inputs}"
    match @difference {
      :wrong_output(expected, actual) =>
        "{place}: expected {quoted(expected)}, but got {quoted(actual)}"
      :missing_output(expected) => "{place}: expected {quoted(expected)}, but got no output"
      :extra_output(actual) => "{place}: expected no more outputs, but got {quoted(actual)}"
      :missing_result => "test {@test_index} has no result"
      :extra_result =>
        "there are more results than the suite's {@test_index.with_noun("test", "tests")}"
    }
  }
}
