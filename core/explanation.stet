// What a user is told about a run of a suite. Tests count from 0.

// The verdict is the first of these that applies.
pub type Explanation<Input: Owned, Output: Owned> =
  // This is the first result that has no test, or more outputs than its test has inputs.
  | surplus(test_index: Size)
  | unrepeatable(Disagreement<Input, Output>)
  // Some output is wrong.
  | faulty(Diagnosis<Input, Output>)
  // These tests have no wrong output, but lack their results or some outputs.
  | unfinished(count: Size, first_test_index: Size)
  | passed

// Two tests gave different outputs while their inputs were still the same.
pub data Disagreement<Input: Owned, Output: Owned> {
  earlier_test_index: Size,
  later_test_index: Size,
  // The inputs that they share, through the step where they disagree.
  inputs: List<Input>,
  earlier_output: Output,
  later_output: Output,
}

pub type Diagnosis<Input: Owned, Output: Owned> { pub unfinished_count: Size }

// The first of a suite's tests that the model itself wouldn't pass.
pub data InvalidTest { test_index: Size }

InvalidTest is Shown {
  fn text(self) -> Text { "the model wouldn't pass test {@test_index}" }
}
