// What a user is told about a run of a suite. Tests count from 0.

part report

import ./state_names { Route }
import ../suites/quoting { quoted }
import ../suites/suite { Suite }
import ../suspects/changes { Change }
import ../suspects/follow_up { follow_up_words }
import ../../conformance { Model, are_tests_of }

// The verdict is the first of these that applies.
pub type Explanation<Input: Owned, Output: Owned> =
  // This is the first result that has no test, or more outputs than its test has inputs.
  | surplus(test_index: Size)
  | unrepeatable(Disagreement<Input, Output>)
  // Some output is wrong.
  | faulty(Diagnosis<Input, Output>)
  // These tests have no wrong output, but lack their results or some outputs.
  | unfinished(count: Size, first_test_index: Size)
  | passed

// Two tests gave different outputs while their inputs were still the same.
pub data Disagreement<Input: Owned, Output: Owned> {
  earlier_test_index: Size,
  later_test_index: Size,
  // The inputs that they share, through the step where they disagree.
  inputs: List<Input>,
  earlier_output: Output,
  later_output: Output,
}

pub type Diagnosis<Input: Owned, Output: Owned> {
  // In the order of their examples, shortest and then earliest first.
  pub readonly symptoms: List<Symptom<Input, Output>>,
  // All of them, by state, input and then next state. There are none if no single wrong transition
  // explains the results.
  pub readonly suspects: List<Suspect<Input, Output>>,
  pub readonly unfinished_count: Size,
  // For the follow-up: the model, and the suspects as changes to its machine.
  internal readonly model: Model<Input, Output>,
  internal readonly changes: List<Change>,
  // What the changes' output numbers stand for, for the claims.
  internal readonly outputs: ProofOnly<List<Output>>,
}

internal fn Diagnosis.new(
  take symptoms: List<Symptom<Input, Output>>,
  take suspects: List<Suspect<Input, Output>>,
  unfinished_count: Size,
  take model: Model<Input, Output>,
  take changes: List<Change>,
  take outputs: ProofOnly<List<Output>>,
) -> Diagnosis<Input, Output> {
  Diagnosis { symptoms, suspects, unfinished_count, model, changes, outputs }
}

pub Diagnosis<Input: Owned + Equal, Output: Owned + Equal> is Equal {
  fn equals(self, other: Diagnosis<Input, Output>) -> Bool {
    @symptoms == other.symptoms
      and @suspects == other.suspects
      and @unfinished_count == other.unfinished_count
  }
}

// The tests whose first wrong output came in the same state, for the same input, and was the same.
pub data Symptom<Input: Owned, Output: Owned> {
  state: Route<Input>,
  input: Input,
  expected: Output,
  actual: Output,
  test_count: Size,
  // The test that shows it in the fewest steps, or the earliest of those, and its inputs that far.
  example_test_index: Size,
  example_inputs: List<Input>,
}

// A change to one transition of the minimised model, with which it gives every output that was
// brought back.
pub data Suspect<Input: Owned, Output: Owned> {
  state: Route<Input>,
  input: Input,
  next_state: Route<Input>,
  output: Output,
}

// The first of a suite's tests that the model itself wouldn't pass.
pub data InvalidTest { test_index: Size }

InvalidTest is Shown {
  fn text(self) -> Text { "the model wouldn't pass test {@test_index}" }
}

pub data FollowUpTooLarge { max_steps: Size }

FollowUpTooLarge is Shown {
  fn text(self) -> Text {
    "the follow-up tests need more than {@max_steps.with_noun("step", "steps")} (max_steps)"
  }
}

// Writes tests that tell the suspects apart, to run and join to the suite and its results. They
// expect the model's outputs. There are none unless two suspects behave differently.
//
// If they'd have more than `max_steps` inputs between them, this fails.
pub fn Explanation.follow_up<Input: Owned + Copy, Output: Owned + Copy>(
  self,
  max_steps: Size,
) -> Suite<Input, Output> fails FollowUpTooLarge {
  claim if succeeds { result.tests.sum(case => case.inputs.size) <= max_steps }
  claim if succeeds and self is :faulty(diagnosis) {
    words = follow_up_words(diagnosis.model.machine, diagnosis.changes, max_steps)
    are_tests_of(diagnosis.model, result.tests, words)
  }

  :faulty(diagnosis) = self else return Suite { tests: [] }
  words = follow_up_words(diagnosis.model.machine, diagnosis.changes, max_steps) catch _ {
    fail FollowUpTooLarge { max_steps }
  }

  diagnosis.model.suite_of(words)
}
