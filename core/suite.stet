// The tests that were written for a model.

// Reset the implementation, and then give it the inputs in order. Each should get the output that's
// at the same position in `expected`.
pub data Test<Input: Owned, Output: Owned> { inputs: List<Input>, expected: List<Output> }

pub data Suite<Input: Owned, Output: Owned> { tests: List<Test<Input, Output>> }

// How many inputs the tests have between them. It's what `max_steps` limits.
pub fn Suite.step_count(self) -> Size { @tests.sum(each_test => each_test.inputs.size) }
