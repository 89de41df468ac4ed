import conformance { SuiteTooLarge, Test, explore }
import ./machines { Recipe, UpToTwoExtra }
import ./models { model_of }
import ./turnstile { Action, turnstile }

// The states' words are [] and [coin], and W is [push].
test "a turnstile gets the suite that's worked out by hand" {
  suite = turnstile().suite(extra_states: 0, max_steps: 8)
  expect suite.tests == [
    Test { inputs: [:push, :push], expected: [false, false] },
    Test { inputs: [:coin, :coin, :push], expected: [false, false, true] },
    Test { inputs: [:coin, :push, :push], expected: [false, true, false] },
  ]
}

test "a turnstile's tests for an extra state come in order" {
  suite = turnstile().suite(extra_states: 1, max_steps: 100)
  expect suite.tests.map(case => case.inputs) == [
    [:push, :coin, :push],
    [:push, :push, :push],
    [:coin, :coin, :coin, :push],
    [:coin, :coin, :push, :push],
    [:coin, :push, :coin, :push],
    [:coin, :push, :push, :push],
  ]
}

test "the order of the tests follows the order of the inputs" {
  suite = turnstile([Action.push, :coin]).suite(extra_states: 0, max_steps: 100)
  expect suite.tests.map(case => case.inputs)
    == [[:push, :push], [:coin, :push, :push], [:coin, :coin, :push]]
}

// W is [1, 1], but a single 1 is enough to recognise the last state, which [1, 1, 0] leads to.
test "a transition is only followed by what its own state needs" {
  model = explore(0, [0, 1], (count, amount) => ((count + amount) % 3, count + amount == 3))
  suite = model.suite(extra_states: 0, max_steps: 100)
  expect suite.tests.map(case => case.inputs).sorted()
    == [[0, 1, 1], [1, 0, 1, 1], [1, 1, 0, 1], [1, 1, 1, 1, 1]]
}

test "an input that's listed twice adds no tests" {
  model = turnstile([Action.coin, :push, :coin])
  expect model.suite(extra_states: 0, max_steps: 100).step_count() == 8
}

test "a model with one state gets every word that's one longer than the allowance" {
  suite = explore(0, [1, 2], (state, input) => (state, input)).suite(extra_states: 1, max_steps: 8)
  expect suite.tests.map(written => written.inputs) == [[1, 1], [1, 2], [2, 1], [2, 2]]
}

test "a model with no inputs needs no tests" {
  model = turnstile([])
  expect model.suite(extra_states: each(0, 1 << 56), max_steps: 0).tests.is_empty()
}

test "a model with one input gets one test, however long" {
  model = explore(0, [1], (count, amount) => ((count + amount) % 3, count == 2))
  suite = model.suite(extra_states: 100_000, max_steps: 200_000)
  expect suite.tests.size == 1 and suite.step_count() == 100_005
}

test "a huge allowance is refused at once, whatever the limit" {
  model = turnstile(Action.all.first_items(each(1, 2)))
  expect model.suite(extra_states: 1 << 56, max_steps: 1 << 56) fails SuiteTooLarge { .. }
  expect turnstile().suite(extra_states: 60, max_steps: 1 << 56) fails SuiteTooLarge {
    extra_states: 60,
    ..,
  }
}

expect "{SuiteTooLarge { extra_states: 1, max_steps: 5000 }}"
  == "a complete suite for 1 extra state needs more than 5,000 steps (max_steps)"

test "the step function passes every test" (recipe: Recipe, extra_states: UpToTwoExtra) {
  written = recipe.table()
  suite = model_of(written).suite(extra_states, max_steps: 1_000_000)
  expect suite.tests.all(case => written.run(case.inputs) == case.expected)
}

test "no test is a prefix of another" (recipe: Recipe, extra_states: UpToTwoExtra) {
  suite = model_of(recipe.table()).suite(extra_states, max_steps: 1_000_000)
  words = suite.tests.map(case => case.inputs).sorted()
  for at in 1..words.size {
    expect words[at].first_items(words[at - 1].size) != words[at - 1]
  }
}

test "a suite that just fits is whole, and one step less is refused" (
  recipe: Recipe,
  extra_states: UpToTwoExtra,
) {
  model = model_of(recipe.table())
  suite = model.suite(extra_states, max_steps: 1_000_000)
  steps = suite.step_count()
  expect model.suite(extra_states, max_steps: steps) == suite
  if steps > 0 {
    expect model.suite(extra_states, max_steps: steps - 1) fails SuiteTooLarge { .. }
  }
}
