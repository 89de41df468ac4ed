import conformance { TooManyStates, explore }
import ./machines { Recipe }

fn count_to_five(count: Int, amount: Int) -> (Int, Text) {
  next = (count + amount) % 5
  (next, "at {next}")
}

test "a model answers with the user's own outputs" {
  model = explore(3, [1, 2], count_to_five)
  expect model.explored_state_count == 5
  expect model.run([1, 2, 2]) == ["at 4", "at 1", "at 3"]
  expect model.run([1, 7]) is none
}

test "a model with no inputs has just its starting state" {
  expect explore(3, List<Int>(), count_to_five).explored_state_count == 1
}

test "the limit on states is exact" {
  expect explore(0, [1], count_to_five, max_states: 5).explored_state_count == 5
  expect explore(0, [1], count_to_five, max_states: 4) fails TooManyStates { max_states: 4 }
  expect explore(0, [0], count_to_five, max_states: 0) fails TooManyStates { max_states: 0 }
}

test "a model whose states never run out is refused at the limit" {
  expect explore(
    0,
    [1],
    (count, amount) => (count + amount, true),
    max_states: 1000,
  ) fails TooManyStates { max_states: 1000 }
}

test "a model behaves like its step function" (recipe: Recipe, picks: List<u8>) {
  written = recipe.table()
  model = explore(0, written.inputs(), (state, input) => written.step(state, input))
  expect model.explored_state_count == written.reachable_states().size

  if recipe.input_count == 0 { return }
  inputs = picks.map(pick => Int(pick) % recipe.input_count)
  expect model.run(inputs) == written.run(inputs)
}
