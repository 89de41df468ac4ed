import conformance { NotEqualToItself, TooManyStates, explore, explore_by_equality }
import ./machines { Recipe }
import ./models { model_of }

fn count_to_five(count: Int, amount: Int) -> (Int, Text) {
  next = (count + amount) % 5
  (next, "at {next}")
}

test "a model answers with the user's own outputs" {
  model = explore(3, [1, 2], count_to_five)
  expect model.explored_state_count == 5
  expect model.run([1, 2, 2]) == ["at 4", "at 1", "at 3"]
  expect model.run([1, 7]) is none
}

test "a model with no inputs has just its starting state" {
  expect explore(3, List<Int>(), count_to_five).explored_state_count == 1
}

test "the limit on states is exact" {
  expect explore(0, [1], count_to_five, max_states: 5).explored_state_count == 5
  expect explore(0, [1], count_to_five, max_states: 4) fails TooManyStates { max_states: 4 }
  expect explore(0, [0], count_to_five, max_states: 0) fails TooManyStates { max_states: 0 }
}

test "the limit counts the reachable states, before any are merged" (recipe: Recipe) {
  written = recipe.table()
  count = written.reachable_states().size
  model = explore(0, written.inputs(), (state, input) => written.step(state, input), count)
  expect model.explored_state_count == count
  expect explore(
    0,
    written.inputs(),
    (state, input) => written.step(state, input),
    count - 1,
  ) fails TooManyStates { .. }
}

test "a model whose states never run out is refused at the limit" {
  expect explore(
    0,
    [1],
    (count, amount) => (count + amount, true),
    max_states: 1000,
  ) fails TooManyStates { max_states: 1000 }
}

test "a model behaves like its step function" (recipe: Recipe, picks: List<u8>) {
  written = recipe.table()
  model = model_of(written)
  expect model.explored_state_count == written.reachable_states().size

  if recipe.input_count == 0 { return }
  inputs = picks.map(pick => Int(pick) % recipe.input_count)
  expect model.run(inputs) == written.run(inputs)
}

// It remembers which switches are on, and gives the share of the three that are.
fn toggle(on: Set<Int>, switch: Int) -> (Set<Int>, F64) {
  var next = copy on
  if not next.swap_remove(switch) { next.add(switch) }
  (next, F64(next.size) / 3.0)
}

test "states and outputs that can't be hashed are compared instead" {
  model = explore_by_equality(Set<Int>(), [1, 2, 3, 1], toggle)
  expect model.explored_state_count == 8 and model.state_count() == 8
  expect model.run([1, 2, 3, 1]) == [1.0 / 3.0, 2.0 / 3.0, 1.0, 2.0 / 3.0]
  expect explore_by_equality(Set<Int>(), [1, 2, 3], toggle, max_states: 7) fails TooManyStates {
    ..,
  }
}

test "of two states that are equal, only the first is explored" {
  model = explore_by_equality(0.0, [-1.0], (zero, factor) => (zero * factor, 1.0 / zero > 0.0))
  expect model.explored_state_count == 1 and model.run([-1.0, -1.0]) == [true, true]
}

test "of two inputs that are equal, only the first is sent" {
  model = explore_by_equality(0, [0.0, -0.0], (state, zero) => (state, 1.0 / zero > 0.0))
  expect model.suite(0, 100).tests.map(case => case.expected) == [[true]]
}

// A cache of two keys, which drops the older and says whether it had this one.
fn look_up(keys: [Int], key: Int) -> (List<Int>, Bool) {
  if keys.has(key) { return (copy keys, true) }
  (copy keys.last_items(1) + [key], false)
}

test "an order that matters is explored if it's kept in a List, and not if it's a Map's" {
  listed = explore(List<Int>(), [1, 2, 3], (keys, key) => look_up(keys, key))
  expect listed.run([2, 1, 3, 2]) == [false, false, false, false]

  mapped = explore_by_equality(Map<Int, Bool>(), [1, 2, 3], (cache, key) => {
    (keys, was_there) = look_up(cache.keys(), key)
    (Map.of(keys, kept => (kept, true)), was_there)
  })

  expect mapped.run([2, 1, 3, 2]) == [false, false, false, true]
}

test "a state or an output that doesn't equal itself is refused" {
  expect explore_by_equality(
    0.0,
    [0.0],
    (state, input) => (state / input, true),
  ) fails NotEqualToItself {}
  expect explore_by_equality(
    0.0,
    [0.0],
    (state, input) => (state, state / input),
  ) fails NotEqualToItself {}
}

test "a refusal to explore says why" {
  expect explore(0, [1], (count, amount) => (count + amount, true), max_states: 1000) fails endless
    and "{endless}" == "the model has more than 1000 reachable states (max_states)"
  expect explore_by_equality(0.0, [0.0], (state, input) => (state / input, true)) fails unequal
    and "{unequal}" == "the model has a state or an output that doesn't equal itself, such as a NaN"
}

test "a NaN is accepted as the start, or as an input, which then equals no other" {
  nan = F64.nan()
  from_nan = explore_by_equality(nan, [1.0], (state, input) => (input, state.is_nan()))
  expect from_nan.run([1.0, 1.0]) == [true, false]

  model = explore_by_equality(0, [nan, 1.0, nan], (state, input) => (state, input.is_nan()))
  expect model.suite(0, 100).tests.map(case => case.expected) == [[true], [false], [true]]
  expect model.run([nan]) is none
}

test "both ways of exploring lead to the same suite" (recipe: Recipe) {
  written = recipe.table()
  inputs = written.inputs() + written.inputs()
  hashed = explore(0, inputs, (state, input) => written.step(state, input))
  compared = explore_by_equality(0, inputs, (state, input) => written.step(state, input))
  expect compared.suite(1, 100_000) == hashed.suite(1, 100_000)
}
