import conformance { explore }
import ./machines { Recipe }
import ./models { model_of }

test "states that no output tells apart are merged" {
  model = explore(0, [1], (count, amount) => ((count + amount) % 12, count % 3 == 0))
  expect model.explored_state_count == 12 and model.state_count() == 3
  expect model.run([1, 1, 1, 1]) == [true, false, false, true]
}

test "a model whose output never changes has one state" {
  expect explore(0, [1, 5], (count, amount) => ((count + amount) % 12, true)).state_count() == 1
}

test "states that only a long word tells apart are kept" {
  model = explore(0, [0, 1], (count, amount) => ((count + amount) % 5000, count == 4999))
  expect model.state_count() == 5000
}

test "one state is left for each behaviour" (recipe: Recipe) {
  written = recipe.table()
  model = model_of(written)
  expect model.state_count() == written.minimal().rows.size
}

test "state that never affects an output is dropped" (recipe: Recipe, picks: List<u8>) {
  written = recipe.table()
  model = explore((0, 0), written.inputs(), ((state, noise), input) => {
    (next, output) = written.step(state, input)
    ((next, (noise * 2 + input + state) % 5), output)
  })

  expect model.state_count() == written.minimal().rows.size

  if recipe.input_count == 0 { return }
  inputs = picks.map(pick => Int(pick) % recipe.input_count)
  expect model.run(inputs) == written.run(inputs)
}
