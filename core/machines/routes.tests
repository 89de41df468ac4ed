import ../../tests/machines { Recipe }
import ../../tests/models { model_of }

test "no transition is a shortcut, so each state's word is a shortest one" (recipe: Recipe) {
  model = model_of(recipe.table())
  last_steps = Routes.of(model.machine).last_steps
  var sizes = List.filled(model.state_count(), 0)
  for step in last_steps[1..] { sizes[step.state] = sizes[last_steps[step.parent].state] + 1 }

  for state, row in model.machine.rows {
    for transition in row { expect sizes[transition.target] <= sizes[state] + 1 }
  }
}
