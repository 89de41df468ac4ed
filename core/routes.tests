import ../tests/machines { Recipe }
import ../tests/models { model_of }

test "no transition is a shortcut, so each state's word is a shortest one" (recipe: Recipe) {
  model = model_of(recipe.table())
  routes = Routes.of(model.machine).list
  var sizes = List.filled(model.state_count(), 0)
  for route in routes[1..] { sizes[route.state] = sizes[routes[route.parent].state] + 1 }

  for state, row in model.machine.rows {
    for transition in row { expect sizes[transition.target] <= sizes[state] + 1 }
  }
}
