import ../../tests/machines { Recipe }
import ../../tests/models { model_of }

test "leaping ends where taking each step does" (
  recipe: Recipe,
  picks: (u8, u8, u8, u8),
  count: u8,
) {
  if recipe.input_count == 0 { return }
  machine = model_of(recipe.table()).machine
  site = Site {
    state: Int(picks.0) % machine.size(),
    input: Int(picks.1) % recipe.input_count,
    output: Int(picks.2) % 2,
  }

  beat = Beat { input: Int(picks.3) % recipe.input_count, output: 0 }
  leaps = leaps_for(machine, site, beat, count)
  for target in 0..machine.size() {
    change = Change { site, target }
    for from in 0..machine.size() {
      var stepped: Size? = from
      for _ in 0..count {
        transition = change.step(machine, stepped else break, beat.input)
        stepped = if transition.output == beat.output { transition.target } else { none }
      }

      expect leap_through(machine, change, beat, leaps, from, count) == stepped
    }
  }
}
