import random
import ../machines/sample_machines { machine_of }
import ../../tests/machines { Recipe, Table, behave_alike }

fn with_change(written: Table, change: Change) -> Table {
  var changed = copy written
  changed.rows[change.site.state][change.site.input] = (change.target, change.site.output)
  changed
}

fn expect_right_answer(written: Table, one: Change, other: Change, edit comparer: Comparer) {
  (first, second) = (with_change(written, one), with_change(written, other))
  match comparer.telling_word(machine_of(written), one, other) {
    none => expect behave_alike(first, 0, second, 0)
    some(word) =>
      expect first.run(word.map(input => Int(input))) != second.run(word.map(input => Int(input)))
  }
}

test "two changes get a word that parts them, unless they behave alike" (recipe: Recipe) {
  if recipe.input_count == 0 { return }
  written = recipe.table()
  var rng = random.new(recipe.seed), comparer = Comparer.new()
  sites = List.filled_by(3, _ => Site {
    state: rng.below(recipe.state_count),
    input: rng.below(recipe.input_count),
    output: Int(rng.below(4) == 0),
  })

  for _ in 0..30 {
    one = Change { site: sites[rng.below(3)], target: rng.below(recipe.state_count) }
    other = Change { site: sites[rng.below(3)], target: rng.below(recipe.state_count) }
    expect_right_answer(written, one, other, edit comparer)
  }
}

// Input 0 goes round a ring, which the changes cut to 19 and 20 states. So the two machines come to
// every pair of those. Input 1 only shows whether it's at one of them.
test "it doesn't try every pair of states" {
  shown = each(-1, 19)
  rows = List.filled_by(21, at => [((at + 1) % 21, 0), (at, Int(at == shown))].list())
  one = Change { site: Site { state: 18, input: 0, output: 0 }, target: 0 }
  other = Change { site: Site { state: 19, input: 0, output: 0 }, target: 0 }
  var comparer = Comparer.new()
  expect_right_answer(Table { rows }, one, other, edit comparer)
  expect comparer.pair_steps < 200
}
