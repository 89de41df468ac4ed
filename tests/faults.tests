// Tries the guarantee itself: a suite passes an implementation just when it behaves like the model.

import conformance { Suite }
import random
import ./machines { Recipe, Table, UpToTwoExtra, behave_alike }
import ./models { model_of }

fn passes(suite: Suite<Int, Int>, implementation: Table) -> Bool {
  suite.tests.all(case => implementation.run(case.inputs) == case.expected)
}

// Numbers all the machines that have two inputs, two outputs and this many states.
fn numbered_table(state_count: Int, number: Int) -> Table {
  choices = state_count * 2
  rows = List.filled_by(state_count, state => List.filled_by(2, input => {
    choice = number / choices.pow(state * 2 + input) % choices
    (choice / 2, choice % 2)
  }))

  Table { rows }
}

fn all_tables(state_count: Int) -> List<Table> {
  List.filled_by(
    (state_count * 2).pow(state_count * 2),
    number => numbered_table(state_count, number),
  )
}

fn expect_exact_verdicts(written: Table, implementations: [Table]) {
  model = model_of(written)
  suite = model.suite(implementations[0].rows.size - model.state_count(), max_steps: 10_000)
  for implementation in implementations {
    expect passes(suite, implementation) == behave_alike(written, 0, implementation, 0)
  }
}

test "every machine of two states is judged rightly by every other's suite" {
  tables = all_tables(2)
  for written in tables { expect_exact_verdicts(written, tables) }
}

test "every machine of three states is judged rightly by some smaller and equal models" {
  tables = all_tables(3)
  for number in 0..256 by 37 { expect_exact_verdicts(numbered_table(2, number), tables) }
  for number in 0..tables.size by 4999 { expect_exact_verdicts(tables[number], tables) }
}

// Adds a copy of the state that a transition leads to, and sends the transition there instead. That
// changes no behaviour, but a fault in the copy only shows along that way.
fn add_twin(edit machine: Table, source: Int, input: Int) {
  (target, output) = machine.step(source, input)
  machine.rows.push(machine.rows[target])
  machine.rows[source][input] = (machine.rows.size - 1, output)
}

test "every single fault is caught, even behind a chain of extra states" (
  recipe: Recipe,
  extra_states: UpToTwoExtra,
) {
  if recipe.input_count == 0 { return }
  written = recipe.table()
  model = model_of(written)
  suite = model.suite(extra_states, max_steps: 1_000_000)

  var rng = random.new(recipe.seed), correct = written.minimal()
  var last = rng.below(correct.rows.size)
  for _ in 0..extra_states {
    add_twin(edit correct, last, rng.below(recipe.input_count))
    last = correct.rows.size - 1
  }

  expect correct.rows.size == model.state_count() + extra_states
  expect passes(suite, correct)

  for input in written.inputs() {
    (_, output) = correct.step(last, input)
    for target in 0..correct.rows.size {
      for changed_output in [output, output + 1] {
        var faulty = copy correct
        faulty.rows[last][input] = (target, changed_output)
        expect passes(suite, faulty) == behave_alike(written, 0, faulty, 0)
      }
    }
  }
}

test "a back door is found with a large enough allowance, and not with one less" {
  model = model_of(Table { rows: [[(0, 0), (0, 0)]] })

  // It gives a 1 at the end of the inputs 1, 0, 1, 1.
  back_door = Table {
    rows: [[(0, 0), (1, 0)], [(2, 0), (1, 0)], [(0, 0), (3, 0)], [(2, 0), (1, 1)]],
  }

  expect not passes(model.suite(extra_states: 3, max_steps: 1000), back_door)
  expect passes(model.suite(extra_states: 2, max_steps: 1000), back_door)
}
