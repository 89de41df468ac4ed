// Numbered machines that the tests of several modules share.

import ./machine { Machine, Transition }
import ./minimise { minimise }
import ../../tests/machines { Recipe, Table }

pub fn machine_of(written: Table) -> Machine {
  rows = written.rows.map(row => row.map(((target, output)) => Transition { target, output }))
  Machine { input_count: written.inputs().size, rows }
}

pub fn minimal_machine(recipe: Recipe) -> Machine { minimise(machine_of(recipe.table())) }

// It counts its second input up to the size, and only gives an output of 1 as it wraps round.
pub fn counter(size: Size) -> Machine {
  rows = List.filled_by(
    size,
    count => [
      Transition { target: count, output: 0 },
      Transition { target: (count + 1) % size, output: Int(count == size - 1) },
    ].list(),
  )

  Machine { input_count: 2, rows }
}

// Its first input counts up to the end, and its second says whether that was reached.
pub fn button(size: Size) -> Machine {
  rows = List.filled_by(
    size,
    count => [
      Transition { target: min(count + 1, size - 1), output: 0 },
      Transition { target: 0, output: Int(count == size - 1) },
    ].list(),
  )

  Machine { input_count: 2, rows }
}
