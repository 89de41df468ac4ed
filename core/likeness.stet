// Finds out whether changed machines behave alike.

import ./machine { Machine, Transition, Word, start_state }
import ./partition { Partition }

// Returns a shortest word for which two machines give different outputs, or none if they behave
// alike.
pub fn telling_word(one: Machine, other: Machine) -> Word? {
  both = side_by_side(one, other)
  other_start = one.size() + start_state
  partition = Partition.of(both)
  if partition.block_of[start_state] == partition.block_of[other_start] { return none }
  partition.separating_word(both, start_state, other_start)
}

// One table with the states of both machines.
fn side_by_side(one: Machine, other: Machine) -> Machine {
  moved = other.rows.map(row => row.map(transition => {
    Transition { ..transition, target: one.size() + transition.target }
  }))

  Machine { input_count: one.input_count, rows: one.rows + moved }
}
