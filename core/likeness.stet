// Finds out whether changes to a machine behave alike.

import ./changes { Change }
import ./machine { Machine, Transition, Word, start_state }
import ./partition { Partition }

// Returns a shortest word that gets different outputs from the two changed machines, or none if
// they behave alike.
pub fn telling_word(machine: Machine, one: Change, other: Change) -> Word? {
  both = side_by_side(one.applied_to(machine), other.applied_to(machine))
  other_start = machine.size() + start_state
  partition = Partition.of(both)
  if partition.block_of[start_state] == partition.block_of[other_start] { return none }
  partition.separating_word(both, start_state, other_start)
}

// Says of each state whether it's like the change's target in the changed machine. The change would
// behave just the same with any of those as its target.
pub fn like_targets(machine: Machine, change: Change) -> List<Bool> {
  block_of = Partition.of(change.applied_to(machine)).block_of
  block_of.map(block => block == block_of[change.target])
}

// One table with the states of both machines.
fn side_by_side(one: Machine, other: Machine) -> Machine {
  moved = other.rows.map(row => row.map(transition => {
    Transition { ..transition, target: one.size() + transition.target }
  }))

  Machine { input_count: one.input_count, rows: one.rows + moved }
}
