// Merges the states of a machine that behave alike.

import ./machine { Machine, Transition }
import ./partition { Partition }

pub fn minimise(machine: Machine) -> Machine {
  // Blocks are numbered by their first states, so that the start keeps its number.
  var first_states = Map<Size, Size>(), merged_into = List<Size>()
  for state, block in Partition.of(machine).block_of {
    merged_into.push(first_states.position_or_insert(block, state))
  }

  rows = first_states.map((_, state) => machine.rows[state].map(transition => {
    Transition { ..transition, target: merged_into[transition.target] }
  }))

  Machine { input_count: machine.input_count, rows }
}
